// An adaptive binary arithmetic coder, in which a bit that's easy to predict takes almost no room.
//
// Each part of the format is written once, for any Coder, and serves in both directions. A function
// whose name begins with `code` takes a value and returns it. An Encoder writes the value, and a
// Decoder ignores it and returns the one that was written. So such a function must only act on what
// the coder has returned.

// A packed file doesn't follow the format.
pub data Damaged {}

// The chance that a bit is set, out of 65,536.
pub type Odds = u16

pub const even_odds: Odds = 1 << 15

pub trait Coder { code_bit(edit self, edit odds: Odds, bit: Bool) -> Bool }

// Each bit narrows an interval, and a byte is final once both ends begin with it.
data Interval { low: u32 = 0, high: u32 = 0xffff_ffff }

// A set bit keeps the numbers up to this one, and a clear bit keeps those above it.
fn Interval.split(self, odds: Odds) -> u32 { @low + u32((u64(@high - @low) * odds) >> 16) }

fn Interval.narrow(edit self, split: u32, edit odds: Odds, bit: Bool) {
  if bit {
    @high = split
    odds += (0xffff - odds) >> 5
  } else {
    @low = split + 1
    odds -= odds >> 5
  }
}

fn Interval.has_final_byte(self) -> Bool { (@low ^ @high) < (1 << 24) }

fn Interval.shift(edit self) {
  @low <<%= 8
  @high = (@high <<% 8) | 0xff
}

pub type Encoder { interval: Interval = Interval {}, out: List<u8> = [] }

pub fn Encoder.new() -> Encoder { Encoder {} }

pub fn Encoder.finish(take self) -> List<u8> { @out + @interval.low.be_bytes() }

pub Encoder is Coder {
  fn code_bit(edit self, edit odds: Odds, bit: Bool) -> Bool {
    @interval.narrow(@interval.split(odds), edit odds, bit)
    while @interval.has_final_byte() {
      @out.push(u8(@interval.low >> 24))
      @interval.shift()
    }

    bit
  }
}

// It reads zeros past the end, so that single bits can't fail. Callers check after each tile.
pub type Decoder { interval: Interval = Interval {}, stream: [u8], position: Size, window: u32 }

pub fn Decoder.new(stream: [u8]) -> Decoder {
  Decoder { stream, position: 4, window: stream.be32(0) else 0 }
}

pub fn Decoder.check_not_past_end(self) {
  if @position > @stream.size { fail Damaged {} }
}

pub fn Decoder.check_at_end(self) {
  if @position != @stream.size { fail Damaged {} }
}

pub Decoder is Coder {
  fn code_bit(edit self, edit odds: Odds, _bit: Bool) -> Bool {
    split = @interval.split(odds)
    bit = @window <= split
    @interval.narrow(split, edit odds, bit)
    while @interval.has_final_byte() {
      @window = (@window <<% 8) | u32(@stream.get(@position) else 0)
      @position += 1
      @interval.shift()
    }

    bit
  }
}

// Learns how often each value of a byte comes up.
pub type ByteModel { tree: [Odds; 256] = [even_odds; 256] }

pub fn ByteModel.new() -> ByteModel { ByteModel {} }

pub fn ByteModel.code(edit self, edit coder: any Coder, byte: u8) -> u8 {
  var node = 1
  for shift in reverse 0..8 {
    node = 2 * node + Int(coder.code_bit(edit @tree[node], (byte >> shift) & 1 == 1))
  }

  u8(node - 256)
}

const max_digits = 56

// For numbers that are mostly small. It codes how many binary digits follow the leading 1 of
// number + 1, and then those digits.
pub type NumberModel {
  has_more: [Odds; max_digits] = [even_odds; max_digits],
  digits: [Odds; max_digits] = [even_odds; max_digits],
}

pub fn NumberModel.new() -> NumberModel { NumberModel {} }

pub fn NumberModel.code(edit self, edit coder: any Coder, number: Size) -> Int {
  shifted = number + 1
  var count = 0
  while count < max_digits and coder.code_bit(edit @has_more[count], shifted >> (count + 1) != 0) {
    count += 1
  }

  var coded = 1
  for shift in reverse 0..count {
    coded = 2 * coded + Int(coder.code_bit(edit @digits[shift], (shifted >> shift) & 1 == 1))
  }

  coded - 1
}
