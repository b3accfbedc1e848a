// An adaptive binary arithmetic coder, in which a bit that's easy to predict takes almost no room.
//
// Each part of the format is written once, for any Coder, and serves in both directions. A function
// whose name begins with `code` takes a value and returns it. An Encoder writes the value, and a
// Decoder ignores it and returns the one that was written. So such a function must only act on what
// the coder has returned.
//
// Each such function claims that a stream which the coder `follows` reads as the value that it
// returned. For an Encoder, that's any stream that it could go on to write.
part format/coder

// A packed file doesn't follow the format.
pub data Damaged {}

// The chance that a bit is set, out of 65,536.
pub type Odds = u16

pub const even_odds: Odds = 1 << 15

pub trait Coder {
  // Whether the values that it's given are the real ones.
  is_writing(self) -> Bool

  // Whether a stream agrees with all that has been coded, and the place that a reader of it is at.
  spec follows(self, stream: [u8]) -> Bool
  spec reading(self, stream: [u8]) -> Reading

  code_bit(edit self, edit odds: Odds, bit: Bool) -> Bool
    claim if @is_writing() { result == bit }
    claim every stream: List<u8> {
      if @follows(stream) {
        (old self).follows(stream)
          and read_bit(old odds, (old self).reading(stream)) == (result, odds, @reading(stream))
      }
    }

  // The same, without a branch, for a bit that's hard to predict.
  code_noisy_bit(edit self, edit odds: Odds, bit: Bool) -> Bool
    claim if @is_writing() { result == bit }
    claim every stream: List<u8> {
      if @follows(stream) {
        (old self).follows(stream)
          and read_bit(old odds, (old self).reading(stream)) == (result, odds, @reading(stream))
      }
    }

  // Whether a run began here.
  spec allows(self, run: Run) -> Bool

  start_run(self) -> Run
    claim @allows(result)
    claim every stream: List<u8> { result.reading(@reading(stream)) == @reading(stream) }

  end_run(edit self, run: Run)
    proved require @allows(run)
    claim every stream: List<u8> {
      @follows(stream) == ((old self).follows(stream) and run.keeps((old self).reading(stream)))
        and @reading(stream) == run.reading((old self).reading(stream))
    }

  // Skips to the top `span` of the interval, as clear bits would. It refuses if a byte would be
  // final, or if a decoder's bits aren't all clear.
  take_clear_bits(edit self, span: u32) -> Bool
    proved require every stream: List<u8> { span <= @reading(stream).high - @reading(stream).low }
    claim if not result { self == old self }
    claim every stream: List<u8> {
      if result and @follows(stream) {
        (old self).follows(stream) and @reading(stream).is_top_of((old self).reading(stream), span)
      }
    }
}

// A quick way through a run of set bits. These only shrink the span, and it's enough to know the
// least that it can become before a byte is final, or before a decoder would read a clear bit.
pub type Run { span: u32, least_span: u32 }

// Where the run has got to, if it began at `start`.
pub spec fn Run.reading(self, start: Reading) -> Reading {
  Reading { ..start, high: start.low + @span }
}

// The stream has a set bit for each that the run has taken.
pub spec fn Run.keeps(self, start: Reading) -> Bool { start.window <= start.low + @span }

pub spec fn Run.suits(self, start: Reading) -> Bool {
  start.low >= 0 and @least_span >= (1 << 24) - start.low % (1 << 24)
}

// Codes a set bit, or else changes nothing and leaves that bit to `code_bit`.
pub inline fn Run.take_set_bit(edit self, edit odds: Odds) -> Bool {
  claim if not result { self == old self and odds == old odds }
  claim if result {
    @least_span == old @least_span and @least_span <= @span <= old @span
  }

  claim every start: Reading {
    if result and @suits(start) and @keeps(start) {
      read_bit(old odds, (old self).reading(start)) == (true, odds, @reading(start))
    }
  }

  split = split_of(@span, odds)
  if split < @least_span { return false }
  @span = split
  odds = raised(odds)
  true
}

// A set bit keeps this much of the span, and a clear bit keeps what's above that.
inline fn split_of(span: u32, odds: Odds) -> u32 {
  claim result == Int(span) * odds / 65_536 and (result < span or result == 0)

  u32((u64(span) * odds) >> 16)
}

inline fn raised(odds: Odds) -> Odds {
  claim result == learned(odds, true)

  u16(u32(odds) + ((u32(odds) ^ 0xffff) >> 5))
}

inline fn moved(odds: Odds, bit: Bool) -> Odds {
  claim result == learned(odds, bit)

  target = if bit { targets[set_bit] } else { targets[clear_bit] }
  u16.wrap(Int(odds) + ((target - Int(odds)) >> 5))
}

// Each bit narrows an interval, and a byte is final once both ends begin with it. The top end is
// `low + span`, which never passes 32 bits. The operators wrap as a range coder's registers do.
data Interval { low: u32 = 0, span: u32 = 0xffff_ffff }

spec fn Interval.high(self) -> Int { Int(@low) + @span }

// It has no final byte.
spec fn Interval.is_open(self) -> Bool {
  @high() < 1 << 32 and @low / (1 << 24) != @high() / (1 << 24)
}

spec fn Interval.is_side_of(self, whole: Interval, split: u32, bit: Bool) -> Bool {
  if bit {
    @low == whole.low and @span == split
  } else {
    @low == Int(whole.low) + split + 1 and @high() == whole.high()
  }
}

inline fn Interval.narrow(edit self, split: u32, edit odds: Odds, bit: Bool) {
  proved require split < @span and @high() < 1 << 32
  claim @is_side_of(old self, split, bit) and odds == learned(old odds, bit)

  if bit {
    @span = split
    odds = raised(odds)
  } else {
    @low +%= split +% 1
    @span -%= split +% 1
    odds -= odds >> 5
  }
}

// Narrows the interval without a branch, and returns how far its low end moved.
inline fn Interval.choose(edit self, split: u32, bit: Bool) -> u32 {
  proved require split < @span and @high() < 1 << 32
  claim @is_side_of(old self, split, bit) and result == @low - old @low

  skipped = (split +% 1) & (u32(bit) -% 1)
  @span = if bit { split } else { @span +% ~split }
  @low +%= skipped
  skipped
}

inline fn Interval.has_final_byte(self) -> Bool {
  claim if @high() < 1 << 32 { result == not @is_open() }

  (@low ^ (@low +% @span)) < (1 << 24)
}

inline fn Interval.least_open_span(self) -> u32 {
  claim result == (1 << 24) - @low % (1 << 24)

  (1 << 24) - (@low & 0xff_ffff)
}

inline fn Interval.keep_top(edit self, span: u32) -> Bool {
  top = Interval { low: @low +% (@span -% span), span }
  if top.has_final_byte() { return false }
  self = top
  true
}

inline fn Interval.shift(edit self) {
  claim @low == old @low % (1 << 24) * 256 and @span == old @span % (1 << 24) * 256 + 255

  @low <<%= 8
  @span = (@span <<% 8) | 0xff
}

pub type Encoder { interval: Interval = Interval {}, out: List<u8> = [] }
  claim @interval.is_open()

// The stream begins with what has been written, and goes on with a number in the interval.
spec fn leads_to(out: [u8], interval: Interval, stream: [u8]) -> Bool {
  out.size + 4 <= stream.size
    and stream.starts_with(out)
    and interval.low <= window_at(stream, out.size) <= interval.high()
}

spec fn reading_after(size: Int, interval: Interval, stream: [u8]) -> Reading {
  Reading {
    stream,
    position: size + 4,
    low: interval.low,
    high: interval.high(),
    window: window_at(stream, size),
  }
}

pub fn Encoder.new() -> Encoder {
  claim every stream: List<u8> { result.reading(stream) == Reading.start(stream) }

  Encoder {}
}

pub fn Encoder.finish(take self) -> List<u8> {
  claim @follows(result) and @reading(result).is_at_end()

  @out + @interval.low.be_bytes()
}

pub fn Encoder.size(self) -> Size { @out.size + 4 }

// A bit to be coded later. It's four times the slot that has its odds, plus one of these kinds.
pub type Decision = u16

pub const clear_bit = 0
pub const set_bit = 1

// A minus sign is one more. A sign leaves its odds as they are, so they must be even.
pub const plus_sign = 2

pub type OddsTable = [Odds; 1 << 14]

// Odds move a 32nd of the way to the target of their bit's kind, rounded down.
const targets: [Int; 4] = [31, 0xffff, Int(even_odds), Int(even_odds)]

const decisions_at_once = 255

// Codes bits that are hard to predict, without branching on them.
pub simd fn Encoder.code_all(edit self, edit table: OddsTable, decisions: [Decision]) {
  var bytes = [u8(0); 4 * decisions_at_once]
  for part in decisions.chunks(decisions_at_once) {
    size = @interval.code_part(edit table, part, edit bytes)
    @out.extend(bytes[..size])
  }
}

// Returns how many bytes became final.
simd fn Interval.code_part(
  edit self,
  edit table: OddsTable,
  decisions: [Decision],
  edit bytes: [u8],
) -> Size {
  proved require @is_open()
  claim @is_open()

  var low = u64(@low), span = u64(@span), size: Size = 0
  for decision in decisions {
    invariant low + span < 1 << 32 and low / (1 << 24) != (low + span) / (1 << 24)

    odds = table[decision / 4]
    table[decision / 4] = u16.wrap(Int(odds) + ((targets[decision % 4] - Int(odds)) >> 5))
    split = (span *% u64(odds)) >> 16
    (clear_low, clear_span) = (low +% split +% 1, span -% 1 -% split)
    is_set = decision % 2 == 1
    (low, span) = (if is_set { low } else { clear_low }, if is_set { split } else { clear_span })
    while (low ^ (low +% span)) < (1 << 24) {
      invariant low + span < 1 << 32

      bytes[size] = u8.wrap(low >> 24)
      size += 1
      (low, span) = (u64(u32.wrap(low <<% 8)), (span <<% 8) | 0xff)
    }
  }

  (@low, @span) = (u32(low), u32(span))
  size
}

pub Encoder is Coder {
  spec fn follows(self, stream: [u8]) -> Bool { leads_to(@out, @interval, stream) }
  spec fn reading(self, stream: [u8]) -> Reading { reading_after(@out.size, @interval, stream) }

  spec fn allows(self, run: Run) -> Bool {
    @interval.least_open_span() <= run.least_span <= run.span <= @interval.span
  }

  inline fn is_writing(self) -> Bool { true }
  inline fn take_clear_bits(edit self, span: u32) -> Bool { @interval.keep_top(span) }
  inline fn end_run(edit self, run: Run) { @interval.span = run.span }

  inline fn start_run(self) -> Run {
    Run { span: @interval.span, least_span: @interval.least_open_span() }
  }

  inline fn code_bit(edit self, edit odds: Odds, bit: Bool) -> Bool {
    @interval.narrow(split_of(@interval.span, odds), edit odds, bit)
    @interval.flush(edit @out)
    bit
  }

  inline fn code_noisy_bit(edit self, edit odds: Odds, bit: Bool) -> Bool {
    _ = @interval.choose(split_of(@interval.span, odds), bit)
    odds = moved(odds, bit)
    @interval.flush(edit @out)
    bit
  }
}

inline fn Interval.flush(edit self, edit out: List<u8>) {
  proved require @high() < 1 << 32
  claim @is_open()
  claim every stream: List<u8> {
    if leads_to(out, self, stream) {
      leads_to(old out, old self, stream)
        and reading_after(old out.size, old self, stream).settled()
          == reading_after(out.size, self, stream)
    }
  }

  while @has_final_byte() {
    invariant @high() < 1 << 32
    invariant every stream: List<u8> {
      if leads_to(out, self, stream) {
        leads_to(old out, old self, stream)
          and reading_after(old out.size, old self, stream).settled()
            == reading_after(out.size, self, stream).settled()
      }
    }

    out.push(u8(@low >> 24))
    @shift()
  }
}

// It reads zeros past the end, so that single bits can't fail. Callers check after each tile.
// `offset` is how far into the interval the stream's number lies.
pub type Decoder { interval: Interval = Interval {}, stream: [u8], position: Size, offset: u32 }
  claim @interval.is_open() and @offset <= @interval.span

spec fn reading_at(stream: [u8], position: Int, interval: Interval, offset: Int) -> Reading {
  Reading {
    stream,
    position,
    low: interval.low,
    high: interval.high(),
    window: interval.low + offset,
  }
}

pub fn Decoder.new(stream: [u8]) -> Decoder {
  claim result.follows(stream) and result.reading(stream) == Reading.start(stream)

  Decoder { stream, position: 4, offset: stream.be32(0) else 0 }
}

// The place that it has reached in its own stream.
pub spec fn Decoder.place(self) -> Reading {
  claim @follows(@stream) and result == @reading(@stream)

  reading_at(@stream, @position, @interval, @offset)
}

pub fn Decoder.check_not_past_end(self) {
  if @position > @stream.size { fail Damaged {} }
}

pub fn Decoder.check_at_end(self) {
  if @position != @stream.size { fail Damaged {} }
}

pub Decoder is Coder {
  spec fn follows(self, stream: [u8]) -> Bool { stream == @stream }

  spec fn reading(self, stream: [u8]) -> Reading {
    reading_at(stream, @position, @interval, @offset)
  }

  spec fn allows(self, run: Run) -> Bool {
    max(@interval.least_open_span(), @offset) <= run.least_span <= run.span <= @interval.span
  }

  inline fn is_writing(self) -> Bool { false }
  inline fn end_run(edit self, run: Run) { @interval.span = run.span }

  inline fn start_run(self) -> Run {
    Run { span: @interval.span, least_span: max(@interval.least_open_span(), @offset) }
  }

  inline fn take_clear_bits(edit self, span: u32) -> Bool {
    skipped = @interval.span -% span
    if @offset < skipped or not @interval.keep_top(span) { return false }
    @offset -= skipped
    true
  }

  inline fn code_bit(edit self, edit odds: Odds, _bit: Bool) -> Bool {
    split = split_of(@interval.span, odds)
    bit = @offset <= split
    if not bit { @offset -= split + 1 }
    @interval.narrow(split, edit odds, bit)
    @interval.refill(@stream, edit @position, edit @offset)
    bit
  }

  inline fn code_noisy_bit(edit self, edit odds: Odds, _bit: Bool) -> Bool {
    split = split_of(@interval.span, odds)
    bit = @offset <= split
    @offset -%= @interval.choose(split, bit)
    odds = moved(odds, bit)
    @interval.refill(@stream, edit @position, edit @offset)
    bit
  }
}

inline fn Interval.refill(edit self, stream: [u8], edit position: Size, edit offset: u32) {
  proved require @high() < 1 << 32 and offset <= @span
  claim @is_open() and offset <= @span
  claim reading_at(stream, position, self, offset)
    == reading_at(stream, old position, old self, old offset).settled()

  while @has_final_byte() {
    invariant @high() < 1 << 32 and offset <= @span
    invariant reading_at(stream, position, self, offset).settled()
      == reading_at(stream, old position, old self, old offset).settled()

    offset = (offset <<% 8) | u32(stream.get(position) else 0)
    position = Size.of(position + 1) else ran_on_forever()
    @shift()
  }
}

// Reading this far would take years.
pub fn ran_on_forever() -> never { panic("a decoder has read 2^56 bytes") }

// Signs can't be predicted, so their odds are always even, and reading one takes no branch.
pub inline fn Decoder.read_sign(edit self, size: Int) -> Int {
  require size >= 0
  claim result == size or result == -size

  split = split_of(@interval.span, even_odds)
  is_negative = @offset <= split
  @offset -%= @interval.choose(split, is_negative)
  @interval.refill(@stream, edit @position, edit @offset)
  size * (1 - 2 * Int(is_negative))
}

// Learns how often each value of a byte comes up.
pub type ByteModel { tree: [Odds; 256] = [even_odds; 256] }

pub fn ByteModel.new() -> ByteModel { ByteModel {} }

pub inline fn ByteModel.code(edit self, edit coder: any Coder, byte: u8) -> u8 {
  claim if coder.is_writing() { result == byte }
  claim every stream: List<u8> {
    if coder.follows(stream) {
      (old coder).follows(stream)
        and (old self).read((old coder).reading(stream)) == (result, self, coder.reading(stream))
    }
  }

  var node = 1
  for shift in reverse 0..8 {
    invariant if coder.is_writing() { node == (256 + Int(byte)) >> shift }
    invariant every stream: List<u8> {
      if coder.follows(stream) {
        (old coder).follows(stream)
          and (old self).read_bits(8 - shift, (old coder).reading(stream))
            == (node, self, coder.reading(stream))
      }
    }

    node = 2 * node + Int(coder.code_noisy_bit(edit @tree[node], (byte >> shift) & 1 == 1))
  }

  u8(node - 256)
}

// The same as `code`, but quicker where the byte is nearly always 0.
pub inline fn ByteModel.code_often_zero(edit self, edit coder: any Coder, byte: u8) -> u8 {
  claim if coder.is_writing() { result == byte }
  claim every stream: List<u8> {
    if coder.follows(stream) {
      (old coder).follows(stream)
        and (old self).read((old coder).reading(stream)) == (result, self, coder.reading(stream))
    }
  }

  if @tree[128] < even_odds / 4 and (byte == 0 or not coder.is_writing()) {
    var span = Int(coder.start_run().span)
    spec whole = span
    for shift in 0..8 {
      invariant span == @clear_span(shift, whole)

      span = span - 1 - ((span * @tree[1 << shift]) >> 16)
    }

    if span > 0 and coder.take_clear_bits(u32(span)) {
      for shift in 0..8 {
        invariant self == (old self).cleared(shift)

        @tree[1 << shift] -= @tree[1 << shift] >> 5
      }

      prove every stream: List<u8> {
        if coder.follows(stream) {
          (old self).read_bits(8, (old coder).reading(stream)) == (256, self, coder.reading(stream))
        }
      } by {
        reads_clear_bits(old self, 8, (old coder).reading(stream), coder.reading(stream))
      }

      return 0
    }
  }

  @code(edit coder, byte)
}

const max_digits = 56

// For numbers that are mostly small. It codes how many binary digits follow the leading 1 of
// number + 1, and then those digits.
pub type NumberModel {
  has_more: [Odds; max_digits] = [even_odds; max_digits],
  digits: [Odds; max_digits] = [even_odds; max_digits],
}

pub fn NumberModel.new() -> NumberModel { NumberModel {} }

pub inline fn NumberModel.code(edit self, edit coder: any Coder, number: Size) -> Int {
  claim 0 <= result < 2 << max_digits and if coder.is_writing() { result == number } else { true }
  claim every stream: List<u8> {
    if coder.follows(stream) {
      (old coder).follows(stream)
        and (old self).read((old coder).reading(stream)) == (result, self, coder.reading(stream))
    }
  }

  shifted = number + 1
  var count = 0
  while count < max_digits and coder.code_bit(edit @has_more[count], shifted >> (count + 1) != 0) {
    invariant if coder.is_writing() { shifted >> count != 0 }
    invariant every stream: List<u8> {
      if coder.follows(stream) {
        (old coder).follows(stream)
          and (old self).read_count(0, (old coder).reading(stream))
            == @read_count(count, coder.reading(stream))
      }
    }

    count += 1
  }

  var coded = 1
  for shift in reverse 0..count {
    invariant 1 <= coded < 2 << (count - shift)
      and if coder.is_writing() { coded == shifted >> shift } else { true }
    invariant every stream: List<u8> {
      if coder.follows(stream) {
        (old coder).follows(stream)
          and (old self).read((old coder).reading(stream))
            == @read_digits(shift, coded, coder.reading(stream))
      }
    }

    coded = 2 * coded + Int(coder.code_noisy_bit(edit @digits[shift], (shifted >> shift) & 1 == 1))
  }

  coded - 1
}
