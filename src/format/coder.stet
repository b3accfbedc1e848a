// What a stream of the arithmetic coder means: how its bits, bytes and numbers are read, as plainly
// as can be. None of this runs. A Decoder is proved to read just this way, and an Encoder to write
// a stream that reads back as what it was given.
part of coder

// A place in a stream. `window` is the four bytes before `position`, and lies from `low` to `high`.
pub spec data Reading { stream: [u8], position: Int, low: Int, high: Int, window: Int }

pub spec fn Reading.start(stream: [u8]) -> Reading {
  Reading { stream, position: 4, low: 0, high: 0xffff_ffff, window: window_at(stream, 0) }
}

pub spec fn Reading.is_at_end(self) -> Bool { @position == @stream.size }

spec fn window_at(stream: [u8], at: Int) -> Int {
  if not 0 <= at <= stream.size - 4 { return 0 }
  ((Int(stream[at]) * 256 + stream[at + 1]) * 256 + stream[at + 2]) * 256 + stream[at + 3]
}

// Once both ends begin with the same byte, it's dropped, and the window takes in another.
spec fn Reading.settled(self) -> Reading {
  decreases max((1 << 32) - (@high - @low), 0)

  if not 0 <= @low <= @high or @low / (1 << 24) != @high / (1 << 24) { return self }
  @shifted().settled()
}

spec fn Reading.shifted(self) -> Reading {
  Reading {
    stream: @stream,
    position: @position + 1,
    low: @low % (1 << 24) * 256,
    high: @high % (1 << 24) * 256 + 255,
    window: @window % (1 << 24) * 256
      + if 0 <= @position < @stream.size { @stream[@position] } else { 0 },
  }
}

// A set bit keeps the numbers up to this one, and a clear bit keeps those above it.
spec fn Reading.split(self, odds: Odds) -> Int { @low + (@high - @low) * odds / 65_536 }

spec fn Reading.narrowed(self, odds: Odds, bit: Bool) -> Reading {
  if bit {
    Reading { ..self, high: @split(odds) }
  } else {
    Reading { ..self, low: @split(odds) + 1 }
  }
}

// Odds move a 32nd of the way toward each bit.
pub spec fn learned(odds: Odds, bit: Bool) -> Odds {
  u16(if bit { Int(odds) + (0xffff - Int(odds)) / 32 } else { Int(odds) - Int(odds) / 32 })
}

// Each of these returns a value, what has then been learned, and the place after it.
pub spec fn read_bit(odds: Odds, at: Reading) -> (Bool, Odds, Reading) {
  opaque

  bit = at.window <= at.split(odds)
  (bit, learned(odds, bit), at.narrowed(odds, bit).settled())
}

// Only the top `span` of the interval is left, and it has the window and no final byte.
pub spec fn Reading.is_top_of(self, whole: Reading, span: Int) -> Bool {
  self == Reading { ..whole, low: whole.high - span }
    and 0 <= whole.low <= @low <= @window
    and @low / (1 << 24) != @high / (1 << 24)
}

// A byte's bits, from the highest, lead down a tree of odds.
pub spec fn ByteModel.read(self, at: Reading) -> (u8, ByteModel, Reading) {
  opaque

  (node, model, after) = @read_bits(8, at)
  (u8(node - 256), model, after)
}

spec fn ByteModel.read_bits(self, count: Int, at: Reading) -> (Int, ByteModel, Reading) {
  require 0 <= count <= 8
  claim 1 << count <= result.0 < 2 << count

  if count == 0 { return (1, self, at) }
  (node, before, start) = @read_bits(count - 1, at)
  (bit, odds, after) = read_bit(before.tree[node], start)
  var model = before
  model.tree[node] = odds
  (2 * node + Int(bit), model, after)
}

// What `count` clear bits leave of a span, and what they teach.
spec fn ByteModel.clear_span(self, count: Int, whole: Int) -> Int {
  require 0 <= count <= 8

  if count == 0 { return whole }
  span = @clear_span(count - 1, whole)
  span - 1 - ((span * @tree[1 << (count - 1)]) >> 16)
}

spec fn ByteModel.cleared(self, count: Int) -> ByteModel {
  require 0 <= count <= 8
  claim every node in 1 << count..256 { result.tree[node] == @tree[node] }

  if count == 0 { return self }
  var model = @cleared(count - 1)
  model.tree[1 << (count - 1)] = learned(model.tree[1 << (count - 1)], false)
  model
}

// If the window is in the part that some clear bits leave, then those are read.
proof fn reads_clear_bits(model: ByteModel, count: Int, start: Reading, end: Reading) {
  require 0 <= count <= 8, model.clear_span(count, start.high - start.low) > 0
  require end.is_top_of(start, model.clear_span(count, start.high - start.low))
  claim model.read_bits(count, start) == (1 << count, model.cleared(count), end)

  if count > 0 {
    span = model.clear_span(count - 1, start.high - start.low)
    odds = model.tree[1 << (count - 1)]
    spans_shrink(model, count - 1, start.high - start.low)
    before = Reading { ..start, low: start.high - span }
    reads_clear_bits(model, count - 1, start, before)
    prove read_bit(odds, before) == (false, learned(odds, false), end)
  }
}

proof fn spans_shrink(model: ByteModel, count: Int, whole: Int) {
  require 0 <= count <= 8
  claim if model.clear_span(count, whole) > 0 { model.clear_span(count, whole) <= whole }

  if count > 0 { spans_shrink(model, count - 1, whole) }
}

// A number is how many binary digits follow the leading 1 of number + 1, and then those digits.
pub spec fn NumberModel.read(self, at: Reading) -> (Int, NumberModel, Reading) {
  opaque

  (count, model, after) = @read_count(0, at)
  model.read_digits(count, 1, after)
}

spec fn NumberModel.read_count(self, count: Int, at: Reading) -> (Int, NumberModel, Reading) {
  require 0 <= count <= max_digits
  claim 0 <= result.0 <= max_digits
  decreases max_digits - count

  if count == max_digits { return (count, self, at) }
  (has_more, odds, after) = read_bit(@has_more[count], at)
  var model = self
  model.has_more[count] = odds
  if has_more { model.read_count(count + 1, after) } else { (count, model, after) }
}

spec fn NumberModel.read_digits(
  self,
  count: Int,
  so_far: Int,
  at: Reading,
) -> (Int, NumberModel, Reading) {
  require 0 <= count <= max_digits

  if count == 0 { return (so_far - 1, self, at) }
  (bit, odds, after) = read_bit(@digits[count - 1], at)
  var model = self
  model.digits[count - 1] = odds
  model.read_digits(count - 1, 2 * so_far + Int(bit), after)
}
