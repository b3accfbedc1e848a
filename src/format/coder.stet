// What a stream of the arithmetic coder means: how its bits, bytes and numbers are read, as plainly
// as can be. None of this runs. A Decoder is proved to read just this way, and an Encoder to write
// a stream that reads back as what it was given.
part of coder

// A place in a stream. `window` is the four bytes before `position`, and lies from `low` to `high`.
pub spec data Reading { stream: [u8], position: Int, low: Int, high: Int, window: Int }

pub spec fn Reading.start(stream: [u8]) -> Reading {
  Reading { stream, position: 4, low: 0, high: 0xffff_ffff, window: window_at(stream, 0) }
}

pub spec fn Reading.is_at_end(self) -> Bool { @position == @stream.size }

spec fn window_at(stream: [u8], at: Int) -> Int {
  if not 0 <= at <= stream.size - 4 { return 0 }
  ((Int(stream[at]) * 256 + stream[at + 1]) * 256 + stream[at + 2]) * 256 + stream[at + 3]
}

// Once both ends begin with the same byte, it's dropped, and the window takes in another.
spec fn Reading.settled(self) -> Reading {
  decreases max((1 << 32) - (@high - @low), 0)

  if not 0 <= @low <= @high or @low / (1 << 24) != @high / (1 << 24) { return self }
  @shifted().settled()
}

spec fn Reading.shifted(self) -> Reading {
  Reading {
    stream: @stream,
    position: @position + 1,
    low: @low % (1 << 24) * 256,
    high: @high % (1 << 24) * 256 + 255,
    window: @window % (1 << 24) * 256
      + if 0 <= @position < @stream.size { @stream[@position] } else { 0 },
  }
}

// A set bit keeps the numbers up to this one, and a clear bit keeps those above it.
spec fn Reading.split(self, odds: Odds) -> Int { @low + (@high - @low) * odds / 65_536 }

spec fn Reading.narrowed(self, odds: Odds, bit: Bool) -> Reading {
  if bit {
    Reading { ..self, high: @split(odds) }
  } else {
    Reading { ..self, low: @split(odds) + 1 }
  }
}

// Odds move a 32nd of the way toward each bit.
pub spec fn learned(odds: Odds, bit: Bool) -> Odds {
  u16(if bit { Int(odds) + (0xffff - Int(odds)) / 32 } else { Int(odds) - Int(odds) / 32 })
}

// Each of these returns a value, what has then been learned, and the place after it.
pub spec fn read_bit(odds: Odds, at: Reading) -> (Bool, Odds, Reading) {
  opaque

  bit = at.window <= at.split(odds)
  (bit, learned(odds, bit), at.narrowed(odds, bit).settled())
}

// Only the top `span` of the interval is left, and it has the window and no final byte.
pub spec fn Reading.is_top_of(self, whole: Reading, span: Int) -> Bool {
  self == Reading { ..whole, low: whole.high - span }
    and 0 <= whole.low <= @low <= @window
    and @low / (1 << 24) != @high / (1 << 24)
}
