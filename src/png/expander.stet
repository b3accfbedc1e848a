// The second half of decompressing: copies literals and matches to the output, a stretch at a time.
import ./huffman { Corrupt }
import ./scanner { Batch, Value }
import ./zlib

// A stretch has the output before it in its first `lead` bytes, and spare room after it.
pub const lead = zlib.window_size
const spare_room = 512

pub type Expander {
  batches: Deque<Batch> = Deque(),
  literals_done: Size = 0,  // in the first batch
  values_done: Size = 0,
  buffer: List<u8> = [],
  filled: Size = lead,
  earliest: Size = lead,     // where the output begins, until that's out of a match's reach
  fell_short: Bool = false,  // The stretch that was last asked for needs more batches.
}

pub fn Expander.new() -> Expander { Expander {} }

pub fn Expander.add(edit self, take batches: List<Batch>) {
  for batch in take batches { @batches.push_back(batch) }
}

// Whether it's no use asking for a stretch until more batches are added. Without any, a match that
// ran past the last stretch may still fill the next.
pub fn Expander.is_starved(self) -> Bool { @is_drained() or (@batches.is_empty() and @fell_short) }

// Whether all that was added has been returned.
pub fn Expander.is_drained(self) -> Bool { @batches.is_empty() and @filled == lead }

// Returns the next `size` bytes, or none if it needs more batches. Then it has to be asked for the
// same size again.
pub fn Expander.next_stretch(edit self, size: Size) -> List<u8>? fails Corrupt {
  end = lead + size
  @buffer.grow_to(end + spare_room, 0)
  while @filled < end {
    batch = @batches.first() else {
      @fell_short = true
      return none
    }

    (@filled, @literals_done, @values_done) =
      expand(batch, @literals_done, @values_done, edit @buffer, @earliest, @filled, end)
    if @values_done == batch.values.size
        and @literals_done == batch.literals.size - scanner.padding {
      @batches.pop_front()
      (@literals_done, @values_done) = (0, 0)
    }
  }

  @fell_short = false

  // The last match may have run past the end.
  carried = @buffer[size..@filled].list()
  (@filled, @earliest) = (@filled - size, max(@earliest - size, 0))
  replace(edit @buffer, carried)
}

// Goes on until the batch is done or `end` is reached. Copies are made 32 bytes at a time, and what
// they write too much is overwritten later.
simd fn expand(
  batch: Batch,
  literals_done: Size,
  values_done: Size,
  edit out: [u8],
  earliest: Size,
  start: Size,
  end: Size,
) -> (Size, Size, Size) fails Corrupt {
  require end + spare_room <= out.size

  (literals, values) = (batch.literals[..], batch.values[..])
  var at = start, literal = literals_done, value = values_done
  while value + 2 <= values.size {
    (at, literal, value) =
      expand_short(literals, values, literal, value, edit out[earliest..end], at - earliest)
    at += earliest
    if value + 2 > values.size { break }
    count = Int(values[value].literals_before) - literal
    if at + count >= end { break }
    out[at..at + count].copy_from(literals[literal..literal + count])
    (at, literal) = (at + count, literal + count)
    (length, distance) = (Int(values[value].number), Int(values[value + 1].number))
    if distance > at - earliest { fail Corrupt {} }
    repeat(edit out, at, distance, length)
    (at, value) = (at + length, value + 2)
  }

  literals_end = if value < values.size {
    Int(values[value].literals_before)
  } else {
    literals.size - scanner.padding
  }

  count = min(literals_end - literal, max(end - at, 0))
  out[at..at + count].copy_from(literals[literal..literal + count])
  (at + count, literal + count, value)
}

// The same, for as long as each match has at most 32 literals before it and ends well inside `out`.
simd fn expand_short(
  literals: [u8],
  values: [Value],
  literals_done: Size,
  values_done: Size,
  edit out: [u8],
  start: Size,
) -> (Size, Size, Size) {
  var at = start, literal = literals_done, value = values_done
  (last_at, last_literal, last_value) = (out.size - spare_room, literals.size - 32, values.size - 2)
  while value <= last_value and at <= last_at and literal <= last_literal {
    next_literal = Int(values[value].literals_before)
    count = next_literal - literal
    (length, distance) = (Int(values[value].number), Int(values[value + 1].number))
    if not 0 <= count <= 32 or distance > at or length > 258 { break }
    copy32(literals[literal..], edit out[at..])
    at += count
    repeat(edit out, at, distance, length)
    (at, literal, value) = (at + length, next_literal, value + 2)
  }

  (at, literal, value)
}

inline fn copy32(from: [u8], edit to: [u8]) {
  require from.size >= 32, to.size >= 32

  for k in 0..32 { to[k] = from[k] }
}

// For each short distance, where 32 bytes of a match come from, and how many are whole repeats.
const cycles: List<[u8; 32]> = List.filled_by(17, distance => {
  var cycle = [u8(0); 32]
  for k in 0..32 { cycle[k] = u8(k % max(distance, 1)) }
  cycle
})

const cycle_strides: List<u8> = List.filled_by(17, distance => u8(32 - 32 % max(distance, 1)))

inline fn repeat(edit out: [u8], start: Size, distance: Size, length: Size) {
  require distance <= start, length <= 258, start + 258 + 32 <= out.size

  from = start - distance
  if length <= distance and length <= 32 {
    out.copy32(from, start)
  } else if distance <= 16 {
    var seed = [u8(0); 16], pattern = [u8(0); 32]
    (source, cycle) = (out[from..from + 16], cycles[distance])
    for k in 0..16 { seed[k] = source[k] }
    for k in 0..32 { pattern[k] = seed[cycle[k] & 15] }
    var done = 0
    while done < length {
      copy32(pattern, edit out[start + done..])
      done += cycle_strides[distance]
    }
  } else {
    var done = 0
    while done < length {
      out.copy32(from + done, start + done)
      done += min(distance, 32)
    }
  }
}
