// Decompresses a zlib stream whose size is known beforehand, as a PNG's is.
import cursor/low_bits
import ../../png/zlib

pub type Corrupt {}

// At best, two bits stand for a match of 258 bytes.
pub const max_expansion = 1032

const quick_bits = 10
const code_length_order = [16, 17, 18, 0, 8, 7, 9, 6, 10, 5, 11, 4, 12, 3, 13, 2, 14, 1, 15]

// Fails unless the stream is whole and holds exactly `size` bytes.
pub fn inflate(stream: [u8], size: Size) -> List<u8> fails Corrupt {
  header = stream.be16(0) else fail Corrupt {}
  has_dictionary = (header & 0x20) != 0
  if (header & 0x8f00) != 0x0800 or header % 31 != 0 or has_dictionary { fail Corrupt {} }
  if size > stream.size * max_expansion { fail Corrupt {} }

  var out = List.filled(size, u8(0)), written = 0, input = low_bits.reader(stream[2..])
  checksum = {
    loop {
      is_last = input.unsigned(1) == 1
      written = read_block(edit input, edit out, written)
      if is_last { break }
    }

    _ = input.align()
    u32(input.unsigned(32)).swap_bytes()
  } catch _ {
    fail Corrupt {}
  }

  if written != size or checksum != zlib.adler32(out) { fail Corrupt {} }
  out
}

// Writes a block's bytes at `start`, and returns where they end.
fn read_block(edit input: low_bits.Reader, edit out: [u8], start: Size) -> Size {
  match input.unsigned(2) {
    0 => {
      _ = input.align()
      size = input.unsigned(16)
      if input.unsigned(16) != 0xffff - size or size > out.size - start { fail Corrupt {} }
      input.skip(8 * size)
      out[start..start + size].copy_from(input.bytes_read().last_items(size))
      start + size
    }
    1 => read_symbols(edit input, fixed_literals, fixed_distances, edit out, start)
    2 => {
      (literals, distances) = read_codes(edit input)
      read_symbols(edit input, literals, distances, edit out, start)
    }
    else => fail Corrupt {}
  }
}

fn read_codes(edit input: low_bits.Reader) -> (Code, Code) {
  literal_count = input.unsigned(5) + 257
  total = literal_count + input.unsigned(5) + 1
  var code_lengths = [u8(0); 19]
  for i in 0..input.unsigned(4) + 4 { code_lengths[code_length_order[i]] = u8(input.unsigned(3)) }

  length_code = Code.of(code_lengths)
  var lengths = List<u8>()
  while lengths.size < total {
    match length_code.read(edit input) {
      16 => {
        previous = lengths.last() else fail Corrupt {}
        lengths.grow_by(input.unsigned(2) + 3, previous)
      }
      17 => lengths.grow_by(input.unsigned(3) + 3, 0)
      18 => lengths.grow_by(input.unsigned(7) + 11, 0)
      length => lengths.push(u8(length))
    }
  }

  if lengths.size > total { fail Corrupt {} }
  (Code.of(lengths[..literal_count]), Code.of(lengths[literal_count..]))
}

fn read_symbols(
  edit input: low_bits.Reader,
  literals: Code,
  distances: Code,
  edit out: [u8],
  start: Size,
) -> Size {
  var at = start
  loop {
    symbol = literals.read(edit input)
    if symbol < zlib.end_of_block {
      if at >= out.size { fail Corrupt {} }
      out[at] = u8(symbol)
      at += 1
      continue
    }

    if symbol == zlib.end_of_block { return at }
    length = read_bucket(edit input, zlib.length_buckets, symbol - zlib.first_length_symbol)
    distance_symbol = distances.read(edit input)
    distance = read_bucket(edit input, zlib.distance_buckets, distance_symbol)
    if distance > at or length > out.size - at { fail Corrupt {} }
    repeat_bytes(edit out, at, distance, length)
    at += length
  }
}

fn read_bucket(edit input: low_bits.Reader, buckets: [zlib.Bucket], symbol: Int) -> Size {
  bucket = buckets.get(symbol) else fail Corrupt {}
  Int(bucket.base) + input.unsigned(bucket.extra_bits)
}

fn repeat_bytes(edit out: [u8], start: Size, distance: Size, length: Size) {
  from = start - distance
  if length <= min(distance, 16) and start + 16 <= out.size {
    out.copy16(from, start)  // The bytes past the match will be overwritten.
    return
  }

  // A match may overlap itself. Each copy doubles what there is to copy from.
  var at = start
  while at < start + length {
    count = min(at - from, start + length - at)
    out.copy_items(from, at, count)
    at += count
  }
}

// A Huffman code, arranged for decoding.
type Code {
  quick: [u16; 1 << quick_bits],  // 16 * symbol + length by the next bits, or 0 for a longer code
  counts: [u16; 16],              // how many codes there are of each length
  symbols: List<u16>,             // in the order of their codes
}

const fixed_literals: Code = Code.of(zlib.fixed_literal_lengths) catch _ { panic("it's valid") }

const fixed_distances: Code = Code.of([u8(zlib.fixed_distance_length); 32]) catch _ {
  panic("it's valid")
}

fn Code.of(lengths: [u8]) -> Code {
  var code = Code { quick: [0; 1 << quick_bits], counts: [0; 16], symbols: [] }, unused = 1
  for length in 1..=15 {
    for symbol, own_length in lengths {
      if own_length != length { continue }
      code.symbols.push(u16(symbol))
      code.counts[length] += 1
    }

    unused = 2 * unused - code.counts[length]
    if unused < 0 { fail Corrupt {} }
  }

  for symbol, bits in zlib.canonical_codes(lengths) {
    length = Int(lengths[symbol])
    if not 1 <= length <= quick_bits { continue }
    for i in 0..1 << (quick_bits - length) {
      code.quick[(i << length) + bits] = u16(16 * symbol + length)
    }
  }

  code
}

fn Code.read(self, edit input: low_bits.Reader) -> u16 {
  next_bits = input.peek()
  var entry = @quick[Int(next_bits % (1 << quick_bits))]
  if entry == 0 { entry = @find_long(next_bits) else fail Corrupt {} }
  input.skip(entry % 16)
  entry / 16
}

// Returns an entry like those in `quick`, by trying each length in turn.
fn Code.find_long(self, next_bits: u64) -> u16? {
  var rank = 0, shorter = 0
  for length in 1..=15 {
    rank = 2 * rank + Int((next_bits >> (length - 1)) & 1)
    if rank < @counts[length] { return 16 * @symbols[shorter + rank] + u16(length) }
    rank -= @counts[length]
    shorter += @counts[length]
  }

  none
}
