// A deflate block's Huffman codes, arranged so that every symbol is decoded by the same few steps.
import masks
import ./zlib

pub data Corrupt {}

pub type Mask = u16 where it <= literal_mask
type Few = u8 where it <= 2
type BitCount = u8 where it < 32

// What the next bits stand for: one or two literals, a match's length, or its distance.
pub data Entry {
  payload: u16 = 0,  // the literals, or the value before its extra bits are added
  // `literal_mask` or `distance_mask`, for the symbol that comes next
  next_mask: Mask = literal_mask,
  bits: BitCount = 0,  // with the extra bits, or 0 for a symbol that's not in the table
  code_bits: BitCount = 0,
  literal_count: Few = 0,
  value_count: Few = 0,
}

const literal_bits = 11
const distance_bits = 8
pub const literal_mask = (1 << literal_bits) - 1
pub const distance_mask = (1 << distance_bits) - 1

// An entry for a length takes at most 16 bits, so this lets any three symbols in a row fit in 56.
const max_distance_bits = 20

// The entries for each mask start at that mask's own number.
pub type Codes {
  table: [Entry; 2 << literal_bits] = [Entry {}; 2 << literal_bits],
  literals: Code = Code {},
  distances: Code = Code {},
}

pub fn Codes.new() -> Codes { Codes {} }

pub inline fn Codes.look_up(self, mask: Mask, bits: u64) -> read Entry {
  @table[Int(bits & mask) + mask]
}

// For what isn't in the table. The end of a block has no literals and no value.
pub simd fn Codes.search(self, mask: Mask, bits: u64) -> Entry fails Corrupt {
  (symbol, length) = if mask == literal_mask { @literals.find(bits) } else { @distances.find(bits) }
  if mask == literal_mask and symbol == zlib.end_of_block {
    return Entry { next_mask: literal_mask, bits: length, code_bits: length }
  }

  entry = if mask == literal_mask {
    literal_entry(symbol, length)
  } else {
    distance_entry(symbol, length)
  }

  if entry.bits == 0 { fail Corrupt {} }
  entry
}

inline fn literal_entry(symbol: u16, length: CodeLength) -> Entry {
  if symbol < zlib.end_of_block {
    return Entry { payload: symbol, next_mask: literal_mask, bits: length, literal_count: 1 }
  }

  bucket = zlib.length_buckets.get(Int(symbol) - zlib.first_length_symbol) else return Entry {}
  value_entry(bucket, length, distance_mask)
}

inline fn distance_entry(symbol: u16, length: CodeLength) -> Entry {
  value_entry(zlib.distance_buckets.get(symbol) else return Entry {}, length, literal_mask)
}

inline fn value_entry(bucket: zlib.Bucket, length: CodeLength, next_mask: Mask) -> Entry {
  Entry {
    payload: bucket.base,
    next_mask,
    bits: length + u8(bucket.extra_bits),
    code_bits: length,
    value_count: 1,
  }
}

// Each length doubles the table, and then adds the codes and the pairs of literals that long.
pub simd fn Codes.set(edit self, literal_lengths: [u8], distance_lengths: [u8]) fails Corrupt {
  @literals.set(literal_lengths)
  @distances.set(distance_lengths)
  edit table = @table[literal_mask..]
  var literal_ends = [0; literal_bits + 1]
  table[0] = Entry {}
  for length in 1..=literal_bits {
    table.copy_items(0, 1 << (length - 1), 1 << (length - 1))
    literal_ends[length] = @literals.starts[length]
    for rank in @literals.starts[length]..@literals.starts[length + 1] {
      symbol = @literals.symbols[rank]
      table[@literals.codes[rank]] = literal_entry(symbol, u8(length))
      literal_ends[length] += Int(symbol < zlib.end_of_block)
    }

    for first_length in 1..length {
      second_length = length - first_length
      for second in @literals.starts[second_length]..literal_ends[second_length] {
        code = Int(@literals.codes[second]) << first_length
        payload = @literals.symbols[second] <<% 8
        for first in @literals.starts[first_length]..literal_ends[first_length] {
          table[code + @literals.codes[first]] = Entry {
            payload: payload | @literals.symbols[first],
            next_mask: literal_mask,
            bits: u8(length),
            literal_count: 2,
          }
        }
      }
    }
  }

  edit distances = @table[distance_mask..]
  distances[0] = Entry { next_mask: distance_mask }
  for length in 1..=distance_bits {
    distances.copy_items(0, 1 << (length - 1), 1 << (length - 1))
    for rank in @distances.starts[length]..@distances.starts[length + 1] {
      entry = distance_entry(@distances.symbols[rank], u8(length))
      if 0 < entry.bits <= max_distance_bits { distances[@distances.codes[rank]] = entry }
    }
  }
}

type CodeLength = u8 where it <= 15

const max_symbols = 288

// A code's symbols, ranked by length and then by number.
pub type Code {
  pub readonly starts: [u16; 17] = [0; 17],  // the first rank of each length
  // the first code that's longer, with 15 bits and the first one highest
  ends: [u16; 16] = [0; 16],
  pub readonly symbols: [u16; max_symbols] = [0; max_symbols],
  pub readonly codes: [u16; max_symbols] = [0; max_symbols],  // with the first bit lowest
}

pub fn Code.new() -> Code { Code {} }

const reversed_bytes: List<u8> = List.filled_by(256, byte => u8(byte).reverse_bits())

inline fn reversed(bits: u16) -> u16 {
  (u16(reversed_bytes[bits & 0xff]) << 8) | reversed_bytes[bits >> 8]
}

// A code may leave some bits unused, but can't have more symbols than there's room for.
pub fn Code.set(edit self, lengths: [u8]) fails Corrupt {
  var counts = [0; 16], end = 0
  for length in lengths { counts[length] += 1 }
  for length in 1..=15 {
    @starts[length + 1] = @starts[length] + u16(counts[length])
    end += counts[length] << (15 - length)
    if end > 1 << 15 { fail Corrupt {} }
    @ends[length] = u16(end)
  }

  // The symbols that aren't used go last.
  var next = copy @starts
  next[0] = @starts[16]
  for symbol, length in lengths {
    @symbols[next[length]] = u16(symbol)
    next[length] += 1
  }

  for length in 1..=15 {
    for i in 0..counts[length] {
      @codes[@starts[length] + i] = reversed(u16(2 * (@ends[length - 1] + (i << (15 - length)))))
    }
  }
}

// Returns the symbol that the bits begin with, and its length.
inline fn Code.find(self, bits: u64) -> (u16, CodeLength) {
  code = reversed(u16.wrap(bits)) >> 1
  length = masks.bitmask_x16(k => @ends[k] <= code).count_ones()
  if length > 15 { fail Corrupt {} }
  (@symbols[Int(@starts[length]) + ((code - @ends[length - 1]) >> (15 - length))], u8(length))
}
