// What the reader and the writer of zlib streams share (RFC 1950 and RFC 1951).
import parallel

pub const window_size = 32_768
pub const end_of_block = 256
pub const first_length_symbol = 257

// A length or distance symbol stands for `base` plus a number of `extra_bits` bits.
pub data Bucket { base: u16, extra_bits: Int where 0 <= it <= 13 }

pub const length_buckets: List<Bucket> = buckets(28, 3, 4) + [Bucket { base: 258, extra_bits: 0 }]
pub const distance_buckets: List<Bucket> = buckets(30, 1, 2)

// The first two groups have no extra bits, and each group after them has one more.
fn buckets(count: Size, first: Size, group_size: Size) -> List<Bucket> {
  var made = List<Bucket>(), base = first
  for symbol in 0..count {
    extra_bits = max(symbol / group_size - 1, 0)
    made.push(Bucket { base: u16(base), extra_bits })
    base += 1 << extra_bits
  }

  made
}

pub const fixed_literal_lengths: List<u8> = List.filled_by(288, symbol => fixed_length(symbol))
pub const fixed_distance_length = 5

table fixed_length(symbol: Int) -> u8 {
  144..=255 => 9
  256..=279 => 7
  else      => 8
}

// Returns each symbol's Huffman code, with its first bit lowest, as it appears in the stream.
pub fn canonical_codes(lengths: [u8]) -> List<u16> {
  var codes = List.filled(lengths.size, u16(0)), next = 0
  for length in 1..=15 {
    for symbol, own_length in lengths {
      if own_length != length { continue }
      codes[symbol] = u16(u32(next).reverse_bits() >> (32 - length))
      next += 1
    }

    next *= 2
  }

  codes
}

const adler_modulus = 65_521
const adler_piece_size = 4096  // Small enough for a piece's sums to fit in a u32.

pub fn adler32(bytes: [u8]) -> u32 {
  pieces = parallel.filled_by(bytes.size.ceil_div(adler_piece_size), i => {
    piece_sums(bytes.chunk_up_to(i, adler_piece_size))
  })

  var low = 1, high = 0
  for piece in pieces {
    high = (high + low * piece.size + piece.weighted) % adler_modulus
    low = (low + piece.plain) % adler_modulus
  }

  u32((high << 16) | low)
}

data PieceSums { size: Size, plain: u32, weighted: u32 }

// The operators wrap only so that the loop is vectorized: 255 * 4096 * 4097 / 2 fits.
simd fn piece_sums(piece: [u8]) -> PieceSums {
  require piece.size <= adler_piece_size

  var plain = u32(0), weighted = u32(0)
  for i, byte in piece {
    plain +%= u32(byte)
    weighted +%= u32(byte) * u32(piece.size - i)
  }

  PieceSums { size: piece.size, plain, weighted }
}

expect adler32("") == 1
expect adler32("Wikipedia") == 0x11e60398
expect adler32(List.filled(10_000, u8(255))) == 0xb623eb2b  // From CPython's zlib.
