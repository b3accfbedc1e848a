// What the reader and the writer of zlib streams share (RFC 1950 and RFC 1951).

pub const window_size = 32_768
pub const end_of_block = 256
pub const first_length_symbol = 257

// A length or distance symbol stands for `base` plus a number of `extra_bits` bits.
pub data Bucket { base: u16, extra_bits: Int where 0 <= it <= 13 }

pub const length_buckets: List<Bucket> = buckets(28, 3, 4) + [Bucket { base: 258, extra_bits: 0 }]
pub const distance_buckets: List<Bucket> = buckets(30, 1, 2)

// The first two groups have no extra bits, and each group after them has one more.
fn buckets(count: Size, first: Size, group_size: Size) -> List<Bucket> {
  var made = List<Bucket>(), base = first
  for symbol in 0..count {
    extra_bits = max(symbol / group_size - 1, 0)
    made.push(Bucket { base: u16(base), extra_bits })
    base += 1 << extra_bits
  }

  made
}

pub const fixed_literal_lengths: List<u8> = List.filled_by(288, symbol => fixed_length(symbol))
pub const fixed_distance_length = 5

table fixed_length(symbol: Int) -> u8 {
  144..=255 => 9
  256..=279 => 7
  else      => 8
}

// Returns each symbol's Huffman code, with its first bit lowest, as it appears in the stream.
pub fn canonical_codes(lengths: [u8]) -> List<u16> {
  var codes = List.filled(lengths.size, u16(0)), next = 0
  for length in 1..=15 {
    for symbol, own_length in lengths {
      if own_length != length { continue }
      codes[symbol] = u16(u32(next).reverse_bits() >> (32 - length))
      next += 1
    }

    next *= 2
  }

  codes
}

const adler_modulus = 65_521

// What some bytes add to an Adler-32 checksum, wherever they are in the stream.
pub type Adler { size: Size = 0, plain: u32 = 0, weighted: u32 = 0 }

pub fn Adler.new() -> Adler { Adler {} }

pub fn Adler.append(edit self, next: Adler) {
  @weighted = u32(
    (Int(@weighted) + Int(@plain) * (next.size % adler_modulus) + next.weighted) % adler_modulus
  )
  @plain = u32((Int(@plain) + next.plain) % adler_modulus)
  @size += next.size
}

pub fn Adler.checksum(self) -> u32 {
  u32((((@size + @weighted) % adler_modulus) << 16) | ((Int(@plain) + 1) % adler_modulus))
}

pub fn adler32(bytes: [u8]) -> u32 { Adler.of(bytes).checksum() }

// The bytes are summed in 64 columns. Those of a block fit 16 bits, and those of a piece fit 32.
const adler_block = 16 * 64
const adler_piece = 64 * adler_block

pub simd fn Adler.of(bytes: [u8]) -> Adler {
  var all = Adler {}
  whole = bytes.size.round_down(adler_block)
  for piece in bytes[..whole].chunks(adler_piece) { all.append(sums_of_blocks(piece)) }

  var last = [u8(0); adler_block]  // Leading zeros change neither sum.
  last[adler_block - (bytes.size - whole)..].copy_from(bytes[whole..])
  all.append(Adler { ..sums_of_blocks(last), size: bytes.size - whole })
  all
}

// The operators wrap only so that the loops are vectorized.
simd fn sums_of_blocks(piece: [u8]) -> Adler {
  var plain = [[u32(0); 32]; 2], running = [[u32(0); 32]; 2], start: Size = 0
  while start + adler_block <= piece.size {
    var sums = [[u16(0); 32]; 2], sums_of_sums = [[u16(0); 32]; 2]
    for line in 0..16 {
      for k in 0..32 {
        pair = piece.load_le16(start + 64 * line + 2 * k)
        sums[0][k] +%= pair & 0xff
        sums[1][k] +%= pair >> 8
        sums_of_sums[0][k] +%= sums[0][k]
        sums_of_sums[1][k] +%= sums[1][k]
      }
    }

    for side in 0..2 {
      for k in 0..32 {
        running[side][k] +%= (plain[side][k] <<% 4) +% u32(sums_of_sums[side][k])
        plain[side][k] +%= u32(sums[side][k])
      }
    }

    start += adler_block
  }

  var total = 0, weighted = 0
  for side in 0..2 {
    for k in 0..32 {
      total += plain[side][k]
      weighted += 64 * Int(running[side][k]) - (2 * k + side) * Int(plain[side][k])
    }
  }

  Adler {
    size: piece.size,
    plain: u32(total % adler_modulus),
    weighted: u32(weighted % adler_modulus),
  }
}

expect adler32("") == 1
expect adler32("Wikipedia") == 0x11e60398
expect adler32(List.filled(10_000, u8(255))) == 0xb623eb2b  // From CPython's zlib.

test "checksums of parts join into that of the whole, as the standard defines it" (
  part: List<u8>,
  repeats: u16,
  cut: u16,
) {
  bytes = (part + [255]).repeat(repeats / (part.size + 1) * 2)
  var low = 1, high = 0
  for byte in bytes {
    low = (low + byte) % adler_modulus
    high = (high + low) % adler_modulus
  }

  at = min(Int(cut), bytes.size)
  var sums = Adler.of(bytes[..at])
  sums.append(Adler.of(bytes[at..]))
  expect sums.checksum() == u32((high << 16) | low)
}
