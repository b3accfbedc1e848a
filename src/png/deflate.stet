// Compresses to a zlib stream. The PNGs that we write are only for looking at, so this favors
// speed: it tries one match at each position, uses the fixed codes, and gives each core its own
// pieces.
import parallel
import cursor/low_bits
import ./zlib

const default_piece_size = 1 << 19
const hash_bits = 14
const min_match = 4
const max_match = 258

const literal_codes: List<u16> = zlib.canonical_codes(zlib.fixed_literal_lengths)
const distance_codes: List<u16> = zlib.canonical_codes([u8(zlib.fixed_distance_length); 30])

pub fn deflate(bytes: [u8], piece_size: Size = default_piece_size) -> List<u8> {
  pieces = parallel.filled_by(bytes.size.ceil_div(piece_size), i => {
    compress_piece(bytes.chunk_up_to(i, piece_size))
  })

  var stream: List<u8> = [0x78, 0x01]
  for piece in pieces { stream.extend(piece) }
  stream.extend([0x03, 0x00])  // The last block is empty.
  stream.put_be32(zlib.adler32(bytes))
  stream
}

fn compress_piece(bytes: [u8]) -> List<u8> {
  var out = low_bits.Writer.new(), last_seen = [u32(0); 1 << hash_bits], at: Size = 0
  out.put(0b010, 3)  // A block with the fixed codes
  while at + min_match <= bytes.size {
    word = bytes.load_le32(at)
    slot = Int((word *% 0x9e37_79b1) >> (32 - hash_bits))
    from = Int(replace(edit last_seen[slot], u32(at)))
    if 0 < at - from <= zlib.window_size and bytes.load_le32(from) == word {
      length = bytes[at..].first_items(max_match).common_prefix(bytes[from..]).size
      put_match(edit out, length, at - from)
      at += length
    } else {
      put_symbol(edit out, bytes[at])
      at += 1
    }
  }

  for byte in bytes[at..] { put_symbol(edit out, byte) }
  put_symbol(edit out, zlib.end_of_block)

  // An empty stored block ends on a whole byte, so that the pieces can be joined.
  out.put(0b000, 3)
  out.align()
  out.put(0xffff_0000, 32)
  out.finish()
}

inline fn put_symbol(edit out: low_bits.Writer, symbol: Int) {
  out.put(literal_codes[symbol], zlib.fixed_literal_lengths[symbol])
}

inline fn put_match(edit out: low_bits.Writer, length: Int, distance: Int) {
  length_symbol = if length == max_match { 28 } else { bucket_of(length - 3, 2) }
  length_bucket = zlib.length_buckets[length_symbol]
  put_symbol(edit out, zlib.first_length_symbol + length_symbol)
  out.put(length - length_bucket.base, length_bucket.extra_bits)

  distance_symbol = bucket_of(distance - 1, 1)
  distance_bucket = zlib.distance_buckets[distance_symbol]
  out.put(distance_codes[distance_symbol], zlib.fixed_distance_length)
  out.put(distance - distance_bucket.base, distance_bucket.extra_bits)
}

// Buckets come in groups of 2^group_bits, and `offset` counts from the first one's base.
inline fn bucket_of(offset: Int, group_bits: Int) -> Int {
  extra_bits = max(u64(offset).bit_width() - group_bits - 1, 0)
  (extra_bits << group_bits) + (offset >> extra_bits)
}
