// Huffman codes for writing. They're made when the program is built, from guesses of how often each
// symbol comes up, so that compressing needs only one pass.
import cursor/low_bits
import ./zlib

// Some bits to write, times 256, plus how many there are.
pub type Bits = u32

// Matches are counted in words of four bytes.
pub const max_match_words = 64
pub const max_distance_words = zlib.window_size / 4

const max_length = 12

pub type Codebook {
  pub readonly header: List<u8>,  // It ends on a whole byte.
  pub readonly symbols: [Bits; zlib.end_of_block + 1],
  pub readonly pairs: [Bits; 1 << 16],  // by two bytes, the first one lowest
  pub readonly lengths: [Bits; max_match_words + 1],
  pub readonly distances: [Bits; max_distance_words + 1],
}

// `weight_of` says how common a byte is, where all of a match's lengths together have
// `match_weight`.
pub fn Codebook.of(weight_of: fn(u8) -> F64, match_weight: F64) -> Codebook {
  var weights = List.filled_by(256, byte => weight_of(u8(byte))) + List.filled(30, 0.0)
  for words in 1..=max_match_words {
    share = if words == max_match_words { 0.1 } else { 2.7 / F64((words + 2) * (words + 3)) }
    weights[zlib.first_length_symbol + bucket_of(zlib.length_buckets, 4 * words)] += match_weight
      * share
  }

  // Runs have a distance of one word, and other matches are likelier to be some way off.
  lengths = code_lengths(weights)
  distance_lengths = code_lengths(List.filled_by(30, symbol => match symbol {
    3 => 6.0
    12..=23 => 1.0
    else => 0.1
  }))

  (symbols, distances) = (bits_of(lengths), bits_of(distance_lengths))
  Codebook {
    header: header_of(lengths, distance_lengths),
    symbols: table_of(symbol => symbols[symbol]),
    pairs: table_of(pair => joined(symbols[pair % 256], symbols[pair / 256])),
    lengths: table_of(
      words => spelled(symbols[zlib.first_length_symbol..], zlib.length_buckets, 4 * max(words, 1))
    ),
    distances: table_of(words => spelled(distances, zlib.distance_buckets, 4 * max(words, 1))),
  }
}

inline fn table_of<n>(bits_at: fn(Int) -> Bits) -> [Bits; n] {
  var table = [Bits(0); n]
  for i, edit bits in table { bits = bits_at(i) }
  table
}

fn bits_of(lengths: [u8]) -> List<Bits> {
  codes = zlib.canonical_codes(lengths)
  List.filled_by(lengths.size, symbol => (u32(codes[symbol]) << 8) | lengths[symbol])
}

fn joined(first: Bits, second: Bits) -> Bits {
  ((second >> 8) << (8 + first % 256)) + first + second % 256
}

fn bucket_of(buckets: [zlib.Bucket], number: Int) -> Int {
  buckets.partition_point(bucket => bucket.base <= number) - 1
}

fn spelled(symbols: [Bits], buckets: [zlib.Bucket], number: Int) -> Bits {
  symbol = bucket_of(buckets, number)
  joined(symbols[symbol], u32(((number - buckets[symbol].base) << 8) + buckets[symbol].extra_bits))
}

// Huffman's method, with the rarest weights raised until no code is too long.
fn code_lengths(weights: [F64]) -> List<u8> {
  var least = weights.sum() / F64(1 << max_length)
  loop {
    var lengths = List.filled(weights.size, u8(0))
    var trees =
      List.filled_by(weights.size, symbol => (max(weights[symbol], least), List.filled(1, symbol)))
    while trees.size > 1 {
      a = trees.swap_remove(trees.find_min_by(tree => tree.0) else panic("there are two"))
      b = trees.swap_remove(trees.find_min_by(tree => tree.0) else panic("there are two"))
      symbols = a.1 + b.1
      for symbol in symbols { lengths[symbol] += 1 }
      trees.push((a.0 + b.0, symbols))
    }

    if lengths.all(length => length <= max_length) { return lengths }
    least *= 1.25
  }
}

// Each length takes four bits. With all 19 lengths of that code, the header takes 74 bits more, and
// an empty block with the fixed codes takes 10. So three of those before it make whole bytes.
fn header_of(lengths: [u8], distance_lengths: [u8]) -> List<u8> {
  var out = low_bits.Writer.new()
  for _ in 0..3 { out.put(0b010, 10) }
  out.put(0b100, 3)
  out.put(lengths.size - 257, 5)
  out.put(distance_lengths.size - 1, 5)
  out.put(19 - 4, 4)
  for i in 0..19 {
    out.put(if i < 3 { 0 } else { 4 }, 3)
  }

  for length in lengths + distance_lengths { out.put(length.reverse_bits() >> 4, 4) }
  out.finish()
}
