// Compresses filtered rows to a piece of a deflate stream. The PNGs that we write are only for
// looking at, so this favors speed: it works on words of four bytes, and tries one match at each,
// from the same row.
import masks
import ./codebook { Bits, Codebook, max_distance_words, max_match_words }
import ./zlib

// Words are compared a line at a time, and the rows are followed by this many bytes of anything.
pub const line_size = 64

const line_words = line_size / 4
const hash_bits = 11

type LastSeen = [u32; 1 << hash_bits]

// Adds a piece that ends on a whole byte, so that pieces can be joined. Each row is a filter byte
// and then its samples. `noisy_lines` says which of a row's lines aren't worth searching for
// matches.
pub simd fn compress(
  rows: [u8],
  row_size: Size,
  book: Codebook,
  noisy_lines: fn(Size) -> [Bool],
  edit out: List<u8>,
) {
  var scratch = List.filled(2 * row_size + 32, u8(0)), last_seen: LastSeen = [0; 1 << hash_bits]
  var writer = Writer {}
  words = (row_size - 1) / 4
  out.extend(book.header)
  for y in 0..(rows.size - line_size) / row_size {
    row = rows[y * row_size..][..row_size + line_size]
    writer.put_bits(edit scratch, book.symbols[row[0]])
    writer.put_words(edit scratch, row[1..], words, book, noisy_lines(y), edit last_seen)
    for byte in row[1 + 4 * words..row_size] { writer.put_bits(edit scratch, book.symbols[byte]) }
    out.extend(scratch[..replace(edit writer.size, 0)])
  }

  // An empty stored block brings it to a whole byte.
  writer.put_bits(edit scratch, book.symbols[zlib.end_of_block])
  writer.put(edit scratch, 0, 3 + (13 - writer.count) % 8)
  writer.put(edit scratch, 0xffff_0000, 32)
  out.extend(scratch[..writer.size])
}

// It holds the bits that don't yet make a byte.
type Writer { size: Size = 0, pending: u64 = 0, count: Spare = 0 }
type Count = Int where 0 <= it < 64
type Spare = Int where 0 <= it < 8

inline fn Writer.put(edit self, edit out: [u8], bits: u64, count: Count) {
  require count <= 56

  (all, total) = (@pending | (bits <<% @count), u64(@count + count))
  out.store_le64(@size, all)
  (@size, @pending, @count) = (@size + Int(total >> 3), all >> (total & 56), Int(total & 7))
}

inline fn Writer.put_bits(edit self, edit out: [u8], bits: Bits) {
  @put(edit out, bits >> 8, Int(bits & 63))
}

inline fn both(first: Bits, second: Bits) -> (u64, Count) {
  (u64(first >> 8) | (u64(second >> 8) <<% (first & 63)), Int((first +% second) & 63))
}

inline fn literal_at(row: [u8], word: Int, book: Codebook) -> (u64, Count) {
  require 0 <= word < 1 << 40, 4 * word + 4 <= row.size

  both(book.pairs[row.load_le16(4 * word)], book.pairs[row.load_le16(4 * word + 2)])
}

// How many of the next 16 words at a and at b are the same.
inline fn common_words(row: [u8], a: Size, b: Size) -> Size {
  require a <= b, 4 * b + line_size <= row.size

  same = masks.bitmask_x16(k => row.load_le32(4 * (a + k)) == row.load_le32(4 * (b + k)))
  (~u32(same)).trailing_zeros()
}

simd fn Writer.put_words(
  edit self,
  edit out: [u8],
  row: [u8],
  words: Size,
  book: Codebook,
  noisy: [Bool],
  edit last_seen: LastSeen,
) {
  require 4 * words + line_size <= row.size

  var writer = self, at: Size = 0, previous = u32(1)
  while at < words {
    if noisy[at / line_words] and at % line_words == 0 and at + line_words <= words {
      line = row[4 * at..4 * at + line_size]
      if masks.bitmask_x16(k => line.load_le32(4 * k) != 0) != 0 {
        writer.put_line(edit out, line, book)
        (at, previous) = (at + line_words, line.load_le32(line_size - 4))
        continue
      }
    }

    // A run goes on from the word before. Anything else may follow the same two words elsewhere.
    next_two = row.load_le64(4 * at)
    seen = Int(
      replace(edit last_seen[Int((next_two *% 0x9e37_79b9_7f4a_7c15) >> (64 - hash_bits))], u32(at))
    )
    var from = if (next_two | previous) == 0 { at - 1 } else { seen }
    is_near = 0 < at - from <= max_distance_words
    var length = if is_near { common_words(row, from, at) } else { 0 }
    if length == line_words {
      while at + length < words and common_words(row, from + length, at + length) == line_words {
        length += line_words
      }

      if at + length < words { length += common_words(row, from + length, at + length) }
    }

    length = min(length, words - at)
    if length == 0 {
      (bits, count) = literal_at(row, at, book)
      writer.put(edit out, bits, count)
      at += 1
    } else {
      at += length
      while length > 0 {
        part = min(length, max_match_words)
        (bits, count) = both(book.lengths[part], book.distances[at - length - from])
        writer.put(edit out, bits, count)
        (length, from) = (length - part, from + part)
      }
    }

    previous = row.load_le32(4 * at - 4)
  }

  self = writer
}

inline fn Writer.put_line(edit self, edit out: [u8], line: [u8], book: Codebook) {
  require line.size == line_size

  for word in 0..line_words by 2 {
    (first, first_count) = literal_at(line, word, book)
    (second, second_count) = literal_at(line, word + 1, book)
    if first_count + second_count <= 56 {
      @put(edit out, first | (second <<% first_count), first_count + second_count)
    } else {
      @put(edit out, first, first_count)
      @put(edit out, second, second_count)
    }
  }
}
