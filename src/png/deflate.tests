import random
import ../plain/png/inflate { inflate }

const book: Codebook = Codebook.of(byte => 1.0 / (F64(byte) + 1.0), 1.0)

// Compresses each row as a piece of its own, and then all of them as one more.
fn expect_round_trip(rows: [u8], row_size: Size, is_noisy: Bool = false) -> Size {
  var stream: List<u8> = [0x78, 0x01]
  noisy = List.filled(row_size.ceil_div(line_size), is_noisy)
  for part in rows.chunks(row_size).list() + [rows] {
    compress(part + [u8(7); line_size], row_size, book, _ => noisy[..], edit stream)
  }

  stream.extend([0x03, 0x00])
  stream.put_be32(zlib.adler32(rows + rows))
  expect inflate(stream, 2 * rows.size) == rows + rows
  stream.size
}

test "any bytes come back, however they're cut into rows" (
  part: List<u8>,
  repeats: u8,
  row_size: u8,
  is_noisy: Bool,
) {
  bytes = part.repeat(repeats % 8)
  size = Int(row_size) + 2
  _ = expect_round_trip(bytes[..bytes.size.round_down(size)], size, is_noisy)
}

test "matches of every length" {
  byte = u8(each(0, 200))
  for size in 2..=540 {
    _ = expect_round_trip(List.filled(size, byte), size, size % 2 == 0)
  }
}

test "matches near and far, up to the window's edge and past it" {
  distance = each(8, 100, 5000, 32_768, 32_772)
  var rng = random.new(1)
  word = List.filled_by(8, _ => u8(rng.below(255) + 1))
  bytes = [u8(0)] + word + List.filled(distance - 8, u8(0)) + word
  _ = expect_round_trip(bytes, bytes.size)
}

test "a run takes little more than the codes do" {
  expect expect_round_trip(List.filled(10_000, u8(7)), 10_000) < 2 * (book.header.size + 150)
}
