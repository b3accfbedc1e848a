import random
import ../plain/png/inflate { inflate }

test "any bytes come back, however they're cut into pieces" (
  part: List<u8>,
  repeats: u8,
  piece_size: u8,
) {
  bytes = part.repeat(repeats % 8)
  expect inflate(deflate(bytes, Int(piece_size) + 1), bytes.size) == bytes
}

test "matches of every length" {
  for size in 0..=270 {
    bytes = List.filled(size, u8(200))
    expect inflate(deflate(bytes), size) == bytes
  }
}

test "matches near and far, up to the window's edge and past it" {
  distance = each(8, 100, 5000, 32_768, 32_769)
  var rng = random.new(1)
  word = List.filled_by(8, _ => u8(rng.below(255) + 1))
  bytes = word + List.filled(distance - 8, u8(0)) + word
  expect inflate(deflate(bytes), bytes.size) == bytes
}

expect deflate(List.filled(10_000, u8(7))).size < 150
