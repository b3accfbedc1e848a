import codec

// CPython's zlib made these streams.
const stored = "7801010500faff7368617270065b021f"
const fixed = "78014b4c4a1c8544c26400a34172a6"

const dynamic =
  "78da6d4d090ac030087b6b58d5e4ff1f98473b361804d19803e6a00a22244414727940166450be5418de8895"
    + "afb48ffefae46c9797ab783b69bf1a363f39b6352b2b4e57b07bdfaee8b36738e20630cf4f72"

fn bytes_of(hex: Str) -> List<u8> { codec.from_hex(hex) else panic("it's hex") }

test "each kind of block" {
  expect inflate(bytes_of(stored), 5) == "sharp".bytes
  expect inflate(bytes_of(fixed), 301) == ("ab".repeat(150) + "c").bytes
  expect inflate(bytes_of(dynamic), 200) == List.filled_by(200, i => {
    u8(97 + if i % 3 == 0 { 0 } else { u64((i * i * 7 + i) % 251).bit_width() })
  })
}

test "codes that are too long for the quick table" {
  lengths = List.filled_by(16, symbol => u8(min(symbol + 1, 15)))
  code = Code.of(lengths)
  for symbol, bits in zlib.canonical_codes(lengths) {
    stream = bits.le_bytes()
    var input = low_bits.reader(stream)
    expect code.read(edit input) == symbol and input.position == lengths[symbol]
  }
}

test "more codes than there's room for are refused" { expect Code.of([1, 1, 1]) fails Corrupt {} }

test "a stream that's cut short, or holds another size, is refused" {
  (hex, size) = each((stored, 5), (fixed, 301), (dynamic, 200))
  stream = bytes_of(hex)
  for end in 0..stream.size { expect inflate(stream[..end], size) fails Corrupt {} }
  for wrong in [0, size - 1, size + 1, 1 << 50] { expect inflate(stream, wrong) fails Corrupt {} }
}

test "a flipped bit is refused, or changes nothing" {
  (hex, size) = each((stored, 5), (fixed, 301), (dynamic, 200))
  original = inflate(bytes_of(hex), size)
  for bit in 0..hex.size * 4 {
    var stream = bytes_of(hex)
    stream[bit / 8] ^= u8(1) << (bit % 8)
    bytes = inflate(stream, size) catch _ { continue }
    expect bytes == original
  }
}
