test "codes that are too long for the table" {
  lengths = List.filled_by(16, symbol => u8(min(symbol + 1, 15)))
  var codes = Codes.new()
  codes.set(lengths, [1])
  for symbol, bits in zlib.canonical_codes(lengths) {
    entry = codes.search(literal_mask, bits)
    expect entry.payload == symbol and entry.bits == lengths[symbol]
    expect (codes.look_up(literal_mask, bits).bits == 0) == (lengths[symbol] > literal_bits)
  }
}

test "more codes than there's room for are refused" {
  var code = Code.new()
  expect code.set([1, 1, 1]) fails Corrupt {}
}

test "bits that no symbol has, and symbols that mean nothing, are refused" {
  var codes = Codes.new()
  codes.set(List.filled(286, u8(0)) + [2], List.filled(30, u8(0)) + [2])
  (mask, bits) = (u16(each(literal_mask, distance_mask)), u64(each(0, 3)))
  expect codes.look_up(mask, bits) == Entry { next_mask: mask }
  expect codes.search(mask, bits) fails Corrupt {}
}
