// A batch with one match, after 100 different literals and before one more.
fn batch_of(length: Int, distance: Int) -> Batch {
  Batch {
    literals: List.filled_by(101 + scanner.padding, i => u8(i)),
    values: [length, distance].list().map(n => Value { number: u16(n), literals_before: 100 }),
  }
}

test "a match is copied a byte at a time, however the output is cut" {
  (length, distance) = (each(3, 31, 32, 33, 258), each(1, 2, 3, 7, 16, 17, 31, 32, 33, 100))
  stretch_size = each(7, 1000)
  var expected = List<u8>(), expander = Expander.new(), found = List<u8>()
  for _ in 0..12 {
    expander.add([batch_of(length, distance)])
    expected.append(List.filled_by(100, i => u8(i)))
    for _ in 0..length { expected.push(expected[expected.size - distance]) }
    expected.push(100)
  }

  while expander.next_stretch(stretch_size) is some(stretch) {
    found.extend(stretch[lead..lead + stretch_size])
  }

  expect found == expected[..expected.size.round_down(stretch_size)]
}

test "a match can't reach back before the output's start" {
  var expander = Expander.new()
  expander.add([batch_of(3, 101)])
  size = each(101, 5000)
  expect expander.next_stretch(size) fails Corrupt {}
}
