import random

// Filters rows in the way that the PNG standard describes.
fn filtered(rows: [List<u8>], filter: u8, step: Int) -> List<u8> {
  var out = List<u8>()
  for y, row in rows {
    out.push(filter)
    for x, byte in row {
      a = if x >= step { Int(row[x - step]) } else { 0 }
      b = if y > 0 { Int(rows[y - 1][x]) } else { 0 }
      c = if x >= step and y > 0 { Int(rows[y - 1][x - step]) } else { 0 }
      nearest = [a, b, c].min_by(n => (a + b - c - n).abs()) else 0
      out.push(u8.wrap(Int(byte) - [0, a, b, (a + b) / 2, nearest][filter]))
    }
  }

  out
}

// Few levels make ties and long runs, and many make sums that overflow a byte.
test "each filter is undone, at each size of pixel" {
  filter = u8(each(0..=4))
  step = each(1..=4)
  levels = each(1, 4, 256)
  var rng = random.new(7)
  rows = List.filled_by(6, y => List.filled_by(45 * step, x => {
    u8(if x / 50 % 2 == y / 3 { 9 } else { rng.below(levels) })
  }))

  var bytes = filtered(rows, filter, step)
  expect unfilter(edit bytes, 45 * step + 1, step)
  expect bytes == rows.flat_map(row => [filter] + row)
}

test "an unknown filter is refused" {
  var bytes: List<u8> = [0, 1, 5, 1]
  expect not unfilter(edit bytes, 2, 1)
}
