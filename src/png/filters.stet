// Undoes PNG's row filters.
import ./standard

// Each row of `rows` is a filter byte and then its samples. `step` is the size of a pixel in bytes,
// rounded up. Returns false if a row names a filter that doesn't exist.
pub fn unfilter(edit rows: [u8], row_size: Size, step: Size) -> Bool {
  require row_size > 1, 1 <= step <= 4

  blank = List.filled(row_size - 1, u8(0))
  for start in 0..rows.size by row_size {
    filter = rows[start]
    if filter > 4 { return false }
    rows.edit_split(start, (done, rest) => {
      above = if start == 0 { blank[..] } else { done[start - row_size + 1..] }
      match step {
        1 => unfilter_row<1>(filter, above, edit rest[1..row_size])
        2 => unfilter_row<2>(filter, above, edit rest[1..row_size])
        3 => unfilter_row<3>(filter, above, edit rest[1..row_size])
        else => unfilter_row<4>(filter, above, edit rest[1..row_size])
      }
    })
  }

  true
}

simd fn unfilter_row<step>(filter: u8, above: [u8], edit row: [u8]) {
  require above.size == row.size
  claim if row.size % step == 0 {
    standard.is_unfiltered(row, old row, above, filter, step, row.size)
  }

  match filter {
    1 => add_predictions<step>(above, edit row, (left, _, _) => left)
    2 => for i in 0..row.size { row[i] +%= above[i] }
    3 => add_predictions<step>(above, edit row, (left, up, _) => u8((Int(left) + up) / 2))
    4 => add_predictions<step>(above, edit row, paeth)
    else => {}
  }
}

// The neighbors stay in registers, since reading back what was just stored is slow.
inline fn add_predictions<step>(above: [u8], edit row: [u8], predict: fn(u8, u8, u8) -> u8) {
  require above.size == row.size
  claim every i in 0..row.size / step * step {
    row[i]
      == (old row)[i] +% predict(row.get(i - step) else 0, above[i], above.get(i - step) else 0)
  }

  var left = [u8(0); step], corner = [u8(0); step], at: Size = 0
  while at + step <= row.size {
    invariant at % step == 0 and at <= row.size and row[at..] == (old row)[at..]
    invariant every k in 0..step {
      left[k] == (row.get(at + k - step) else 0) and corner[k] == (above.get(at + k - step) else 0)
    }

    for k in 0..step {
      left[k] = row[at + k] +% predict(left[k], above[at + k], corner[k])
      corner[k] = above[at + k]
      row[at + k] = left[k]
    }

    at += step
  }
}

// Returns the neighbor that's nearest to left + up - corner.
inline fn paeth(left: u8, up: u8, corner: u8) -> u8 {
  claim result == standard.paeth(left, up, corner)

  from_left = (Int(up) - corner).abs()
  from_up = (Int(left) - corner).abs()
  from_corner = (Int(left) + up - 2 * Int(corner)).abs()
  nearer = if from_up <= from_corner { up } else { corner }
  if from_left <= min(from_up, from_corner) { left } else { nearer }
}
