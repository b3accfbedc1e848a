// What the rows of a strip of colors have to be, before they're compressed. None of this runs.
part of writer

spec fn are_bands(rows: [u8], grid: Grid, height: Int, views: [View], count: Int) -> Bool {
  (columns, row_size) = (grid.columns(), 1 + 4 * grid.width)
  every band in 0..count {
    (start, lines) = (band * (tile_side * row_size), min(height - band * tile_side, tile_side))
    lines > 0
      and start + lines * row_size <= rows.size
      and band * columns + columns <= views.size
      and is_band(
        rows[start..start + lines * row_size],
        views[band * columns..band * columns + columns],
        views[max(band * columns - columns, 0)..band * columns],
        row_size,
        lines,
        columns,
      )
  }
}

// Each row is its filter and then its bytes, less what that predicts. Columns after `done` are 0.
spec fn is_band(
  rows: [u8],
  views: [View],
  above: [View],
  row_size: Int,
  height: Int,
  done: Int,
) -> Bool {
  every y in 0..height {
    rows.get(y * row_size) == u8(if y == 0 and above.is_empty() { 1 } else { 2 })
      and every k in 0..row_size - 1 {
        rows.get(y * row_size + 1 + k)
          == if k < done * deflate.line_size { filtered(views, above, y, k) } else { 0 }
      }
  }
}

spec fn filtered(views: [View], above: [View], y: Int, k: Int) -> u8 {
  opaque

  up = if y == 0 { sample(above, tile_side - 1, k) } else { sample(views, y - 1, k) }
  filter = if y == 0 and above.is_empty() { 1 } else { 2 }
  sample(views, y, k) -% standard.prediction(u8(filter), sample(views, y, k - 4), up, 0)
}

// Byte k of a band's row y.
spec fn sample(views: [View], y: Int, k: Int) -> u8 {
  if k < 0 or not 0 <= y < tile_side { return 0 }
  view = views.get(k / deflate.line_size) else return 0
  byte_in(view.line(y), k % deflate.line_size)
}

spec fn byte_in(line: Line, k: Int) -> u8 {
  require 0 <= k < deflate.line_size

  picture.channel_of(line[k / 4], k % 4)
}

spec fn fits_row(views: [View], row_size: Int) -> Bool {
  row_size % 4 == 1
    and (views.size - 1) * deflate.line_size < row_size - 1 <= views.size * deflate.line_size
}

// The first `height` lines of a tile have been stored, and nothing else has changed.
spec fn has_differences(
  out: [u8],
  was: [u8],
  view: View,
  before: Line,
  height: Int,
  row_size: Int,
  size: Int,
) -> Bool {
  height <= tile_side
    and size <= deflate.line_size
    and out.size == was.size
    and every y in 0..tile_side {
      every k in 0..row_size {
        out.get(y * row_size + k)
          == if y < height and k < size {
            byte_in(view.line(y), k) -% byte_in(if y == 0 { before } else { view.line(y - 1) }, k)
          } else {
            was.get(y * row_size + k)
          }
      }
    }
}

proof fn tile_joins(
  was: [u8],
  rows: [u8],
  views: [View],
  above: [View],
  row_size: Int,
  height: Int,
  column: Int,
  before: Line,
) {
  spec start = 1 + column * deflate.line_size
  spec size = min(row_size - start, deflate.line_size)

  require 0 <= column < views.size, 1 <= height <= tile_side, fits_row(views, row_size)
  require was.size == rows.size == height * row_size, rows[..start] == was[..start]
  require is_band(was, views, above, row_size, height, column)
  require has_differences(
    rows[start..],
    was[start..],
    views[column],
    before,
    height,
    row_size,
    size,
  )
  require every k in 0..size {
    byte_in(before, k)
      == if above.is_empty() {
        sample(views, 0, start - 5 + k)
      } else {
        sample(above, tile_side - 1, start - 1 + k)
      }
  }

  claim is_band(rows, views, above, row_size, height, column + 1)

  prove every y in 0..height {
    every k in 0..size {
      rows.get(y * row_size + start + k) == filtered(views, above, y, start - 1 + k)
    }
  }
}
