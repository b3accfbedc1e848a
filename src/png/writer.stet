// Writes PNG files in strips of rows. Each is compressed by itself, so any core can do that.
part filtering

import ../picture {
  Color, Grid, Line, Tile, TileSpan, View, alpha, blue, bytes_of, green, red, rgba, tile_side,
}
import ./chunks
import ./codebook { Codebook }
import ./deflate
import ./standard
import ./zlib { Adler }

const indexed_type: u8 = 3
const rgb_alpha_type: u8 = 6
const sub_filter = 1
const up_filter = 2
const max_chunk_size = 1 << 20

// A strip's chunks, and its share of the stream's checksum.
pub data Strip { chunks: List<u8>, sums: Adler }

// What comes before the strips, for RGBA with 8 bits a sample.
pub fn head(grid: Grid) -> List<u8> { head_of(grid, 8, rgb_alpha_type, []) }

// The same, for a picture whose pixels are positions in a palette of opaque colors.
pub fn indexed_head(grid: Grid, palette: [Color]) -> List<u8> {
  require 1 <= palette.size <= 16

  head_of(grid, 4, indexed_type, palette)
}

fn head_of(grid: Grid, depth: u8, color_type: u8, palette: [Color]) -> List<u8> {
  var file = chunks.signature.list()
  size = concat([u32(grid.width).be_bytes(), u32(grid.height).be_bytes()])
  chunks.append(edit file, "IHDR", size + [depth, color_type, 0, 0, 0])
  if not palette.is_empty() {
    chunks.append(edit file, "PLTE", palette.flat_map(color => [
      red(color),
      green(color),
      blue(color),
    ]))
  }

  chunks.append(edit file, "IDAT", [0x78, 0x01])
  file
}

// What comes after the strips, given all of their sums.
pub fn tail(sums: Adler) -> List<u8> {
  var file = List<u8>()

  // An empty last block
  chunks.append(edit file, "IDAT", concat([[0x03, 0x00], sums.checksum().be_bytes()]))
  chunks.append(edit file, "IEND", [])
  file
}

// Most differences between rows are small, and a quarter of them are of alpha.
const color_book: Codebook = Codebook.of(byte => {
  size = F64(i8.wrap(byte)).abs()
  if byte == 0 { 1.0 } else { 1.2 / ((size + 1.0) * (size + 1.0)) }
}, 0.6)

// Each half of a byte mostly changes by no more than 3.
const index_book: Codebook = Codebook.of(byte => {
  (high, low) = ((byte +% 8) / 16, byte % 16)
  [high, low].list()
    .map(half => match half {
      0 => 1.0
      1 | 15 => 0.1
      2 | 3 | 13 | 14 => 0.04
      else => 0.0
    })
    .sum(weight => (weight + 0.0001).ln())
    .exp()
}, 0.03)

// `views` has some whole bands, of which the first `height` rows are in the picture.
pub fn strip_of(grid: Grid, height: Size, views: [View]) -> Strip {
  // What's compressed is the tiles' pixels, in rows that are filtered as the standard says.
  claim before deflate.compress(rows, row_size, _, _, _) {
    row_size == 1 + 4 * grid.width
      and are_bands(rows, grid, height, views, height.ceil_div(tile_side))
  }

  (columns, row_size) = (grid.columns(), 1 + 4 * grid.width)
  var rows = List.filled(height * row_size + deflate.line_size, u8(0))
  for band in 0..height.ceil_div(tile_side) {
    invariant are_bands(rows, grid, height, views, band)

    (start, lines) = (band * (tile_side * row_size), min(height - band * tile_side, tile_side))
    above = if band == 0 { views[..0] } else { views.chunk(band - 1, columns) }
    filter_band(
      views.chunk(band, columns),
      above,
      row_size,
      lines,
      edit rows[start..start + lines * row_size],
    )
  }

  is_photo = views.map(view => view is :photo(_))
  compressed(rows, row_size, color_book, y => is_photo.chunk(y / tile_side, columns))
}

// A strip's first band has none above it.
simd fn filter_band(
  views: [View],
  above: [View],
  row_size: Size,
  height: TileSpan,
  edit rows: [u8],
) {
  proved require rows.size == height * row_size and every byte in rows { byte == 0 }
  proved require fits_row(views, row_size) and (above.is_empty() or above.size == views.size)
  claim is_band(rows, views, above, row_size, height, views.size)

  for y in 0..height { rows[y * row_size] = filter_of(above, y) }
  for column, view in views {
    invariant is_band(rows, views, above, row_size, height, column)

    line = view.line(0)
    before = if above.is_empty() {
      shifted(line, views[..column].last())
    } else {
      above[column].line(tile_side - 1)
    }

    start = 1 + column * deflate.line_size
    size = min(row_size - start, deflate.line_size)
    spec was = rows
    store_differences(view, before, height, edit rows[start..], row_size, size)
    proof tile_joins(was, rows, views, above, row_size, height, column, before)
  }
}

inline fn filter_of(above: [View], y: Int) -> u8 {
  if y == 0 and above.is_empty() { sub_filter } else { up_filter }
}

// The pixels to the left of those in a tile's first line.
inline fn shifted(line: Line, neighbor: read View?) -> Line {
  claim every x in 1..tile_side { result[x] == line[x - 1] }
  claim result[0] == if neighbor is some(view) { view.line(0)[tile_side - 1] } else { 0 }

  left = if neighbor is some(view) { view.line(0)[tile_side - 1] } else { 0 }
  var before: Line = [0; tile_side]
  for x in 0..tile_side {
    before[x] = if x == 0 { left } else { line[(x + 15) % 16] }
  }

  before
}

// `before` has what the filter predicts for the tile's first line.
inline fn store_differences(
  view: View,
  before: Line,
  height: TileSpan,
  edit out: [u8],
  row_size: Size,
  size: Size,
) {
  proved require size % 4 == 0 and size < row_size and (height - 1) * row_size + size <= out.size
  proved require every y in 0..height {
    every k in 0..size { out[y * row_size + k] == 0 }
  }

  claim has_differences(out, old out, view, before, height, row_size, size)

  store_difference(view.line(0), before, edit out[..size])

  // The rest of a flat tile's differences are zero.
  if view is :exact(tile) | :photo(tile) {
    for y in 1..height {
      invariant has_differences(out, old out, view, before, y, row_size, size)

      store_difference(
        picture.line_of(tile, y),
        picture.line_of(tile, y - 1),
        edit out[y * row_size..][..size],
      )
    }
  }
}

// `out` is shorter than a line at the picture's right edge.
inline fn store_difference(line: Line, before: Line, edit out: [u8]) {
  require out.size <= deflate.line_size
  claim every k in 0..out.size / 4 * 4 { out[k] == byte_in(line, k) -% byte_in(before, k) }

  (a, b) = (bytes_of(line), bytes_of(before))
  if out.size == deflate.line_size {
    for k in 0..deflate.line_size { out[k] = a[k] -% b[k] }
  } else {
    for x in 0..out.size / 4 { out.store_le32(4 * x, difference(line[x], before[x])) }
  }
}

fn difference(a: Color, b: Color) -> Color {
  rgba(red(a) -% red(b), green(a) -% green(b), blue(a) -% blue(b), alpha(a) -% alpha(b))
}

// `pixels` has `height` rows, `stride` bytes apart. A byte has two pixels, the first one highest.
pub simd fn indexed_strip_of(grid: Grid, height: Size, pixels: [u8], stride: Size) -> Strip {
  row_size = 1 + grid.width.ceil_div(2)
  var rows = List.filled(height * row_size + deflate.line_size, u8(0))
  rows[1..row_size].copy_from(pixels[..row_size - 1])
  for y in 1..height {
    rows[y * row_size] = up_filter
    subtract(pixels[y * stride..], pixels[(y - 1) * stride..], edit rows.chunk(y, row_size)[1..])
  }

  noisy = List.filled(row_size.ceil_div(deflate.line_size), true)
  compressed(rows, row_size, index_book, _ => noisy[..])
}

inline fn subtract(row: [u8], above: [u8], edit out: [u8]) {
  require row.size >= out.size, above.size >= out.size

  for x in 0..out.size { out[x] = row[x] -% above[x] }
}

inline fn compressed(
  rows: [u8],
  row_size: Size,
  book: Codebook,
  noisy_lines: fn(Size) -> [Bool],
) -> Strip {
  var piece = List<u8>(), file = List<u8>()
  piece.reserve(rows.size / 2)
  deflate.compress(rows, row_size, book, noisy_lines, edit piece)
  file.reserve(piece.size + 12)
  for part in piece.chunks(max_chunk_size) { chunks.append(edit file, "IDAT", part) }
  Strip { chunks: file, sums: Adler.of(rows[..rows.size - deflate.line_size]) }
}

// Joins the parts of a file.
pub fn file_of(take first: List<u8>, strips: [Strip]) -> List<u8> {
  var file = first, sums = Adler.new()
  file.reserve(strips.sum(strip => strip.chunks.size) + 64)
  for strip in strips {
    file.extend(strip.chunks)
    sums.append(strip.sums)
  }

  file.extend(tail(sums))
  file
}
