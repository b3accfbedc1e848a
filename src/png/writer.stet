// Writes PNG files in strips of rows. Each is compressed by itself, so any core can do that.
import ../picture {
  Color, Grid, Line, Tile, View, alpha, blue, bytes_of, green, red, rgba, tile_side,
}
import ./chunks
import ./codebook { Codebook }
import ./deflate
import ./zlib { Adler }

const indexed_type: u8 = 3
const rgb_alpha_type: u8 = 6
const sub_filter = 1
const up_filter = 2
const max_chunk_size = 1 << 20

// A strip's chunks, and its share of the stream's checksum.
pub data Strip { chunks: List<u8>, sums: Adler }

// What comes before the strips, for RGBA with 8 bits a sample.
pub fn head(grid: Grid) -> List<u8> { head_of(grid, 8, rgb_alpha_type, []) }

// The same, for a picture whose pixels are positions in a palette of opaque colors.
pub fn indexed_head(grid: Grid, palette: [Color]) -> List<u8> {
  require 1 <= palette.size <= 16

  head_of(grid, 4, indexed_type, palette)
}

fn head_of(grid: Grid, depth: u8, color_type: u8, palette: [Color]) -> List<u8> {
  var file = chunks.signature.list()
  size = concat([u32(grid.width).be_bytes(), u32(grid.height).be_bytes()])
  chunks.append(edit file, "IHDR", size + [depth, color_type, 0, 0, 0])
  if not palette.is_empty() {
    chunks.append(edit file, "PLTE", palette.flat_map(color => [
      red(color),
      green(color),
      blue(color),
    ]))
  }

  chunks.append(edit file, "IDAT", [0x78, 0x01])
  file
}

// What comes after the strips, given all of their sums.
pub fn tail(sums: Adler) -> List<u8> {
  var file = List<u8>()

  // An empty last block
  chunks.append(edit file, "IDAT", concat([[0x03, 0x00], sums.checksum().be_bytes()]))
  chunks.append(edit file, "IEND", [])
  file
}

// Most differences between rows are small, and a quarter of them are of alpha.
const color_book: Codebook = Codebook.of(byte => {
  size = F64(i8.wrap(byte)).abs()
  if byte == 0 { 1.0 } else { 1.2 / ((size + 1.0) * (size + 1.0)) }
}, 0.6)

// Each half of a byte mostly changes by no more than 3.
const index_book: Codebook = Codebook.of(byte => {
  (high, low) = ((byte +% 8) / 16, byte % 16)
  [high, low].list()
    .map(half => match half {
      0 => 1.0
      1 | 15 => 0.1
      2 | 3 | 13 | 14 => 0.04
      else => 0.0
    })
    .sum(weight => (weight + 0.0001).ln())
    .exp()
}, 0.03)

// `views` has some whole bands, of which the first `height` rows are in the picture.
pub simd fn strip_of(grid: Grid, height: Size, views: [View]) -> Strip {
  (columns, row_size) = (grid.columns(), 1 + 4 * grid.width)
  var rows = List.filled(height * row_size + deflate.line_size, u8(0))

  for y in 0..height {
    rows[y * row_size] = if y == 0 { sub_filter } else { up_filter }
  }

  for i, view in views {
    (top, column) = (i / columns * tile_side, i % columns)
    line = view.line(0)
    before = if top > 0 {
      views[i - columns].line(tile_side - 1)
    } else {
      shifted(line, views[..i].last())
    }

    start = top * row_size + 1 + column * deflate.line_size
    size = min(row_size - 1 - column * deflate.line_size, deflate.line_size)
    store_difference(line, before, edit rows[start..start + size])

    // The rest of a flat tile's differences are zero.
    if view is :exact(tile) | :photo(tile) {
      store_differences(tile, min(height - top, tile_side), edit rows[start..], row_size, size)
    }
  }

  is_photo = views.map(view => view is :photo(_))
  compressed(rows, row_size, color_book, y => is_photo.chunk(y / tile_side, columns))
}

// The pixels to the left of those in a tile's first line.
inline fn shifted(line: Line, neighbor: read View?) -> Line {
  left = if neighbor is some(view) { view.line(0)[tile_side - 1] } else { 0 }
  var before: Line = [0; tile_side]
  for x in 0..tile_side {
    before[x] = if x == 0 { left } else { line[(x + 15) % 16] }
  }

  before
}

inline fn store_differences(tile: Tile, height: Size, edit out: [u8], row_size: Size, size: Size) {
  require height <= tile_side

  for y in 1..height {
    store_difference(
      picture.line_of(tile, y),
      picture.line_of(tile, y - 1),
      edit out[y * row_size..][..size],
    )
  }
}

// `out` is shorter than a line at the picture's right edge.
inline fn store_difference(line: Line, before: Line, edit out: [u8]) {
  require out.size <= deflate.line_size

  (a, b) = (bytes_of(line), bytes_of(before))
  if out.size == deflate.line_size {
    for k in 0..deflate.line_size { out[k] = a[k] -% b[k] }
  } else {
    for x in 0..out.size / 4 { out.store_le32(4 * x, difference(line[x], before[x])) }
  }
}

fn difference(a: Color, b: Color) -> Color {
  rgba(red(a) -% red(b), green(a) -% green(b), blue(a) -% blue(b), alpha(a) -% alpha(b))
}

// `pixels` has `height` rows, `stride` bytes apart. A byte has two pixels, the first one highest.
pub simd fn indexed_strip_of(grid: Grid, height: Size, pixels: [u8], stride: Size) -> Strip {
  row_size = 1 + grid.width.ceil_div(2)
  var rows = List.filled(height * row_size + deflate.line_size, u8(0))
  rows[1..row_size].copy_from(pixels[..row_size - 1])
  for y in 1..height {
    rows[y * row_size] = up_filter
    subtract(pixels[y * stride..], pixels[(y - 1) * stride..], edit rows.chunk(y, row_size)[1..])
  }

  noisy = List.filled(row_size.ceil_div(deflate.line_size), true)
  compressed(rows, row_size, index_book, _ => noisy[..])
}

inline fn subtract(row: [u8], above: [u8], edit out: [u8]) {
  require row.size >= out.size, above.size >= out.size

  for x in 0..out.size { out[x] = row[x] -% above[x] }
}

inline fn compressed(
  rows: [u8],
  row_size: Size,
  book: Codebook,
  noisy_lines: fn(Size) -> [Bool],
) -> Strip {
  var piece = List<u8>(), file = List<u8>()
  piece.reserve(rows.size / 2)
  deflate.compress(rows, row_size, book, noisy_lines, edit piece)
  file.reserve(piece.size + 12)
  for part in piece.chunks(max_chunk_size) { chunks.append(edit file, "IDAT", part) }
  Strip { chunks: file, sums: Adler.of(rows[..rows.size - deflate.line_size]) }
}

// Joins the parts of a file.
pub fn file_of(take first: List<u8>, strips: [Strip]) -> List<u8> {
  var file = first, sums = Adler.new()
  file.reserve(strips.sum(strip => strip.chunks.size) + 64)
  for strip in strips {
    file.extend(strip.chunks)
    sums.append(strip.sums)
  }

  file.extend(tail(sums))
  file
}
