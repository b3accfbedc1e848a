// Writes PNG files, with 8 bits a sample and no filters.
import ../picture { Color, Grid, Picture, blue, green, red }
import ./chunks
import ./deflate

const indexed_type: u8 = 3
const rgb_alpha_type: u8 = 6
const max_chunk_size = 1 << 20

pub fn write_png(image: Picture) -> List<u8> {
  rows = rows_of(image.grid, 4, (y, edit row) => {
    var at: Size = 0
    image.each_span(y, (_, span) => {
      for x, pixel in span { row.store_le32(at + 4 * x, pixel) }
      at += 4 * span.size
    })
  })

  file_of(image.grid, rgb_alpha_type, [], rows)
}

// `fill_row` gives each pixel of a row its position in the palette, whose colors are opaque.
pub fn write_indexed_png(
  grid: Grid,
  palette: [Color],
  fill_row: pure fn(Int, edit [u8]),
) -> List<u8> {
  require 1 <= palette.size <= 256

  file_of(grid, indexed_type, palette, rows_of(grid, 1, fill_row))
}

inline fn rows_of(grid: Grid, pixel_size: Size, fill_row: pure fn(Int, edit [u8])) -> List<u8> {
  row_size = 1 + grid.width * pixel_size
  var rows = List.filled(row_size * grid.height, u8(0))
  rows.parallel_chunks(row_size, (start, edit row) => fill_row(start / row_size, edit row[1..]))
  rows
}

fn file_of(grid: Grid, color_type: u8, palette: [Color], rows: [u8]) -> List<u8> {
  var file = chunks.signature.list()
  size = concat([u32(grid.width).be_bytes(), u32(grid.height).be_bytes()])
  chunks.append(edit file, "IHDR", size + [8, color_type, 0, 0, 0])
  if not palette.is_empty() {
    chunks.append(edit file, "PLTE", palette.flat_map(color => [
      red(color),
      green(color),
      blue(color),
    ]))
  }

  stream = deflate.deflate(rows)
  for part in stream.chunks(max_chunk_size) { chunks.append(edit file, "IDAT", part) }
  chunks.append(edit file, "IEND", [])
  file
}
