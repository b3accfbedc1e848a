import ../plain/png/reader as plain
import ../samples { noise, pixels_of, read_png }
import ./zlib

fn header_of(width: u32, height: u32, depth: u8, color_type: u8, interlace: u8 = 0) -> List<u8> {
  concat([width.be_bytes(), height.be_bytes(), [depth, color_type, 0, 0, interlace]])
}

// Puts the rows in a stored block, which is split between two chunks.
fn png_of(header: [u8], rows: [u8], palette: [u8] = [], transparency: [u8] = []) -> List<u8> {
  var stream: List<u8> = [0x78, 0x01, 1]
  stream.put_le16(u16(rows.size))
  stream.put_le16(~u16(rows.size))
  stream.extend(rows)
  stream.put_be32(zlib.adler32(rows))

  var file = chunks.signature.list()
  chunks.append(edit file, "IHDR", header)
  if not palette.is_empty() { chunks.append(edit file, "PLTE", palette) }
  if not transparency.is_empty() { chunks.append(edit file, "tRNS", transparency) }
  chunks.append(edit file, "IDAT", stream[..4])
  chunks.append(edit file, "IDAT", stream[4..])
  chunks.append(edit file, "IEND", [])
  file
}

fn pixels(file: [u8]) -> List<Color> { pixels_of(read_png(file)) }

test "each color type" {
  expect pixels(png_of(header_of(1, 2, 8, 6), [0, 1, 2, 3, 4, 2, 1, 1, 1, 1]))
    == [0x04030201, 0x05040302]
  expect pixels(png_of(header_of(2, 1, 8, 2), [0, 1, 2, 3, 4, 5, 6])) == [0xff030201, 0xff060504]
  expect pixels(png_of(header_of(1, 1, 8, 4), [0, 7, 9])) == [0x09070707]
  expect pixels(png_of(header_of(3, 1, 2, 0), [0, 0b00_01_11_00]))
    == [0xff000000, 0xff555555, 0xffffffff]
  expect pixels(png_of(header_of(2, 1, 1, 3), [0, 0x80], [1, 2, 3, 4, 5, 6]))
    == [0xff060504, 0xff030201]
}

test "each way to name transparent colors" {
  rgb = png_of(header_of(2, 1, 8, 2), [0, 1, 2, 3, 4, 5, 6], transparency: [0, 4, 0, 5, 0, 6])
  expect pixels(rgb) == [0xff030201, 0x00060504]
  gray = png_of(header_of(2, 1, 8, 0), [0, 1, 2], transparency: [0, 1])
  expect pixels(gray) == [0x00010101, 0xff020202]
  indexed = png_of(header_of(2, 1, 4, 3), [0, 0x01], [1, 2, 3, 4, 5, 6], [0x80])
  expect pixels(indexed) == [0x80030201, 0xff060504]
}

test "interlaced rows are put back in order" {
  // This is the standard's picture of which pass has each pixel.
  pattern = [
    "16462646", "77777777", "56565656", "77777777", "36463646", "77777777", "56565656", "77777777",
  ]
  width = each(1, 2, 5, 13)
  height = each(1, 3, 11)
  var rows = List<u8>()
  for pass in "1234567".bytes {
    for y in 0..height {
      columns = List.filled_by(width, x => x).filter(x => pattern[y % 8][x % 8] == pass)
      if not columns.is_empty() { rows.extend([u8(0)] + columns.map(x => u8(y * width + x))) }
    }
  }

  file = png_of(header_of(u32(width), u32(height), 8, 0, 1), rows)
  expect pixels(file) == List.filled_by(width * height, i => rgba(u8(i), u8(i), u8(i)))
}

test "what can't be read is refused, with the reason" {
  expect read_png("GIF89a") fails :not_png
  expect read_png(png_of(header_of(1, 1, 16, 0), [0, 1, 2])) fails :too_deep
  expect read_png(png_of(header_of(0, 1, 8, 0), [0])) fails :damaged
  expect read_png(png_of(header_of(1, 1, 4, 2), [0, 1, 2])) fails :damaged
  expect read_png(png_of(header_of(1, 1, 8, 3), [0, 1], [1, 2, 3])) fails :damaged
  expect read_png(png_of(header_of(1, 1, 8, 0), [9, 1])) fails :damaged
}

test "a size that the data can't fill is refused before memory is taken for it" {
  side = u32(each(100_000, (1 << 31) - 1))
  expect read_png(png_of(header_of(side, side, 8, 6), [0, 1])) fails :damaged
}

test "a picture that's too large is refused, even if the data could fill it" {
  expect read_png(png_of(header_of(1_048_577, 1, 1, 0), List.filled(200, u8(0)))) fails :too_large
}

test "a file that's cut short or has a changed byte is refused" {
  file = png_of(header_of(2, 1, 8, 2), [0, 1, 2, 3, 4, 5, 6])
  for at in 8..file.size {
    var changed = copy file
    changed[at] ^= 1
    expect read_png(changed) fails :damaged
    expect read_png(file[..at]) fails :damaged
  }
}

// Few levels make ties, and many make sums that overflow a byte.
test "rows with any mix of filters read as in the plain version" (
  width: u16,
  height: u8,
  seed: u16,
  levels: u8,
  has_alpha: Bool,
) {
  (columns, lines) = (Int(width) % 300 + 1, Int(height) % 40 + 1)
  rows = List.filled_by(lines, y => {
    samples = List.filled_by(
      columns * if has_alpha { 4 } else { 3 },
      x => u8.wrap(noise(x + seed, y)) & levels,
    )
    [u8(noise(seed, y) % if seed % 2 == 0 { 5 } else { 3 }) * u8(seed % 2 + 1)] + samples
  })

  file =
    png_of(header_of(u32(columns), u32(lines), 8, if has_alpha { 6 } else { 2 }), rows.flatten())
  expect read_png(file, Sizes { stretch: Int(seed) + 1 }) == plain.read_png(file)
}

expect read_png(png_of(header_of(1, 1, 8, 2), [5, 1, 2, 3])) fails :damaged

// Both readers give the same picture, or both refuse. A panic fails the test.
fn expect_same_as_plain(file: [u8]) {
  expected = plain.read_png(file) catch _ {
    expect read_png(file) fails _
    return
  }

  expect read_png(file, Sizes { piece: 40, stretch: 1 }) == expected
}

type Spoiling = nothing | header(u8, u8) | row_byte(u16, u8) | cut(u8) | extra(u8)

// A changed byte alone never gets past the chunks' checksums, so these files are made with right
// ones.
test "any kind of PNG, whole or damaged, reads as in the plain version" (
  width: u8,
  height: u8,
  kind: u8,
  is_interlaced: Bool,
  palette_size: u8,
  transparency: List<u8>,
  spoiling: Spoiling,
) {
  kinds = [(0, 1), (0, 2), (0, 4), (0, 8), (2, 8), (3, 1), (3, 2), (3, 4), (3, 8), (4, 8), (6, 8)]
  (color_type, depth) = kinds[kind % kinds.size]
  var header =
    header_of(width % 35 + 1, height % 35 + 1, u8(depth), u8(color_type), u8(is_interlaced))
  var rows = List<u8>()
  for stretch in stretches_of(read_header(header)) {
    for at in 0..stretch.end - stretch.start {
      sample = noise(at, kind)
      rows.push(if at % stretch.row_size == 0 { u8(sample % 5) } else { u8.wrap(sample) })
    }
  }

  match spoiling {
    :nothing => {}
    :header(at, byte) => header[at % header.size] = byte
    :row_byte(at, byte) => rows[at % rows.size] = byte
    :cut(count) => rows.truncate(max(rows.size - count, 0))
    :extra(count) => rows.grow_by(count, 0)
  }

  palette = List.filled_by(3 * (256 - Int(palette_size)), i => u8.wrap(noise(i, 0)))
  file = png_of(header, rows, palette, transparency)
  if spoiling is :nothing and palette_size == 0 { expect read_png(file) succeeds }
  expect_same_as_plain(file)
}
