import codec
import random
import cursor/low_bits
import ../plain/png/inflate as plain_inflate
import ../plain/png/reader as plain
import ../samples { Tiles, desktop_png, desktop_stream }
import ./chunks
import ./scanner

const desktop = Rows { grid: Grid { width: 251, height: 150 }, step: 3 }
const desktop_tiles: List<Tile> = plain.read_png(desktop_png).tiles catch _ { panic("it's valid") }

fn tiles_of(stream: [u8], rows: Rows, sizes: Sizes) -> List<Tile> {
  read(stream + [u8(0); scanner.padding], rows, sizes, Tiles { grid: rows.grid }).all
}

test "pieces may be smaller or larger than the stream's blocks" {
  sizes = Sizes { piece: each(50, 700, 5000, 1 << 20), stretch: each(1, 30_000) }
  expect tiles_of(desktop_stream(), desktop, sizes) == desktop_tiles
}

// In a test, `work_through` finishes each job before it takes the next. This runs four at once.
fn tiles_in_any_order(unpadded: [u8], rows: Rows, piece: Size, seed: u32) -> List<Tile> {
  stream = unpadded + [u8(0); scanner.padding]
  shape = Shape { rows, stretch_height: 16, stretch_count: rows.grid.rows() }
  var agenda = Agenda<Tiles> {
    count: shape.stretch_count,
    plan: Plan.new(inflate.start(stream, 1), piece),
    expander: Expander.new(),
    wavefront: Wavefront.new(rows.grid.width),
    total: Tiles { grid: rows.grid },
  }

  var rng = random.new(seed), running = List<Job<Tiles>>()
  loop {
    while running.size < 4 and agenda.next_job(stream) is some(job) { running.push(job) }
    if running.is_empty() { break }
    job = running.swap_remove(rng.below(running.size))
    outcome = run(job, stream, agenda.plan.piece_bits, shape)
    agenda.finish(stream, outcome)
  }

  expect agenda.plan.finished() is not none
  agenda.total?.all else panic("no job is running")
}

test "several jobs may run at once, and finish in any order" (seed: u32, piece: u16) {
  expect tiles_in_any_order(desktop_stream(), desktop, piece % 3000 + 100, seed) == desktop_tiles
}

const fixed_codes: List<u16> = zlib.canonical_codes(zlib.fixed_literal_lengths)

fn put_symbol(edit out: low_bits.Writer, symbol: Int) {
  out.put(fixed_codes[symbol], zlib.fixed_literal_lengths[symbol])
}

fn put_match(edit out: low_bits.Writer, length: Int, distance: Int) {
  i = zlib.length_buckets.partition_point(bucket => bucket.base <= length) - 1
  put_symbol(edit out, zlib.first_length_symbol + i)
  out.put(length - zlib.length_buckets[i].base, zlib.length_buckets[i].extra_bits)

  k = zlib.distance_buckets.partition_point(bucket => bucket.base <= distance) - 1
  out.put(u8(k).reverse_bits() >> 3, zlib.fixed_distance_length)
  out.put(distance - zlib.distance_buckets[k].base, zlib.distance_buckets[k].extra_bits)
}

// A valid stream of `size` bytes, whose matches and blocks begin and end anywhere. Each byte is 4
// or less, so that any of them can name a row's filter.
fn any_stream(size: Size, seed: u32) -> List<u8> {
  var rng = random.new(seed), bytes = List<u8>(), out = low_bits.Writer.append_to([0x78, 0x01])
  while bytes.size < size {
    out.put(0b010, 3)
    for _ in 0..rng.below(20) {
      left = size - bytes.size
      if left >= 3 and not bytes.is_empty() and rng.below(3) == 0 {
        length = min(3 + rng.below(256), left)
        distance = 1 + rng.below(min(bytes.size, zlib.window_size))
        put_match(edit out, length, distance)
        for _ in 0..length { bytes.push(bytes[bytes.size - distance]) }
      } else if left > 0 {
        literal = rng.below(5)
        put_symbol(edit out, literal)
        bytes.push(u8(literal))
      }
    }

    put_symbol(edit out, zlib.end_of_block)
  }

  out.put(0b011, 3)
  put_symbol(edit out, zlib.end_of_block)
  out.finish() + zlib.adler32(bytes).be_bytes()
}

fn plain_tiles_of(stream: [u8], rows: Rows) -> List<Tile> {
  var file = chunks.signature.list()
  size = concat([u32(rows.grid.width).be_bytes(), u32(rows.grid.height).be_bytes()])
  color_type: u8 = if rows.step == 3 { 2 } else { 6 }
  chunks.append(edit file, "IHDR", size + [8, color_type, 0, 0, 0])
  chunks.append(edit file, "IDAT", stream)
  chunks.append(edit file, "IEND", [])
  plain.read_png(file).tiles
}

test "a valid stream is read, wherever its matches, blocks, pieces and stretches end" (
  width: u8,
  height: u8,
  has_alpha: Bool,
  piece: u8,
  seed: u32,
) {
  // In the narrower picture, one match can cover whole stretches.
  grid = Grid { width: width % each(4, 80) + 1, height: height % 80 + 1 }
  rows = Rows { grid, step: if has_alpha { 4 } else { 3 } }
  stream = any_stream(grid.height * rows.row_size(), seed)
  expected = plain_tiles_of(stream, rows)
  expect tiles_of(stream, rows, Sizes { piece: Int(piece) + 1, stretch: 1 }) == expected
  expect tiles_in_any_order(stream, rows, Int(piece) + 1, seed) == expected
}

// Every guess here finds a real block, which is only data in a stored one.
test "bytes that look like blocks don't mislead it" {
  inner = desktop_stream()[..6000]
  var stream: List<u8> = [0x78, 0x01]
  for part in concat([[0], inner]).chunks(1500) {
    stream.push(0)
    stream.put_le16(u16(part.size))
    stream.put_le16(~u16(part.size))
    stream.extend(part)
  }

  stream.extend([0x03, 0x00])
  stream.put_be32(zlib.adler32(concat([[0], inner])))
  tiles =
    tiles_of(stream, Rows { grid: Grid { width: 1500, height: 1 }, step: 4 }, Sizes { piece: 800 })
  for x in 0..1500 { expect tiles[x / 16][x % 16] == inner.load_le32(4 * x) }
}

// CPython's zlib wrote these 17 rows of one blank pixel, which end in one long match.
test "a match may run from one stretch to the end of the next" {
  stream = codec.from_hex("789c6360a001000000550001") else panic("it's hex")
  rows = Rows { grid: Grid { width: 1, height: 17 }, step: 4 }
  expect tiles_of(stream, rows, Sizes { stretch: 1 }) == List.filled(2, picture.blank_tile)
}

test "a stream with too few rows or too many is refused" {
  rows = Rows { grid: Grid { width: 251, height: each(1, 144, 149, 151, 200) }, step: 3 }
  expect tiles_of(desktop_stream(), rows, Sizes { piece: 2000, stretch: 1 }) fails Corrupt {}
}

test "a changed stream is refused just when the plain version refuses it" (
  position: u16,
  flipped: u8,
) {
  var stream = desktop_stream()
  stream[stream.size - 1 - position % stream.size] ^= flipped
  sizes = Sizes { piece: 2000, stretch: 1 }
  _ = plain_inflate.inflate(stream, 150 * desktop.row_size()) catch _ {
    expect tiles_of(stream, desktop, sizes) fails Corrupt {}
    return
  }

  expect tiles_of(stream, desktop, sizes) == desktop_tiles
}
