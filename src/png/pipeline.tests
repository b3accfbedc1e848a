import codec
import random
import ../plain/png/inflate as plain_inflate
import ../plain/png/reader as plain
import ../samples { Tiles }
import ./chunks
import ./scanner

// CPython's zlib wrote this picture, in dozens of small blocks.
const desktop_png: [u8] = embed "../../test/golden/desktop.png"
const desktop = Rows { grid: Grid { width: 251, height: 150 }, step: 3 }
const desktop_tiles: List<Tile> = plain.read_png(desktop_png).tiles catch _ { panic("it's valid") }

fn desktop_stream() -> List<u8> {
  parts = chunks.split(desktop_png[8..]) else panic("it's whole")
  parts.filter(part => part.name == "IDAT".bytes).flat_map(part => part.body.list())
}

fn tiles_of(stream: [u8], rows: Rows, sizes: Sizes) -> List<Tile> {
  read(stream + [u8(0); scanner.padding], rows, sizes, Tiles { grid: rows.grid }).all
}

test "pieces may be smaller or larger than the stream's blocks" {
  sizes = Sizes { piece: each(50, 700, 5000, 1 << 20), stretch: each(1, 30_000) }
  expect tiles_of(desktop_stream(), desktop, sizes) == desktop_tiles
}

// In a test, `work_through` finishes each job before it takes the next.
test "several jobs may run at once, and finish in any order" (seed: u32, piece: u16) {
  stream = desktop_stream() + [u8(0); scanner.padding]
  shape = Shape { rows: desktop, stretch_height: 16, stretch_count: 10 }
  var agenda = Agenda<Tiles> {
    count: 10,
    plan: Plan.new(inflate.start(stream, 1), piece % 3000 + 100),
    expander: Expander.new(),
    wavefront: Wavefront.new(251),
    total: Tiles { grid: desktop.grid },
  }

  var rng = random.new(seed), running = List<Job<Tiles>>()
  loop {
    while running.size < 4 and agenda.next_job(stream) is some(job) { running.push(job) }
    if running.is_empty() { break }
    job = running.swap_remove(rng.below(running.size))
    outcome = run(job, stream, agenda.plan.piece_bits, shape)
    agenda.finish(stream, outcome)
  }

  expect agenda.total?.all == desktop_tiles and agenda.plan.finished() is not none
}

// Every guess here finds a real block, which is only data in a stored one.
test "bytes that look like blocks don't mislead it" {
  inner = desktop_stream()[..6000]
  var stream: List<u8> = [0x78, 0x01]
  for part in concat([[0], inner]).chunks(1500) {
    stream.push(0)
    stream.put_le16(u16(part.size))
    stream.put_le16(~u16(part.size))
    stream.extend(part)
  }

  stream.extend([0x03, 0x00])
  stream.put_be32(zlib.adler32(concat([[0], inner])))
  tiles =
    tiles_of(stream, Rows { grid: Grid { width: 1500, height: 1 }, step: 4 }, Sizes { piece: 800 })
  for x in 0..1500 { expect tiles[x / 16][x % 16] == inner.load_le32(4 * x) }
}

// CPython's zlib wrote these 17 rows of one blank pixel, which end in one long match.
test "a match may run from one stretch to the end of the next" {
  stream = codec.from_hex("789c6360a001000000550001") else panic("it's hex")
  rows = Rows { grid: Grid { width: 1, height: 17 }, step: 4 }
  expect tiles_of(stream, rows, Sizes { stretch: 1 }) == List.filled(2, picture.blank_tile)
}

test "a stream with too few rows or too many is refused" {
  rows = Rows { grid: Grid { width: 251, height: each(1, 144, 149, 151, 200) }, step: 3 }
  expect tiles_of(desktop_stream(), rows, Sizes { piece: 2000, stretch: 1 }) fails Corrupt {}
}

test "a changed stream is refused just when the plain version refuses it" (
  position: u16,
  flipped: u8,
) {
  var stream = desktop_stream()
  stream[stream.size - 1 - position % stream.size] ^= flipped
  sizes = Sizes { piece: 2000, stretch: 1 }
  _ = plain_inflate.inflate(stream, 150 * desktop.row_size()) catch _ {
    expect tiles_of(stream, desktop, sizes) fails Corrupt {}
    return
  }

  expect tiles_of(stream, desktop, sizes) == desktop_tiles
}
