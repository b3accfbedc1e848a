// What the other tests share: pictures to work on, and ways to pack, unpack and forge files.
import cores
import crc
import tasks
import ./coder { Damaged }
import ./layout { Layout }
import ./packing { Contents, Packed }
import ./picture { Color, Grid, Tile, View, rgba }
import ./plain/picture as whole { Picture }
import ./png/chunks
import ./png/collector { Collector, Part }
import ./png/pipeline { Sizes }
import ./png/reader
import ./png/writer
import ./regions { Rectangles }
import ./sorting { Sorted, Sorter }
import ./unpacking { Board, Limits, Progress }

pub fn drawn(width: Int, height: Int, color_at: pure fn(Int, Int) -> Color) -> Picture {
  Picture.from_rows(Grid { width, height }, (y, edit row) => {
    for x, edit pixel in row { pixel = color_at(x, y) }
  })
}

// The picture's visible pixels, row by row.
pub fn pixels_of(image: Picture) -> List<Color> {
  var pixels = List<Color>()
  for y in 0..image.grid.height { image.each_span(y, (_, span) => pixels.extend(span)) }
  pixels
}

pub fn sort_tiles(image: Picture, rectangles: Rectangles = Rectangles {}) -> Sorted {
  var sorter = Sorter.new(image.grid, rectangles)
  for band in image.tiles.chunks(image.grid.columns()) {
    sorter.add(Sorter.prepare(image.grid, sorter.count(), band.list()))
  }

  sorter
}

pub const no_limit = 1 << 40

// The least limit that's accepted.
pub fn exact_size(sorted: Sorted) -> Size { packing.pack(sorted, no_limit).exact_size }

// Leaves the photographs `room` bytes.
pub fn pack_with_room(image: Picture, room: Int) -> Packed {
  sorted = sort_tiles(image)
  packing.pack(sorted, exact_size(sorted) + room)
}

// A test forges a packed file by taking its checksum off, changing it and putting a new one on.
pub fn without_checksum(file: [u8]) -> List<u8> { file[..file.size - packing.checksum_size].list() }
pub fn with_checksum(body: [u8]) -> List<u8> { concat([body, crc.crc32(0, body).be_bytes()]) }

// Collects tiles as they are.
pub data Tiles { grid: Grid, all: List<Tile> = [] }
pub data Numbered { first: Size, tiles: List<Tile> }

pub Numbered is Part {
  fn first(self) -> Size { @first }
  fn count(self) -> Size { @tiles.size }
}

pub Tiles is Collector {
  fn prepare(_grid: Grid, first: Size, take tiles: List<Tile>) -> Numbered {
    Numbered { first, tiles }
  }

  fn count(self) -> Size { @all.size }
  fn wanted(self) -> Size { @grid.tile_count() }
  fn add(edit self, take part: Numbered) { @all.extend(part.tiles) }
}

pub fn read_png(file: [u8], sizes: Sizes = Sizes {}) -> Picture {
  png = reader.open(file.list())
  grid = png.grid()
  Picture { grid, tiles: png.read(Tiles { grid }, sizes).all }
}

pub fn write_png(image: Picture) -> List<u8> {
  grid = image.grid
  strips = List.filled_by(grid.rows().ceil_div(2), i => {
    views = List.filled_by(min(2, grid.rows() - 2 * i) * grid.columns(), k => {
      View.exact(image.tiles[2 * i * grid.columns() + k])
    })

    writer.strip_of(grid, min(32, grid.height - 32 * i), views)
  })

  writer.file_of(writer.head(grid), strips)
}

pub data Unpacked { image: Picture, layout: Layout, quality: Int }

locked port Output = Collected { add, all }
type Collected { bytes: List<u8> = [] }

fn Collected.add(edit self, piece: [u8]) { @bytes.extend(piece) }
fn Collected.all(self) -> List<u8> { @bytes }

// Unpacks as the command does, and reads the PNG back.
pub fn unpack(file: [u8], workers: Size = 2) -> Unpacked {
  contents = packing.open(file)
  png = png_of(contents, workers, Limits { strip_tiles: 4 }) catch Damaged(_) {
    fail packing.Problem.damaged
  }

  image = read_png(png) catch _ { panic("it writes a valid PNG") }
  Unpacked { image, layout: contents.layout, quality: contents.quality }
}

// Each piece of the PNG takes `write_time` to write.
pub fn png_of(
  contents: Contents,
  workers: Size,
  limits: Limits,
  write_time: Duration? = none,
) -> List<u8> {
  with Board = Progress.new(contents, limits), Output = Collected {} {
    cores.each(1 + workers, core => if core == 0 {
      unpacking.pass_on(contents, piece => {
        if write_time is some(time) { _ = tasks.sleep(time) }
        Output.add(piece)
      })
    } else {
      unpacking.work(contents, decodes_text: core == 1)
    })

    Output.all()
  }
}

// A corner of a real desktop. CPython's zlib wrote it, in dozens of small blocks.
pub const desktop_png: [u8] = embed "../test/golden/desktop.png"

pub fn desktop_stream() -> List<u8> {
  parts = chunks.split(desktop_png[8..]) else panic("it's whole")
  parts.filter(part => part.name == "IDAT".bytes).flat_map(part => part.body.list())
}

pub fn tile_of(color_at: pure fn(Int, Int) -> Color) -> Tile { drawn(16, 16, color_at).tiles[0] }

pub fn gray(level: Int) -> Color { rgba(u8(level), u8(level), u8(level)) }

// Bits that look random, and depend only on the position.
pub fn noise(x: Int, y: Int) -> u32 {
  mixed = (u32(x + 1) *% 0x9e37_79b1) ^ (u32(y + 1) *% 0x85eb_ca6b)
  scrambled = (mixed ^ (mixed >> 15)) *% 0xc2b2_ae35
  scrambled ^ (scrambled >> 16)
}

// Smooth shapes with a little grain.
pub fn photograph(x: Int, y: Int) -> Color {
  wave = (60.0 * (F64(x) / 7.0).sin() * (F64(y) / 9.0).cos()).to_int_clamped(-60, 60)
  light = wave + Int(noise(x, y) % 7)
  rgba(u8(140 + light), u8(110 + light + y % 64 / 4), u8(70 + light + x % 128 / 4))
}

// Dark strokes on white, with smoothed edges that give a tile dozens of colors.
pub fn lettering(x: Int, y: Int) -> Color {
  if y % 13 >= 9 or x % 7 >= 4 { return gray(255) }
  letter = Int(noise(x / 7, y / 13) % 5)
  gray(Int(noise(4 * letter + x % 7, y % 13) % 200))
}

// Every tile of it is photographic, and none is edged.
pub fn ramp(x: Int, y: Int) -> Color { rgba(u8(x), u8(y), 0) }

// What a tile of a generated screenshot shows. There are few, so that they often repeat.
pub type Patch = white | black | words | more_words | speckles | photo | static | glass

pub type Patches = List<Patch> where 1 <= it.size <= 12

// Lays the patches out in rows of three, and cuts some pixels off the right and the bottom.
pub fn screenshot(patches: [Patch], cut: u8 = 0) -> Picture {
  width = 16 * min(patches.size, 3) - cut % 16
  drawn(width, 16 * patches.size.ceil_div(3) - cut / 16, (x, y) => {
    patch_color(patches.get(y / 16 * 3 + x / 16) else :white, x % 16, y % 16)
  })
}

fn patch_color(patch: Patch, x: Int, y: Int) -> Color {
  match patch {
    :white => gray(255)
    :black => gray(0)
    :words => lettering(x, y)
    :more_words => lettering(x + 40, y + 5)
    :speckles => noise(Int(noise(x, y) % 16), 0)  // 16 colors, of any opacity
    :photo => photograph(x, y)
    :static => noise(x, y)
    :glass => photograph(x, y) - (u32((4 * x + 8 * y) % 256) << 24)
  }
}

// The largest difference between two runs of pixels in any channel.
pub fn worst_error(a: [Color], b: [Color]) -> Int {
  expect a.size == b.size
  var worst = 0
  for i, pixel in a {
    for k, byte in pixel.le_bytes() { worst = max(worst, (Int(byte) - b[i].le_bytes()[k]).abs()) }
  }

  worst
}

// A desktop that's different for each seed: overlapping windows at any offset, whose text and
// pictures run across the tiles.
pub fn desktop(width: Int, height: Int, seed: u16) -> Picture {
  windows = List.filled_by(5, i => {
    pick = List.filled_by(4, k => Int(noise(4 * i + k, seed) >> 8))
    Window {
      left: if i == 0 { 0 } else { pick[0] % width },
      top: if i == 0 { 0 } else { pick[1] % height },
      size: if i == 0 { max(width, height) } else { 20 + pick[2] % max(width, height) },
      patch: Patch.all[pick[3] % Patch.all.size],
    }
  })

  drawn(width, height, (x, y) => {
    window = windows.last_where(window => window.covers(x, y)) else panic("the first covers all")
    if window.patch is :words {
      patch_color(:words, x % 48, y % 32)
    } else {
      patch_color(window.patch, x - window.left, (y - window.top) % 20)
    }
  })
}

data Window { left: Int, top: Int, size: Int, patch: Patch }

fn Window.covers(self, x: Int, y: Int) -> Bool { 0 <= x - @left < @size and 0 <= y - @top < @size }
