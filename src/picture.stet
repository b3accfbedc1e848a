// Colors, and the square tiles that a picture is cut into.

pub const tile_side = 16
pub const tile_area = tile_side * tile_side

// Red is the lowest byte, and then come green, blue and alpha.
pub type Color = u32

// A tile's pixels, row by row.
pub type Tile = [Color; tile_area]

pub const blank_tile: Tile = [0; tile_area]

pub type Side = Int where 1 <= it < 1 << 31  // This is PNG's limit.
pub type TileSpan = Int where 1 <= it <= tile_side

pub fn rgba(red: u8, green: u8, blue: u8, alpha: u8 = 255) -> Color {
  u32(red) | (u32(green) << 8) | (u32(blue) << 16) | (u32(alpha) << 24)
}

pub fn red(color: Color) -> u8 { u8.wrap(color) }
pub fn green(color: Color) -> u8 { u8.wrap(color >> 8) }
pub fn blue(color: Color) -> u8 { u8.wrap(color >> 16) }
pub fn alpha(color: Color) -> u8 { u8.wrap(color >> 24) }

// The channels are numbered as a PNG orders them.
pub spec fn channel_of(color: Color, number: Int) -> u8 {
  match number {
    0 => red(color)
    1 => green(color)
    2 => blue(color)
    else => alpha(color)
  }
}

// A tile's row, as colors or as their channels. In vector code, these conversions cost nothing.
pub type Line = [Color; tile_side]
pub type LineBytes = [u8; 4 * tile_side]

pub inline fn bytes_of(line: Line) -> LineBytes {
  claim every k in 0..4 * tile_side { result[k] == channel_of(line[k / 4], k % 4) }

  var bytes: LineBytes = [0; 4 * tile_side]
  for k in 0..4 * tile_side { bytes[k] = u8.wrap(line[k / 4] >> (8 * (k % 4))) }
  bytes
}

pub inline fn colors_of(bytes: LineBytes) -> Line {
  claim every k in 0..4 * tile_side { bytes[k] == channel_of(result[k / 4], k % 4) }

  var line: Line = [0; tile_side]
  for x in 0..tile_side {
    line[x] = rgba(bytes[4 * x], bytes[4 * x + 1], bytes[4 * x + 2], bytes[4 * x + 3])
  }

  line
}

// A picture's size in pixels. Its tiles are numbered in reading order.
pub data Grid { width: Side, height: Side }

pub fn Grid.columns(self) -> Size { (@width + tile_side - 1) / tile_side }
pub fn Grid.rows(self) -> Size { (@height + tile_side - 1) / tile_side }
pub fn Grid.tile_count(self) -> Size { @columns() * @rows() }

// A few kilobytes can describe a vast picture, so only these limit the memory that a file can ask
// for. They allow a billion pixels, in rows as long as libpng allows.
const max_tiles = 1 << 22
const max_width = 1 << 20

pub fn Grid.is_too_large(self) -> Bool { @tile_count() > max_tiles or @width > max_width }

// The part of a tile that's inside the picture.
pub data Visible { width: TileSpan = tile_side, height: TileSpan = tile_side }

pub fn Grid.visible(self, index: Size) -> Visible {
  Visible {
    width: min(@width - index % @columns() * tile_side, tile_side),
    height: min(@height - index / @columns() * tile_side, tile_side),
  }
}

// The pixels that a tile shows, wherever they're kept.
pub type View = flat(Color) | exact(read Tile) | photo(read Tile)

// Photographs count as blank.
pub spec fn View.exact_pixels(self) -> Tile {
  match self {
    :flat(color) => [color; tile_area]
    :exact(tile) => tile
    :photo(_) => blank_tile
  }
}

pub inline fn line_of(tile: Tile, y: Int) -> Line {
  require 0 <= y < tile_side

  var line: Line = [0; tile_side]
  for x in 0..tile_side { line[x] = tile[y * tile_side + x] }
  line
}

pub inline fn View.line(self, y: Int) -> Line {
  require 0 <= y < tile_side

  match self {
    :flat(color) => [color; tile_side]
    :exact(tile) | :photo(tile) => line_of(tile, y)
  }
}

pub inline fn View.shows(self, tile: Tile) -> Bool {
  match self {
    :flat(color) => tile.all(pixel => pixel == color)
    :exact(own) | :photo(own) => own == tile
  }
}

// Makes a row of tiles, by asking `fill_row` for each row of pixels. Tiles that overhang the
// picture repeat its last column and row, so padding never adds a color.
pub fn Grid.band_from_rows<E>(
  self,
  number: Size,
  fill_row: pure fn(Int, edit [Color]) fails E,
) -> List<Tile> {
  var tiles = List.filled(@columns(), [Color(0); tile_area])
  var row = List.filled(tiles.size * tile_side, Color(0))
  for y in 0..tile_side {
    if number * tile_side + y < @height {
      fill_row(number * tile_side + y, edit row[..@width])
      last = row[@width - 1]
      row[@width..].fill(last)
    }

    for column, edit tile in tiles {
      tile.chunk(y, tile_side).copy_from(row.chunk(column, tile_side))
    }
  }

  tiles
}
