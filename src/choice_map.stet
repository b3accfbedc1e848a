// Draws the map of choices: a faint copy of the screenshot, with each tile tinted by how it's
// stored.
import parallel
import ./layout { Choice }
import ./picture { Color, View, alpha, blue, green, red, rgba, tile_area, tile_side }
import ./png/writer
import ./sorting { Sorted }

table Tint | darkest: Color {
  gray     | rgba(130, 130, 130)
  blue     | rgba(10, 70, 200)
  green    | rgba(0, 140, 50)
  orange   | rgba(220, 70, 0)
}

table tint_of(choice: Choice) -> Tint {
  :flat(_)     => :gray
  :text        => :blue
  :repeated(_) => :green
  :photo       => :orange
}

// A few shades are enough to find your way, and keep the map small.
const shades = 4

const palette: List<Color> = Tint.all.flat_map(tint => List.filled_by(shades, shade => {
  color = tint.darkest
  rgba(lightened(red(color), shade), lightened(green(color), shade), lightened(blue(color), shade))
}))

fn lightened(channel: u8, shade: Int) -> u8 { u8(Int(channel) + (255 - Int(channel)) * shade / 5) }

// A strip has about this many tiles, unless one band has more.
const strip_tiles = 1024

pub fn draw(sorted: Sorted) -> List<u8> {
  bands = strip_tiles.ceil_div(sorted.grid.columns())
  strips = parallel.filled_by(sorted.grid.rows().ceil_div(bands), strip => {
    draw_strip(sorted, strip * bands, min(bands, sorted.grid.rows() - strip * bands))
  })

  writer.file_of(writer.indexed_head(sorted.grid, palette), strips)
}

const line_size = tile_side / 2

// Both of a byte's pixels are shades of the tint.
spec fn has_tint(pair: u8, tint: Tint) -> Bool {
  pair / 16 / shades == Int(tint) and pair % 16 / shades == Int(tint)
}

// If either of a byte's pixels is fully transparent, it has the lightest shade, whatever its color.
spec fn hides_erased(pair: u8, left: Color, right: Color) -> Bool {
  (alpha(left) > 0 or pair / 16 % shades == shades - 1)
    and (alpha(right) > 0 or pair % shades == shades - 1)
}

// Each pixel of a band has the tint of its own tile's choice, and shows nothing that was erased.
// `first` is the band's first tile.
spec fn shows_choices(pixels: [u8], sorted: Sorted, first: Int, columns_done: Int) -> Bool {
  stride = sorted.grid.columns() * line_size
  every y in 0..tile_side {
    every x in 0..columns_done * line_size {
      at = 2 * (y * line_size + x % line_size)
      pixels.get(y * stride + x) is some(pair)
        and sorted.layout.choices.get(first + x / line_size) is some(choice)
        and has_tint(pair, tint_of(choice))
        and sorted.tiles.get(first + x / line_size) is some(tile)
        and hides_erased(pair, tile[at], tile[at + 1])
    }
  }
}

fn draw_strip(sorted: Sorted, first_band: Size, bands: Size) -> writer.Strip {
  spec columns = sorted.grid.columns()
  claim before writer.indexed_strip_of(_, _, pixels, stride) {
    stride == columns * line_size and are_drawn(pixels, sorted, first_band, bands)
  }

  stride = sorted.grid.columns() * line_size
  var pixels = List.filled(bands * tile_side * stride, u8(0))
  for band in 0..bands {
    draw_band(
      sorted,
      (first_band + band) * sorted.grid.columns(),
      edit pixels.chunk(band, tile_side * stride),
    )
  }

  height = min(bands * tile_side, sorted.grid.height - first_band * tile_side)
  writer.indexed_strip_of(sorted.grid, height, pixels, stride)
}

spec fn are_drawn(pixels: [u8], sorted: Sorted, first_band: Int, bands: Int) -> Bool {
  columns = sorted.grid.columns()
  size = tile_side * (columns * line_size)
  bands * size <= pixels.size and every band in 0..bands {
    shows_choices(
      pixels[band * size..band * size + size],
      sorted,
      (first_band + band) * columns,
      columns,
    )
  }
}

simd fn draw_band(sorted: Sorted, first: Size, edit pixels: [u8]) {
  claim shows_choices(pixels, sorted, first, sorted.grid.columns())

  columns = sorted.grid.columns()
  stride = columns * line_size
  for column in 0..columns {
    lines = lines_of(sorted.view(first + column), tint_of(sorted.layout.choices[first + column]))
    edit out = pixels[column * line_size..]
    for y in 0..tile_side { out.store_le64(y * stride, lines.load_le64(y * line_size)) }
  }
}

// A tile's pixels on the map, two to a byte.
inline fn lines_of(view: View, tint: Tint) -> [u8; tile_area / 2] {
  claim every pair in result { has_tint(pair, tint) }
  claim every i, pair in result {
    match view {
      :flat(color) => hides_erased(pair, color, color)
      :exact(tile) | :photo(tile) => hides_erased(pair, tile[2 * i], tile[2 * i + 1])
    }
  }

  first_shades = u8(Int(tint) * shades * 0x11)
  match view {
    :flat(color) => [first_shades | (u8(shade_of(color)) * 0x11); tile_area / 2]
    :exact(tile) | :photo(tile) => {
      var pairs = [u8(0); tile_area / 2]
      for i in 0..tile_area / 2 {
        pairs[i] = first_shades | u8((shade_of(tile[2 * i]) << 4) | shade_of(tile[2 * i + 1]))
      }

      pairs
    }
  }
}

// The top two bits of its green, as that would look over white.
inline fn shade_of(color: Color) -> u32 {
  darkness = (255 - u32(green(color))) * u32(alpha(color))
  (255 - (darkness + 127) / 255) >> 6
}
