// Draws the map of choices: a faint copy of the screenshot, with each tile tinted by how it's
// stored.
import parallel
import ./layout { Choice }
import ./picture { Color, View, blue, green, red, rgba, tile_area, tile_side }
import ./png/writer
import ./sorting { Sorted }

table Tint | darkest: Color {
  gray     | rgba(130, 130, 130)
  blue     | rgba(10, 70, 200)
  green    | rgba(0, 140, 50)
  orange   | rgba(220, 70, 0)
}

table tint_of(choice: Choice) -> Tint {
  :flat(_)     => :gray
  :text        => :blue
  :repeated(_) => :green
  :photo       => :orange
}

// A few shades are enough to find your way, and keep the map small.
const shades = 4

const palette: List<Color> = Tint.all.flat_map(tint => List.filled_by(shades, shade => {
  color = tint.darkest
  rgba(lightened(red(color), shade), lightened(green(color), shade), lightened(blue(color), shade))
}))

fn lightened(channel: u8, shade: Int) -> u8 { u8(Int(channel) + (255 - Int(channel)) * shade / 5) }

// A strip has about this many tiles, unless one band has more.
const strip_tiles = 1024

pub fn draw(sorted: Sorted) -> List<u8> {
  bands = strip_tiles.ceil_div(sorted.grid.columns())
  strips = parallel.filled_by(sorted.grid.rows().ceil_div(bands), strip => {
    draw_strip(sorted, strip * bands, min(bands, sorted.grid.rows() - strip * bands))
  })

  writer.file_of(writer.indexed_head(sorted.grid, palette), strips)
}

const line_size = tile_side / 2

simd fn draw_strip(sorted: Sorted, first_band: Size, bands: Size) -> writer.Strip {
  columns = sorted.grid.columns()
  stride = columns * line_size
  var pixels = List.filled(bands * tile_side * stride, u8(0))
  for band in 0..bands {
    for column in 0..columns {
      index = (first_band + band) * columns + column
      lines = lines_of(sorted.view(index), tint_of(sorted.layout.choices[index]))
      edit out = pixels[band * tile_side * stride + column * line_size..]
      for y in 0..tile_side { out.store_le64(y * stride, lines.load_le64(y * line_size)) }
    }
  }

  height = min(bands * tile_side, sorted.grid.height - first_band * tile_side)
  writer.indexed_strip_of(sorted.grid, height, pixels, stride)
}

// A tile's pixels on the map, two to a byte.
inline fn lines_of(view: View, tint: Tint) -> [u8; tile_area / 2] {
  first_shades = u8(Int(tint) * shades * 0x11)
  match view {
    :flat(color) => [first_shades | (u8(shade_of(color)) * 0x11); tile_area / 2]
    :exact(tile) | :photo(tile) => {
      var pairs = [u8(0); tile_area / 2]
      for i in 0..tile_area / 2 {
        pairs[i] = first_shades | u8((shade_of(tile[2 * i]) << 4) | shade_of(tile[2 * i + 1]))
      }

      pairs
    }
  }
}

// The top two bits of its green.
inline fn shade_of(color: Color) -> u32 { (color >> 14) % shades }
