// Draws the map of choices: a faint copy of the screenshot, with each tile tinted by how it's
// stored.
import ./layout { Choice }
import ./picture { Color, blue, green, red, rgba, tile_side }
import ./png/writer
import ./sorting { Sorted }

table Tint | darkest: Color {
  gray     | rgba(130, 130, 130)
  blue     | rgba(10, 70, 200)
  green    | rgba(0, 140, 50)
  orange   | rgba(220, 70, 0)
}

table tint_of(choice: Choice) -> Tint {
  :flat(_)     => :gray
  :text        => :blue
  :repeated(_) => :green
  :photo       => :orange
}

// A few shades are enough to find your way, and keep the map small.
const shades = 4

const palette: List<Color> = Tint.all.flat_map(tint => List.filled_by(shades, shade => {
  color = tint.darkest
  rgba(lightened(red(color), shade), lightened(green(color), shade), lightened(blue(color), shade))
}))

fn lightened(channel: u8, shade: Int) -> u8 { u8(Int(channel) + (255 - Int(channel)) * shade / 5) }

pub fn draw(sorted: Sorted) -> List<u8> {
  writer.write_indexed_png(sorted.grid, palette, (y, edit row) => draw_row(sorted, y, edit row))
}

simd fn draw_row(sorted: Sorted, y: Int, edit row: [u8]) {
  for column in 0..sorted.grid.columns() {
    index = y / tile_side * sorted.grid.columns() + column
    first_shade = u8(Int(tint_of(sorted.layout.choices[index])) * shades)
    edit out = row.chunk_up_to(column, tile_side)
    match sorted.view(index) {
      :flat(color) => out.fill(first_shade + green(color) / (256 / shades))
      :exact(tile) | :photo(tile) => for x, pixel in tile.chunk(
        y % tile_side,
        tile_side,
      )[..out.size] {
        out[x] = first_shade + green(pixel) / (256 / shades)
      }
    }
  }
}
