// Draws the map of choices: a faint copy of the screenshot, with each tile tinted by how it's
// stored.
import ./layout { Choice, Layout }
import ./picture { Color, Picture, blue, green, red, rgba }
import ./png/writer

table Tint | darkest: Color {
  gray     | rgba(130, 130, 130)
  blue     | rgba(10, 70, 200)
  green    | rgba(0, 140, 50)
  orange   | rgba(220, 70, 0)
}

table tint_of(choice: Choice) -> Tint {
  :flat(_)     => :gray
  :text        => :blue
  :repeated(_) => :green
  :photo       => :orange
}

// A few shades are enough to find your way, and keep the map small.
const shades = 4

const palette: List<Color> = Tint.all.flat_map(tint => List.filled_by(shades, shade => {
  color = tint.darkest
  rgba(lightened(red(color), shade), lightened(green(color), shade), lightened(blue(color), shade))
}))

fn lightened(channel: u8, shade: Int) -> u8 { u8(Int(channel) + (255 - Int(channel)) * shade / 5) }

pub fn draw(image: Picture, layout: Layout) -> List<u8> {
  writer.write_indexed_png(
    image.grid,
    palette,
    (y, edit row) => draw_row(image, layout, y, edit row),
  )
}

simd fn draw_row(image: Picture, layout: Layout, y: Int, edit row: [u8]) {
  var at: Size = 0
  image.each_span(y, (index, span) => {
    first_shade = u8(Int(tint_of(layout.choices[index])) * shades)
    edit out = row[at..at + span.size]
    for x, pixel in span { out[x] = first_shade + green(pixel) / (256 / shades) }
    at += span.size
  })
}
