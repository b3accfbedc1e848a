// Pictures for the other tests to work on.
import ./picture { Color, Grid, Picture }

pub fn drawn(width: Int, height: Int, color_at: pure fn(Int, Int) -> Color) -> Picture {
  Picture.from_rows(Grid { width, height }, (y, edit row) => {
    for x, edit pixel in row { pixel = color_at(x, y) }
  })
}

// The picture's visible pixels, row by row.
pub fn pixels_of(image: Picture) -> List<Color> {
  var pixels = List<Color>()
  for y in 0..image.grid.height { image.each_span(y, (_, span) => pixels.extend(span)) }
  pixels
}
