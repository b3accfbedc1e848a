// The parts of a picture that the user insists on. Every tile with a pixel in one is kept exact.
import ./picture { Grid, tile_side }

const max_digits = 9

pub type Offset = Int where 0 <= it <= 999_999_999
pub type Length = Int where 1 <= it <= 999_999_999

// In pixels, from the picture's top left corner.
pub data Rectangle { x: Offset, y: Offset, width: Length, height: Length }

pub Rectangle is Shown {
  fn text(self) -> Text { "{@x},{@y},{@width},{@height}" }
}

// Reads X,Y,WIDTH,HEIGHT.
pub fn Rectangle.parse(text: Str) -> Rectangle? {
  [x, y, width, height] = text.split(',').list() else return none
  Rectangle {
    x: try parse_number(x),
    y: try parse_number(y),
    width: try Length.of(try parse_number(width)),
    height: try Length.of(try parse_number(height)),
  }
}

fn parse_number(digits: Str) -> Offset? {
  if digits.size > max_digits { none } else { Offset.of(try digits.parse_digits(10)) }
}

pub fn Rectangle.is_outside(self, grid: Grid) -> Bool { @x >= grid.width or @y >= grid.height }

// Says for each tile whether it has a pixel that's in both the picture and a rectangle.
pub fn kept_tiles(grid: Grid, rectangles: [Rectangle]) -> List<Bool> {
  var is_kept = List.filled(grid.tile_count(), false)
  for rectangle in rectangles {
    if rectangle.is_outside(grid) { continue }
    (left, right) = tiles_along(rectangle.x, rectangle.width, grid.width)
    (top, bottom) = tiles_along(rectangle.y, rectangle.height, grid.height)
    for row in top..bottom {
      is_kept[row * grid.columns() + left..row * grid.columns() + right].fill(true)
    }
  }

  is_kept
}

// The first column or row of tiles that a stretch of pixels reaches, and the one after its last.
fn tiles_along(start: Offset, length: Length, side: Size) -> (Size, Size) {
  (start / tile_side, min(start + length, side).ceil_div(tile_side))
}
