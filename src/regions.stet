// The rectangles that the user names, and the tiles that they pick out.
import ./picture { Grid, tile_side }

const max_digits = 9

pub type Offset = Int where 0 <= it <= 999_999_999
pub type Length = Int where 1 <= it <= 999_999_999

// In pixels, from the picture's top left corner.
pub data Rectangle { x: Offset, y: Offset, width: Length, height: Length }

// The rectangles that were given with --keep, and those given with --photo.
pub data Rectangles { keep: List<Rectangle> = [], photo: List<Rectangle> = [] }

pub Rectangle is Shown {
  fn text(self) -> Text { "{@x},{@y},{@width},{@height}" }
}

// Reads X,Y,WIDTH,HEIGHT.
pub fn Rectangle.parse(text: Str) -> Rectangle? {
  [x, y, width, height] = text.split(',').list() else return none
  Rectangle {
    x: try parse_number(x),
    y: try parse_number(y),
    width: try Length.of(try parse_number(width)),
    height: try Length.of(try parse_number(height)),
  }
}

fn parse_number(digits: Str) -> Offset? {
  if digits.size > max_digits { none } else { Offset.of(try digits.parse_digits(10)) }
}

pub fn Rectangle.is_outside(self, grid: Grid) -> Bool { @x >= grid.width or @y >= grid.height }

// The pixel at x,y is in both the picture and the rectangle.
pub spec fn Rectangle.covers(self, grid: Grid, x: Int, y: Int) -> Bool {
  @x <= x < min(@x + @width, grid.width) and @y <= y < min(@y + @height, grid.height)
}

// The number of the tile that has the pixel at x,y.
pub spec fn tile_at(grid: Grid, x: Int, y: Int) -> Int {
  y / tile_side * grid.columns() + x / tile_side
}

// Every tile that has a pixel in a --keep is marked.
pub spec fn marks_keep_rectangles(is_kept: [Bool], grid: Grid, rectangles: Rectangles) -> Bool {
  every rectangle in rectangles.keep {
    every x: Int, y: Int {
      if rectangle.covers(grid, x, y) { is_kept.get(tile_at(grid, x, y)) == true }
    }
  }
}

// Says for each tile whether it has a pixel that's in both the picture and a --keep.
pub fn kept_tiles(grid: Grid, rectangles: Rectangles) -> List<Bool> {
  claim result.size == grid.tile_count() and marks_keep_rectangles(result, grid, rectangles)

  var is_kept = List.filled(grid.tile_count(), false)
  for rectangle in rectangles.keep {
    if not rectangle.is_outside(grid) { mark_keep_rectangle(edit is_kept, grid, rectangle) }
  }

  is_kept
}

fn mark_keep_rectangle(edit is_kept: [Bool], grid: Grid, rectangle: Rectangle) {
  claim every i, was_kept in old is_kept {
    if was_kept { is_kept[i] }
  }

  claim every x: Int, y: Int {
    if rectangle.covers(grid, x, y) { is_kept.get(tile_at(grid, x, y)) == true }
  }

  (left, right) = tiles_along(rectangle.x, rectangle.width, grid.width)
  (top, bottom) = tiles_along(rectangle.y, rectangle.height, grid.height)
  for row in top..bottom {
    invariant every x: Int, y: Int {
      if rectangle.covers(grid, x, y) and y / tile_side < row {
        is_kept.get(tile_at(grid, x, y)) == true
      }
    }

    is_kept[row * grid.columns() + left..row * grid.columns() + right].fill(true)
  }
}

// The first column or row of tiles that a stretch of pixels reaches, and the one after its last.
fn tiles_along(start: Offset, length: Length, side: Size) -> (Size, Size) {
  (start / tile_side, min(start + length, side).ceil_div(tile_side))
}

// The rectangle covers the first and the last pixel that a tile has in the picture, and so all.
pub spec fn Rectangle.covers_tile(self, grid: Grid, index: Int) -> Bool {
  (x, y) = (index % grid.columns() * tile_side, index / grid.columns() * tile_side)
  @covers(grid, x, y)
    and @covers(grid, min(x + tile_side, grid.width) - 1, min(y + tile_side, grid.height) - 1)
}

// A tile is marked just if one --photo covers it.
pub spec fn marks_photo_rectangles(marks: [Bool], grid: Grid, rectangles: Rectangles) -> Bool {
  marks.size == grid.tile_count() and every index, mark in marks {
    mark == any rectangle in rectangles.photo { rectangle.covers_tile(grid, index) }
  }
}

// Says for each tile whether one --photo covers every pixel that it has in the picture.
pub fn tiles_in_photo_rectangles(grid: Grid, rectangles: Rectangles) -> List<Bool> {
  claim marks_photo_rectangles(result, grid, rectangles)

  var marks = List.filled(grid.tile_count(), false)
  for rectangle in rectangles.photo { mark_photo_rectangle(edit marks, grid, rectangle) }
  marks
}

fn mark_photo_rectangle(edit marks: [Bool], grid: Grid, rectangle: Rectangle) {
  proved require marks.size == grid.tile_count()
  claim every index, was_marked in old marks {
    marks[index] == (was_marked or rectangle.covers_tile(grid, index))
  }

  (left, right) = whole_tiles_along(rectangle.x, rectangle.width, grid.width)
  (top, bottom) = whole_tiles_along(rectangle.y, rectangle.height, grid.height)
  if left >= right or top >= bottom { return }
  for row in top..bottom {
    marks[row * grid.columns() + left..row * grid.columns() + right].fill(true)
  }
}

// The first column or row of tiles that a stretch of pixels covers, and the one after its last. The
// picture's last tile ends where the picture does. If none is covered, the two may be out of order.
fn whole_tiles_along(start: Offset, length: Length, side: Size) -> (Size, Size) {
  end = start + length
  (start.ceil_div(tile_side), if end >= side { side.ceil_div(tile_side) } else { end / tile_side })
}
