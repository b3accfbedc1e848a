// A whole picture in memory.
import ../picture { Color, Grid, Tile, tile_side }

pub data Picture { grid: Grid, tiles: List<Tile> } where tiles.size == grid.tile_count()

pub fn Picture.from_rows<E>(grid: Grid, fill_row: pure fn(Int, edit [Color]) fails E) -> Picture {
  Picture {
    grid,
    tiles: List.filled_by(grid.rows(), number => grid.band_from_rows(number, fill_row)).flatten(),
  }
}

// Calls `visit` with each tile's number and its share of row y, from left to right.
pub fn Picture.each_span(self, y: Int, visit: fn(Int, [Color])) {
  require 0 <= y < @grid.height

  first = y / tile_side * @grid.columns()
  for column in 0..@grid.columns() {
    span = @tiles[first + column].chunk(y % tile_side, tile_side)
    visit(first + column, span.first_items(@grid.width - column * tile_side))
  }
}
