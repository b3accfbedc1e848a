// Decides from a tile's colors and edges whether it's flat, text or a photograph.
import ../picture { Color, Tile, Visible, alpha, blue, green, red, tile_area, tile_side }

// A tile with no more colors than this is always kept exact.
pub const few_colors = 16

// Neighbors that differ by this much in some channel make a sharp edge.
const sharp_step = 16

pub type Look = flat | text | photo

pub fn look_of(tile: Tile, visible: Visible) -> Look {
  if is_flat(tile) { return :flat }
  if has_few_colors(tile) or looks_drawn(tile, visible) { :text } else { :photo }
}

fn is_flat(tile: Tile) -> Bool { tile.all(pixel => pixel == tile[0]) }

fn has_few_colors(tile: Tile) -> Bool {
  // The unused places hold the first color, so that a search can compare all of them at once.
  var palette = [tile[0]; few_colors], used = 1
  for pixel in tile {
    if palette.has(pixel) { continue }
    if used == few_colors { return false }

    palette[used] = pixel
    used += 1
  }

  true
}

// Smoothed text has many colors, but unlike a photograph it has sharp edges on a level background.
// One direction is enough, since a gradient behind the text is only level along the other.
fn looks_drawn(tile: Tile, visible: Visible) -> Bool {
  count_edges(tile, visible, :across).look_drawn() or count_edges(tile, visible, :down).look_drawn()
}

type Direction = across | down

// Each of `total` pixels is compared with the next three along a line. It's `level` if it starts a
// run of three, or a stipple of two colors that alternate. A run of two isn't enough, since a
// photograph's pixels may have been doubled. Any step to the next pixel is `soft` or `sharp`.
data Edges { total: Int, level: Int, soft: Int, sharp: Int }

fn Edges.look_drawn(self) -> Bool {
  is_mostly_background = 2 * @level >= @total
  is_dense_text = 8 * @level >= @total and 2 * @sharp >= @soft
  @sharp > 0 and @level > 0 and (is_mostly_background or is_dense_text)
}

// Padding is left out, since it would look level.
fn count_edges(tile: Tile, visible: Visible, direction: Direction) -> Edges {
  stride = if direction is :across { 1 } else { tile_side }
  var padded = [Color(0); tile_area + 3 * tile_side]
  padded[..tile_area].copy_from(tile)
  var total = i32(0), level = i32(0), soft = i32(0), sharp = i32(0)
  for at in 0..tile_area {
    to_right_edge = i32(visible.width) - i32(at) % tile_side
    to_bottom = i32(visible.height) - i32(at) / tile_side
    along_line = if direction is :across { to_right_edge } else { to_bottom }
    is_visible = (to_right_edge > 0) & (to_bottom > 0)
    (has_next, has_next_three) = (is_visible & (along_line > 1), is_visible & (along_line > 3))

    (a, b, c, d) =
      (padded[at], padded[at + stride], padded[at + 2 * stride], padded[at + 3 * stride])
    step = largest_step(a, b)
    total += i32(has_next_three)
    level += i32(has_next_three & (a == c) & ((a == b) | (b == d)))
    soft += i32(has_next & (step > 0) & (step < sharp_step))
    sharp += i32(has_next & (step >= sharp_step))
  }

  Edges { total, level, soft, sharp }
}

fn largest_step(a: Color, b: Color) -> u8 {
  max(
    max(step_between(red(a), red(b)), step_between(green(a), green(b))),
    max(step_between(blue(a), blue(b)), step_between(alpha(a), alpha(b))),
  )
}

fn step_between(a: u8, b: u8) -> u8 { max(a, b) - min(a, b) }

// Two pixels inside the picture, side by side or one above the other, differ by 64 or more.
pub fn is_edged(tile: Tile, visible: Visible) -> Bool {
  for y in 0..visible.height {
    for x in 0..visible.width {
      at = y * tile_side + x
      if x + 1 < visible.width and largest_step(tile[at], tile[at + 1]) >= 64 { return true }
      if y + 1 < visible.height and largest_step(tile[at], tile[at + tile_side]) >= 64 {
        return true
      }
    }
  }

  false
}
