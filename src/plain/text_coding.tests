// Stores text tiles exactly, each as a palette and a choice from it for every pixel.
//
// A color joins its tile's palette where it first appears. Since letters recur, most pixels are
// what followed the same neighbors last time, and those take a fraction of a bit. Only the others
// name a place in the palette, or spell out a new color.
import ./coder { ByteModel, Coder, Damaged, NumberModel, Odds, even_odds }
import ../layout { Layout }
import ../picture { Color, Tile, alpha, blue, green, red, rgba, tile_side }
import ./picture as whole { Picture }

// A tile, with a margin of the earlier pixels around it: two rows above, two columns to the left,
// and a column to the right.
type Patch = [Color; patch_width * (margin + tile_side)]

const margin = 2
const patch_width = margin + tile_side + 1

fn row_start(y: Int) -> Int { (margin + y) * patch_width + margin }

// Fills in the margin. Photographs count as blank, so that no exact pixel depends on a lossy one.
fn margin_around(image: Picture, layout: Layout, index: Size) -> Patch {
  var patch: Patch = [0; patch_width * (margin + tile_side)]
  columns = image.grid.columns()
  if index % columns > 0 and layout.is_exact(index - 1) {
    for y in 0..tile_side {
      beside = image.tiles[index - 1].chunk(y, tile_side)
      patch[row_start(y) - margin..row_start(y)].copy_from(beside[tile_side - margin..])
    }
  }

  if index >= columns and layout.is_exact(index - columns) {
    for y in -margin..0 {
      above = image.tiles[index - columns].chunk(tile_side + y, tile_side)
      patch[row_start(y)..row_start(y) + tile_side].copy_from(above)
    }

    patch[row_start(-1) - 1] = patch[row_start(-1)]
    patch[row_start(-1) + tile_side] = patch[row_start(-1) + tile_side - 1]
  }

  patch
}

// The color that last followed some neighbors. `check` is more of their hash, and `streak` counts
// how often in a row the color has been right.
data Guess { color: Color = 0, check: u16 = 0, streak: Streak = 0 }

type Streak = u8 where it <= max_streak

const max_streak = 3
const guess_bits = 16

fn Guess.learn(edit self, check: u16, color: Color) {
  is_right = @check == check and @color == color
  self = Guess { color, check, streak: if is_right { min(@streak + 1, max_streak) } else { 0 } }
}

// What has been learned from the tiles so far.
pub type Model {
  wide_guesses: List<Guess> = List.filled(1 << guess_bits, Guess {}),    // by six neighbors
  narrow_guesses: List<Guess> = List.filled(1 << guess_bits, Guess {}),  // by two
  repeats_row: [Odds; 4] = [even_odds; 4],
  is_wide_guess: [[Odds; 8]; max_streak + 1] = [[even_odds; 8]; max_streak + 1],
  is_narrow_guess: [[Odds; 2]; max_streak + 1] = [[even_odds; 2]; max_streak + 1],
  is_neighbor: [[Odds; 2]; 2] = [[even_odds; 2]; 2],
  is_in_palette: [Odds; 10] = [even_odds; 10],  // by the bit width of its size
  places: [NumberModel; 10] = [NumberModel.new(); 10],
  channels: [ByteModel; 4] = [ByteModel.new(); 4],
  palette: List<Color> = [],
}

pub fn Model.new() -> Model { Model {} }

// Codes the tile at `index`, and returns it. A decoder needs the exact tiles before it in `image`.
pub fn Model.code_tile(
  edit self,
  edit coder: any Coder,
  image: Picture,
  layout: Layout,
  index: Size,
) -> Tile fails Damaged {
  var patch = margin_around(image, layout, index), tile = image.tiles[index], repeats = false
  @palette.clear()
  for y in 0..tile_side {
    start = row_start(y)
    edit row = tile.chunk(y, tile_side)
    above = start - patch_width
    context = 2 * Int(repeats) + Int(patch[start - 1] == patch[above - 1])
    repeats = coder.code_bit(edit @repeats_row[context], row == patch[above..above + tile_side])
    if repeats {
      patch.copy_items(above, start, tile_side)
    } else {
      for x in 0..tile_side {
        patch[start + x] = @code_pixel(edit coder, patch, start + x, row[x])
      }
    }

    row.copy_from(patch[start..start + tile_side])
    patch[start + tile_side] = row[tile_side - 1]
  }

  tile
}

fn Model.code_pixel(
  edit self,
  edit coder: any Coder,
  patch: Patch,
  at: Int,
  pixel: Color,
) -> Color {
  left = patch[at - 1]
  above = patch[at - patch_width]
  hash = narrow_hash(left, above)
    +% pair(patch[at - patch_width - 1], patch[at - patch_width + 1]) *% 0xc2b2_ae3d_27d4_eb4f
    +% pair(patch[at - 2], patch[at - 2 * patch_width]) *% 0x1656_67b1_9e37_79f9

  guess = @wide_guesses[slot_of(hash)]
  has_guess = guess.check == check_of(hash)
  context = 4 * Int(left == above) + 2 * Int(guess.color == left) + Int(guess.color == above)
  var color = guess.color
  if not (has_guess
      and coder.code_bit(edit @is_wide_guess[guess.streak][context], pixel == color)) {
    color = @code_surprise(edit coder, left, above, if has_guess { color } else { none }, pixel)
  }

  @wide_guesses[slot_of(hash)].learn(check_of(hash), color)
  if color != left or @palette.is_empty() { _ = @palette.push_unique(color) }
  color
}

fn narrow_hash(left: Color, above: Color) -> u64 { pair(left, above) *% 0x9e37_79b9_7f4a_7c15 }

fn pair(a: Color, b: Color) -> u64 { u64(a) | (u64(b) << 32) }
fn slot_of(hash: u64) -> Int { Int(hash >> (64 - guess_bits)) }
fn check_of(hash: u64) -> u16 { u16.wrap(hash >> 32) }

// Tries the next best guesses, apart from any that's known to be wrong.
fn Model.code_surprise(
  edit self,
  edit coder: any Coder,
  left: Color,
  above: Color,
  wrong: Color?,
  pixel: Color,
) -> Color {
  hash = narrow_hash(left, above)
  guess = @narrow_guesses[slot_of(hash)]
  has_guess = guess.check == check_of(hash) and wrong != guess.color
  context = Int(wrong is none)
  var color = guess.color
  if not (has_guess
      and coder.code_bit(edit @is_narrow_guess[guess.streak][context], pixel == color)) {
    also_wrong: Color? = if has_guess { color } else { none }
    color = @code_as_neighbor(edit coder, left, above, [wrong, also_wrong], pixel)
      else @code_by_palette(edit coder, left, pixel)
  }

  @narrow_guesses[slot_of(hash)].learn(check_of(hash), color)
  color
}

fn Model.code_as_neighbor(
  edit self,
  edit coder: any Coder,
  left: Color,
  above: Color,
  wrong: [Color?; 2],
  pixel: Color,
) -> Color? {
  for i, neighbor in [left, above] {
    if wrong.has(neighbor) or (i == 1 and above == left) { continue }
    if coder.code_bit(edit @is_neighbor[i][Int(left == above)], pixel == neighbor) {
      return neighbor
    }
  }

  none
}

fn Model.code_by_palette(edit self, edit coder: any Coder, left: Color, pixel: Color) -> Color {
  place = @palette.find(pixel)
  context = u64(@palette.size).bit_width()
  if coder.code_bit(edit @is_in_palette[context], place is not none) {
    return @palette.get(@places[context].code(edit coder, place else 0)) else fail Damaged {}
  }

  // A new color is a step from the one to its left. Red and blue tend to move as green does.
  step = @channels[0].code(edit coder, green(pixel) -% green(left))
  red_step = @channels[1].code(edit coder, red(pixel) -% red(left) -% step) +% step
  blue_step = @channels[2].code(edit coder, blue(pixel) -% blue(left) -% step) +% step
  alpha_step = @channels[3].code(edit coder, alpha(pixel) -% alpha(left))
  rgba(
    red(left) +% red_step,
    green(left) +% step,
    blue(left) +% blue_step,
    alpha(left) +% alpha_step,
  )
}
