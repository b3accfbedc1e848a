// Stores text tiles exactly, each as a palette and a choice from it for every pixel.
//
// A color joins its tile's palette where it first appears. Since letters recur, most pixels are
// what followed the same neighbors last time, and those take a fraction of a bit. Only the others
// name a place in the palette, or spell out a new color.
import masks
import ./coder { ByteModel, Coder, Damaged, Decoder, Encoder, NumberModel, Odds, even_odds }
import ./picture { Color, Tile, View, alpha, blue, green, red, rgba, tile_area, tile_side }

// The earlier pixels around a tile: two columns to its left, and two rows above it.
pub type Margin {
  left: [[Color; 2]; tile_side] = [[0; 2]; tile_side],
  above: [Color; 2 * tile_side] = [0; 2 * tile_side],
}

pub fn Margin.blank() -> Margin { Margin {} }

// Photographs count as blank, so that no exact pixel depends on a lossy one.
pub inline fn Margin.set_left(edit self, view: View) {
  match view {
    :flat(color) => @left = [[color; 2]; tile_side]
    :photo(_) => @left = [[0; 2]; tile_side]
    :exact(tile) => for y in 0..tile_side {
      for x in 0..2 { @left[y][x] = tile[(y + 1) * tile_side - 2 + x] }
    }
  }
}

pub inline fn Margin.set_above(edit self, view: View) {
  match view {
    :flat(color) => @above = [color; 2 * tile_side]
    :photo(_) => @above = [0; 2 * tile_side]
    :exact(tile) => for i in 0..2 * tile_side { @above[i] = tile[tile_area - 2 * tile_side + i] }
  }
}

// The color that last followed some neighbors. `check` is more of their hash, and `streak` counts
// how often in a row the color has been right.
data Guess { color: Color = 0, check: u16 = 0, streak: Streak = 0 }

type Streak = u8 where it <= max_streak

const max_streak = 3
const guess_bits = 16

type Guesses = List<Guess> where it.size == 1 << guess_bits

inline fn Guess.learn(edit self, check: u16, color: Color) {
  is_right = (@check == check) & (@color == color)
  self = Guess { color, check, streak: if is_right { min(@streak + 1, max_streak) } else { 0 } }
}

// What has been learned from the tiles so far.
pub type Model {
  wide_guesses: Guesses = List.filled(1 << guess_bits, Guess {}),  // by six neighbors
  repeats_row: [Odds; 4] = [even_odds; 4],
  is_wide_guess: [Odds; 8 * (max_streak + 1)] = [even_odds; 8 * (max_streak + 1)],
  narrow_guesses: Guesses = List.filled(1 << guess_bits, Guess {}),  // by two
  is_narrow_guess: [[Odds; 2]; max_streak + 1] = [[even_odds; 2]; max_streak + 1],
  is_neighbor: [[Odds; 2]; 2] = [[even_odds; 2]; 2],
  is_in_palette: [Odds; 10] = [even_odds; 10],  // by the bit width of its size
  places: [NumberModel; 10] = [NumberModel.new(); 10],
  channels: [ByteModel; 4] = [ByteModel.new(); 4],
  palette: Palette = Palette {},
  patch: Patch = [0; patch_size],
}

pub fn Model.new() -> Model { Model {} }

// A tile with its margin. Rows are a power of two apart, and have room for a column to the right.
type Patch = [Color; patch_size]

const patch_width = 2 * tile_side
const patch_size = (3 + tile_side) * patch_width

type Index = Int where 0 <= it < tile_side
type Column = Int where 0 <= it <= tile_side

inline fn row_start(y: Int) -> Int { (2 + y) * patch_width + 8 }

inline fn fill_margin(edit patch: Patch, margin: Margin) {
  for x in 0..tile_side { patch[row_start(-2) + x] = margin.above[x] }
  for x in 0..tile_side { patch[row_start(-1) + x] = margin.above[tile_side + x] }
  patch[row_start(-1) - 1] = margin.above[tile_side]
  patch[row_start(-1) + tile_side] = margin.above[2 * tile_side - 1]
  for y in 0..tile_side {
    for x in 0..2 { patch[row_start(y) - 2 + x] = margin.left[y][x] }
  }
}

pub simd fn Model.encode_tile(edit self, edit encoder: Encoder, margin: Margin, tile: Tile) {
  for y in 0..tile_side {
    for x in 0..tile_side { @patch[row_start(y) + x] = tile[y * tile_side + x] }
    @patch[row_start(y) + tile_side] = tile[(y + 1) * tile_side - 1]
  }

  fill_margin(edit @patch, margin)
  @palette.clear()
  var repeats = false
  for y in 0..tile_side {
    start = row_start(y)
    var differs = u32(0)
    for x in 0..tile_side {
      differs |= @patch[start + x] ^ @patch[start - patch_width + x]
    }

    repeats = @code_repeats(edit encoder, y, repeats, differs == 0)
    if not repeats { @encode_row(edit encoder, y) }
  }
}

pub simd fn Model.decode_tile(edit self, edit decoder: Decoder, margin: Margin, edit tile: Tile)
    fails Damaged {
  fill_margin(edit @patch, margin)
  @palette.clear()
  var repeats = false
  for y in 0..tile_side {
    start = row_start(y)
    repeats = @code_repeats(edit decoder, y, repeats, false)
    if repeats {
      var row = [Color(0); tile_side]
      for x in 0..tile_side { row[x] = @patch[start - patch_width + x] }
      for x in 0..tile_side { @patch[start + x] = row[x] }
    } else {
      @decode_row(edit decoder, y)
    }

    @patch[start + tile_side] = @patch[start + tile_side - 1]
  }

  for y in 0..tile_side {
    for x in 0..tile_side { tile[y * tile_side + x] = @patch[row_start(y) + x] }
  }
}

// Codes whether a row is the same as the one above.
inline fn Model.code_repeats(
  edit self,
  edit coder: any Coder,
  y: Index,
  repeated: Bool,
  repeats: Bool,
) -> Bool {
  context = 2 * Int(repeated) + Int(@patch[row_start(y) - 1] == @patch[row_start(y - 1) - 1])
  coder.code_bit(edit @repeats_row[context], repeats)
}

// All of the row's hashes are known beforehand, so they're worked out side by side.
inline fn Model.encode_row(edit self, edit encoder: Encoder, y: Index) {
  start = row_start(y)
  var hashes = [u32(0); tile_side], likenesses = [u8(0); tile_side]
  from_above = sums_from_above(@patch, y)
  for x in 0..tile_side {
    (two_left, left) = (@patch[start + x - 2], @patch[start + x - 1])
    hashes[x] = u32(sum_of(from_above[x], left, two_left) >> 32)
  }

  for x in 0..tile_side {
    likenesses[x] =
      likeness(@patch[start + x], @patch[start + x - 1], @patch[start + x - patch_width])
  }

  var x: Column = 0
  while x < tile_side {
    var run = encoder.start_run()
    while x < tile_side {
      edit guess = @wide_guesses[slot_of(hashes[x])]
      if guess.check != u16.wrap(hashes[x]) or guess.color != @patch[start + x] { break }
      streak = guess.streak
      if not run.take_set_bit(edit @is_wide_guess[8 * Int(streak) + (likenesses[x] & 7)]) { break }
      guess.streak = next_streaks[streak]
      x += 1
    }

    encoder.end_run(run)
    if x == tile_side { break }
    @code_pixel(edit encoder, y, x, hashes[x]) catch _ {
      panic("an encoder only names places that the palette has")
    }

    x += 1
  }

  @palette.note_changes(@patch, y, tile_side)
}

inline fn Model.decode_row(edit self, edit decoder: Decoder, y: Index) {
  start = row_start(y)
  from_above = sums_from_above(@patch, y)
  var x: Column = 0
  while x < tile_side {
    var run = decoder.start_run(), left = @patch[start + x - 1], hash = u32(0)
    while x < tile_side {
      sum = sum_of(from_above[x], left, @patch[start + x - 2])
      hash = u32(sum >> 32)
      edit guess = @wide_guesses[Int(sum >> (64 - guess_bits))]
      if guess.check != u16.wrap(hash) { break }
      (color, streak) = (guess.color, guess.streak)
      context = 8 * Int(streak) + likeness(color, left, @patch[start + x - patch_width])
      if not run.take_set_bit(edit @is_wide_guess[context]) { break }
      guess.streak = next_streaks[streak]
      @patch[start + x] = color
      left = color
      x += 1
    }

    decoder.end_run(run)
    if x == tile_side { break }
    @code_pixel(edit decoder, y, x, hash)
    x += 1
  }

  @palette.note_changes(@patch, y, tile_side)
}

const next_streaks: [Streak; max_streak + 1] = [1, 2, 3, 3]

inline fn likeness(guess: Color, left: Color, above: Color) -> u8 {
  4 * u8(left == above) + 2 * u8(guess == left) + u8(guess == above)
}

// A pixel's hash is the top half of a sum over three pairs of its neighbors, each times a factor.
const near_factor: u64 = 0x9e37_79b9_7f4a_7c15    // left and above
const corner_factor: u64 = 0xc2b2_ae3d_27d4_eb4f  // above to the left and to the right
const far_factor: u64 = 0x1656_67b1_9e37_79f9     // two to the left and two above

// The part of each pixel's sum that's known before its row begins.
inline fn sums_from_above(patch: Patch, y: Index) -> [u64; tile_side] {
  above = row_start(y - 1)
  var high = [u32(0); tile_side], sums = [u64(0); tile_side]
  for x in 0..tile_side {
    high[x] = patch[above + x] *% u32.wrap(near_factor)
      +% patch[above + x + 1] *% u32.wrap(corner_factor)
      +% patch[above + x - 1] *% u32(corner_factor >> 32)
      +% patch[above + x - patch_width] *% u32.wrap(far_factor)
  }

  for x in 0..tile_side {
    sums[x] = (u64(high[x]) << 32) +% u64(patch[above + x - 1]) * (corner_factor & 0xffff_ffff)
  }

  sums
}

inline fn sum_of(from_above: u64, left: Color, two_left: Color) -> u64 {
  from_above +% u64(two_left) *% far_factor +% u64(left) *% near_factor
}

inline fn slot_of(hash: u32) -> Int { Int(hash >> (32 - guess_bits)) }

// Codes any pixel, where the rows' own loops only code those that are as expected.
simd fn Model.code_pixel<C: Coder>(edit self, edit coder: C, y: Index, x: Index, hash: u32)
    fails Damaged {
  at = row_start(y) + x
  (pixel, left, above) = (@patch[at], @patch[at - 1], @patch[at - patch_width])
  guess = @wide_guesses[slot_of(hash)]
  has_guess = guess.check == u16.wrap(hash)
  context = 8 * Int(guess.streak) + likeness(guess.color, left, above)
  var color = guess.color
  if not (has_guess and coder.code_bit(edit @is_wide_guess[context], pixel == color)) {
    color = @code_surprise(edit coder, y, x, if has_guess { color } else { none })
  }

  @wide_guesses[slot_of(hash)].learn(u16.wrap(hash), color)
  if not coder.is_writing() { @patch[at] = color }
}

// Tries the next best guesses, apart from any that's known to be wrong.
inline fn Model.code_surprise(
  edit self,
  edit coder: any Coder,
  y: Index,
  x: Index,
  wrong: Color?,
) -> Color {
  at = row_start(y) + x
  (pixel, left, above) = (@patch[at], @patch[at - 1], @patch[at - patch_width])
  hash = u32(((u64(left) | (u64(above) << 32)) *% near_factor) >> 32)
  guess = @narrow_guesses[slot_of(hash)]
  has_guess = guess.check == u16.wrap(hash) and wrong != guess.color
  also_wrong: Color? = if has_guess { guess.color } else { none }
  color = if has_guess
      and coder.code_bit(
        edit @is_narrow_guess[guess.streak][Int(wrong is none)],
        pixel == guess.color,
      ) {
    guess.color
  } else if wrong != left
      and also_wrong != left
      and coder.code_bit(edit @is_neighbor[0][Int(left == above)], pixel == left) {
    left
  } else if above != left
      and wrong != above
      and also_wrong != above
      and coder.code_bit(edit @is_neighbor[1][0], pixel == above) {
    above
  } else {
    @code_by_palette(edit coder, y, x)
  }

  @narrow_guesses[slot_of(hash)].learn(u16.wrap(hash), color)
  color
}

simd fn Model.code_by_palette<C: Coder>(edit self, edit coder: C, y: Index, x: Index) -> Color
    fails Damaged {
  (pixel, left) = (@patch[row_start(y) + x], @patch[row_start(y) + x - 1])
  @palette.note_changes(@patch, y, x)
  @palette.catch_up(@patch)
  colors = @palette.colors[..@palette.size]
  place = if coder.is_writing() { colors.find(pixel) } else { none }
  context = u64(colors.size).bit_width()
  if coder.code_bit(edit @is_in_palette[context], place is not none) {
    return colors.get(@places[context].code(edit coder, place else 0)) else fail Damaged {}
  }

  // A new color is a step from the one to its left. Red and blue tend to move as green does.
  step = @channels[0].code(edit coder, green(pixel) -% green(left))
  red_step = @channels[1].code_often_zero(edit coder, red(pixel) -% red(left) -% step) +% step
  blue_step = @channels[2].code_often_zero(edit coder, blue(pixel) -% blue(left) -% step) +% step
  alpha_step = @channels[3].code_often_zero(edit coder, alpha(pixel) -% alpha(left))
  rgba(
    red(left) +% red_step,
    green(left) +% step,
    blue(left) +% blue_step,
    alpha(left) +% alpha_step,
  )
}

// A tile's colors, in the order of their first use. They're only sifted out of its pixels when
// they're needed, and only out of those that differ from the pixel to their left.
type Palette {
  colors: [Color; tile_area + 1] = [0; tile_area + 1],
  size: Count = 0,
  changes: [u64; 4] = [0; 4],  // a bit for each such pixel
  sifted: [u64; 4] = [0; 4],
  has_pixels: Bool = false,

  // A hash table of the colors. It's never cleared, so an entry's top half has its tile's number.
  seen: [u64; 1 << seen_bits] = [0; 1 << seen_bits],
  stamp: u64 = 0,
}

type Count = Int where 0 <= it <= tile_area

const seen_bits = 10

inline fn Palette.clear(edit self) {
  (@size, @changes, @sifted, @has_pixels) = (0, [0; 4], [0; 4], false)
  @stamp += 1 << 32
}

// Notes that a row has been coded up to `end`. The tile's first coded pixel always counts.
inline fn Palette.note_changes(edit self, patch: Patch, y: Index, end: Column) {
  start = row_start(y)
  differing = u64(masks.bitmask_x16(x => patch[start + x] != patch[start + x - 1]))
  @changes[y / 4] |= ((differing | u64(not @has_pixels)) & ((1 << end) - 1)) << (y % 4 * tile_side)
  @has_pixels |= end > 0
}

inline fn Palette.catch_up(edit self, patch: Patch) {
  var size: Count = @size
  for quarter in 0..4 {
    var pending = @changes[quarter] & ~@sifted[quarter]
    while pending != 0 {
      bit = masks.first_set_bit(pending) & 63
      pending = masks.clear_first_set_bit(pending)
      color = patch[row_start(4 * quarter) + bit + (bit & 48)]
      entry = @stamp | color
      var difference =
        entry ^ replace(edit @seen[Int((color *% 0x9e37_79b1) >> (32 - seen_bits))], entry)
      if difference -% 1 < 0xffff_ffff {
        // Another of this tile's colors was in the slot.
        difference = u64(not @colors[..size].has(color))
      }

      @colors[size] = color
      size += Int(difference != 0)
    }
  }

  (@size, @sifted) = (size, @changes)
}
