// What a text tile's bits mean. None of this runs. `known` is a patch as far as the next pixel, and
// each function returns none if the stream is damaged.
part of text_coding

pub spec fn Predictor.read_tile(self, margin: Margin, at: Reading) -> (Tile, Predictor, Reading)? {
  opaque

  var predictor = self
  predictor.palette.clear()
  frame = frame_of(margin)
  predictor.read_rows(frame, frame[..row_start(0)], 0, false, at)
}

spec fn pixels_in(patch: [Color]) -> Tile {
  opaque

  require patch.size == row_start(tile_side)
  claim every i in 0..tile_area { result[i] == patch[place_of(i)] }

  var tile = blank_tile
  for i in 0..tile_area { tile[i] = patch[place_of(i)] }
  tile
}

spec fn place_of(pixel: Int) -> Int {
  (2 + pixel / tile_side) * patch_width + 8 + pixel % tile_side
}

// The margin of a tile that has these beside it.
pub spec fn Margin.of(left: Tile, above: Tile) -> Margin {
  opaque

  claim result.has_left(left) and result.has_above(above)

  var margin = Margin {}
  for y in 0..tile_side {
    margin.left[y] = [left[y * tile_side + 14], left[y * tile_side + 15]]
  }

  for i in 0..2 * tile_side { margin.above[i] = above[14 * tile_side + i] }
  margin
}

pub spec fn Margin.has_left(self, tile: Tile) -> Bool {
  every y in 0..tile_side {
    @left[y] == [tile[y * tile_side + 14], tile[y * tile_side + 15]]
  }
}

pub spec fn Margin.has_above(self, tile: Tile) -> Bool {
  every i in 0..2 * tile_side { @above[i] == tile[14 * tile_side + i] }
}

// A patch that has only its margin.
spec fn frame_of(margin: Margin) -> [Color] {
  opaque

  claim result.size == patch_size
  claim every i in 0..patch_size { result[i] == margin_at(margin, i) }

  range_list(0, patch_size).map(i => margin_at(margin, i))
}

spec fn margin_at(margin: Margin, i: Int) -> Color {
  (y, x) = (i / patch_width - 2, i % patch_width - 8)
  if not is_margin(i) { return 0 }
  if y < 0 {
    margin.above[(y + 2) * tile_side + min(max(x, 0), tile_side - 1)]
  } else {
    margin.left[y][x + 2]
  }
}

spec fn is_margin(i: Int) -> Bool {
  (y, x) = (i / patch_width - 2, i % patch_width - 8)
  (y == -2 and 0 <= x < tile_side)
    or (y == -1 and -1 <= x <= tile_side)
    or (0 <= y < tile_side and -2 <= x < 0)
}

// A row of the tile, and the column to its right.
spec fn is_inside(i: Int) -> Bool {
  0 <= i / patch_width - 2 < tile_side and 0 <= i % patch_width - 8 <= tile_side
}

spec fn has_frame(patch: Patch, margin: Margin) -> Bool {
  every i in 0..patch_size { is_inside(i) or patch[i] == frame_of(margin)[i] }
}

spec fn Predictor.read_rows(
  self,
  frame: [Color],
  known: [Color],
  y: Int,
  repeated: Bool,
  at: Reading,
) -> (Tile, Predictor, Reading)? {
  require 0 <= y <= tile_side, frame.size == patch_size, known.size == row_start(y)
  decreases tile_side - y

  if y == tile_side { return (pixels_in(known), self, at) }
  (start, above) = (row_start(y), row_start(y - 1))
  context = 2 * Int(repeated) + Int(known[start - 1] == known[above - 1])
  (repeats, odds, after_bit) = read_bit(@repeats_row[context], at)
  var predictor = self
  predictor.repeats_row[context] = odds
  (with_row, taught, after) = if repeats {
    (known + known[above..above + tile_side], predictor, after_bit)
  } else {
    try predictor.read_row(known, y, 0, after_bit)
  }

  taught.read_rows(frame, up_to_next_row(with_row, frame), y + 1, repeats, after)
}

// A row's last pixel is repeated to its right.
spec fn up_to_next_row(known: [Color], frame: [Color]) -> [Color] {
  opaque

  require 0 < known.size <= frame.size - tile_side
  claim result.size == known.size + tile_side

  known + [known[known.size - 1]] + frame[known.size + 1..known.size + tile_side]
}

spec fn Predictor.read_row(
  self,
  known: [Color],
  y: Index,
  x: Int,
  at: Reading,
) -> ([Color], Predictor, Reading)? {
  require 0 <= x <= tile_side, known.size == row_start(y) + x
  claim if result is some((with_row, _, _)) { with_row.size == row_start(y) + tile_side }
  decreases tile_side - x

  if x == tile_side {
    return (known, Predictor { ..self, palette: @palette.noting(known, y, x) }, at)
  }

  (color, taught, after) = try @read_pixel(known, y, x, hash_after(known), at)
  taught.read_row(known + [color], y, x + 1, after)
}

spec fn hash_after(known: [Color]) -> u32 {
  require known.size >= 2 * patch_width

  at = known.size
  u32(sum_of(sum_from_above(known, at), known[at - 1], known[at - 2]) >> 32)
}

spec fn sum_from_above(patch: [Color], at: Int) -> u64 {
  require 2 * patch_width <= at < patch.size + patch_width - 1

  above = at - patch_width
  sum_of_four(patch[above], patch[above + 1], patch[above - 1], patch[above - patch_width])
}

spec fn sum_of_four(above: Color, right: Color, corner: Color, two_above: Color) -> u64 {
  opaque

  high = above *% u32.wrap(near_factor)
    +% right *% u32.wrap(corner_factor)
    +% corner *% u32(corner_factor >> 32)
    +% two_above *% u32.wrap(far_factor)
  (u64(high) << 32) +% u64(corner) * (corner_factor & 0xffff_ffff)
}

spec fn Predictor.read_pixel(
  self,
  known: [Color],
  y: Index,
  x: Index,
  hash: u32,
  start: Reading,
) -> (Color, Predictor, Reading)? {
  opaque

  require known.size == row_start(y) + x

  (left, above) = (known[known.size - 1], known[known.size - patch_width])
  guess = @wide_guesses[slot_of(hash)]
  context = 8 * Int(guess.streak) + likeness(guess.color, left, above)
  has_guess = guess.check == u16.wrap(hash)
  (is_right, odds, at) = read_bit_if(has_guess, @is_wide_guess[context], start)
  var predictor = self
  predictor.is_wide_guess[context] = odds
  (color, taught, after) = if is_right {
    (guess.color, predictor, at)
  } else {
    try predictor.read_surprise(known, y, x, if has_guess { guess.color } else { none }, at)
  }

  predictor = taught
  predictor.wide_guesses[slot_of(hash)] =
    predictor.wide_guesses[slot_of(hash)].taught(u16.wrap(hash), color)
  (color, predictor, after)
}

// A question that isn't asked takes no bit, and its answer is no.
spec fn read_bit_if(is_asked: Bool, odds: Odds, at: Reading) -> (Bool, Odds, Reading) {
  if is_asked { read_bit(odds, at) } else { (false, odds, at) }
}

spec fn Guess.taught(self, check: u16, color: Color) -> Guess {
  is_right = @check == check and @color == color
  Guess { color, check, streak: if is_right { u8(min(@streak + 1, max_streak)) } else { 0 } }
}

spec fn Predictor.read_surprise(
  self,
  known: [Color],
  y: Index,
  x: Index,
  wrong: Color?,
  start: Reading,
) -> (Color, Predictor, Reading)? {
  opaque

  require known.size == row_start(y) + x

  (left, above) = (known[known.size - 1], known[known.size - patch_width])
  hash = narrow_hash(left, above)
  guess = @narrow_guesses[slot_of(hash)]
  has_guess = guess.check == u16.wrap(hash) and wrong != guess.color
  context = Int(wrong is none)
  (is_right, odds, at) = read_bit_if(has_guess, @is_narrow_guess[guess.streak][context], start)
  var predictor = self
  predictor.is_narrow_guess[guess.streak][context] = odds
  (color, taught, after) = if is_right {
    (guess.color, predictor, at)
  } else {
    try predictor.read_unguessed(known, y, x, wrong, if has_guess { guess.color } else { none }, at)
  }

  predictor = taught
  predictor.narrow_guesses[slot_of(hash)] =
    predictor.narrow_guesses[slot_of(hash)].taught(u16.wrap(hash), color)
  (color, predictor, after)
}

spec fn Predictor.read_unguessed(
  self,
  known: [Color],
  y: Index,
  x: Index,
  wrong: Color?,
  also_wrong: Color?,
  start: Reading,
) -> (Color, Predictor, Reading)? {
  opaque

  require known.size == row_start(y) + x

  (left, above) = (known[known.size - 1], known[known.size - patch_width])
  var predictor = self
  may_be_left = wrong != left and also_wrong != left
  (is_left, left_odds, at) = read_bit_if(may_be_left, @is_neighbor[0][Int(left == above)], start)
  predictor.is_neighbor[0][Int(left == above)] = left_odds
  if is_left { return (left, predictor, at) }

  may_be_above = above != left and wrong != above and also_wrong != above
  (is_above, above_odds, after) = read_bit_if(may_be_above, predictor.is_neighbor[1][0], at)
  predictor.is_neighbor[1][0] = above_odds
  if is_above { (above, predictor, after) } else { predictor.read_by_palette(known, y, x, after) }
}

spec fn Predictor.read_by_palette(
  self,
  known: [Color],
  y: Index,
  x: Index,
  start: Reading,
) -> (Color, Predictor, Reading)? {
  opaque

  require known.size == row_start(y) + x

  noted = @palette.noting(known, y, x)
  if not noted.can_catch_up(known) { return none }
  palette = caught_up(noted, known)
  var predictor = Predictor { ..self, palette }
  context = u64(palette.size).bit_width()
  (is_listed, odds, at) = read_bit(@is_in_palette[context], start)
  predictor.is_in_palette[context] = odds
  if is_listed {
    (place, taught, after) = @places[context].read(at)
    predictor.places[context] = taught
    return (try palette.colors[..palette.size].get(place), predictor, after)
  }

  (color, channels, after) = read_new_color(@channels, known[known.size - 1], at)
  (color, Predictor { ..predictor, channels }, after)
}

spec fn read_new_color(
  channels: [ByteModel; 4],
  left: Color,
  at: Reading,
) -> (Color, [ByteModel; 4], Reading) {
  opaque

  (step, greens, after_green) = channels[0].read(at)
  (red_step, reds, after_red) = channels[1].read(after_green)
  (blue_step, blues, after_blue) = channels[2].read(after_red)
  (alpha_step, alphas, after) = channels[3].read(after_blue)
  color = rgba(
    red(left) +% (red_step +% step),
    green(left) +% step,
    blue(left) +% (blue_step +% step),
    alpha(left) +% alpha_step,
  )
  (color, [greens, reds, blues, alphas], after)
}

// Any list of colors would do for a palette, so long as both sides make it from the known pixels.
// So these two use the code's own way of making it.
spec fn Palette.noting(self, known: [Color], y: Index, end: Column) -> Palette {
  opaque

  require known.size == row_start(y) + end

  var palette = self
  palette.note(changes_in(known, row_start(y), end), y, end)
  palette
}

// A bit for each of `count` pixels that differs from the one to its left.
spec fn changes_in(known: [Color], start: Int, count: Int) -> u16 {
  require 0 <= count <= tile_side, 1 <= start, start + count <= known.size
  claim every x in 0..tile_side {
    (result >> x) & 1 == Int(x < count and known[start + x] != known[start + x - 1])
  }

  if count == 0 { return 0 }
  x = count - 1
  changes_in(known, start, x) | u16(Int(known[start + x] != known[start + x - 1]) << x)
}

fn caught_up(palette: Palette, known: [Color]) -> Palette {
  proved require palette.can_catch_up(known)

  var sifted = palette
  sifted.catch_up(known)
  sifted
}

// ## Where the code has got to

// The rest of a tile, or of a row, when the patch has all that comes before.
spec fn Model.tile_from(
  self,
  margin: Margin,
  y: Int,
  repeated: Bool,
  at: Reading,
) -> (Tile, Predictor, Reading)? {
  require 0 <= y <= tile_side

  @predictor.read_rows(frame_of(margin), @patch[..row_start(y)], y, repeated, at)
}

spec fn Model.row_from(self, y: Index, x: Column, at: Reading) -> ([Color], Predictor, Reading)? {
  opaque

  @predictor.read_row(@patch[..row_start(y) + x], y, x, at)
}

spec fn Model.pixel_from(self, y: Index, x: Index, at: Reading) -> (Color, Predictor, Reading)? {
  known = @patch[..row_start(y) + x]
  @predictor.read_pixel(known, y, x, hash_after(known), at)
}

// Coding one pixel takes a row one pixel further.
proof fn pixels_join(before: Model, after: Model, y: Index, x: Index) {
  spec place = row_start(y) + x

  require after.patch[..place] == before.patch[..place]

  claim every at: Reading, next: Reading {
    if before.pixel_from(y, x, at) == (after.patch[place], after.predictor, next) {
      before.row_from(y, x, at) == after.row_from(y, x + 1, next)
    }
  }
}

// A pixel that's as the wide guess expects is one set bit.
proof fn reads_expected(
  before: Model,
  after: Model,
  y: Index,
  x: Index,
  hash: u32,
  odds: Odds,
  at: Reading,
  next: Reading,
) {
  spec place = row_start(y) + x
  spec guess = before.predictor.wide_guesses[slot_of(hash)]
  spec context = 8 * Int(guess.streak)
    + likeness(guess.color, before.patch[place - 1], before.patch[place - patch_width])

  require hash == hash_after(before.patch[..place]), guess.check == u16.wrap(hash)
  require after.patch[..place] == before.patch[..place], after.patch[place] == guess.color
  require after.predictor == before.predictor.confirmed(slot_of(hash), context, odds)
  require read_bit(before.predictor.is_wide_guess[context], at) == (true, odds, next)

  claim before.row_from(y, x, at) == after.row_from(y, x + 1, next)

  prove before.pixel_from(y, x, at) == (guess.color, after.predictor, next)
}

spec fn Predictor.confirmed(self, slot: Int, context: Int, odds: Odds) -> Predictor {
  require 0 <= slot < 1 << guess_bits, 0 <= context < 8 * (max_streak + 1)

  var predictor = self
  predictor.is_wide_guess[context] = odds
  predictor.wide_guesses[slot].streak = next_streaks[@wide_guesses[slot].streak]
  predictor
}

spec fn Lookahead.is_of(self, patch: Patch, y: Index) -> Bool {
  every x in 0..tile_side {
    at = row_start(y) + x
    @hashes[x] == hash_after(patch[..at])
      and @likenesses[x] & 7 == likeness(patch[at], patch[at - 1], patch[at - patch_width])
  }
}

// The tile's pixel that belongs at a place inside the patch.
spec fn pixel_at(i: Int) -> Int {
  (i / patch_width - 2) * tile_side + min(i % patch_width - 8, tile_side - 1)
}

spec fn is_same_outside_row(patch: Patch, other: Patch, y: Index) -> Bool {
  patch[..row_start(y)] == other[..row_start(y)]
    and every i in row_start(y) + tile_side..patch_size { patch[i] == other[i] }
}

spec fn has_row_above(patch: Patch, y: Index) -> Bool {
  (start, above) = (row_start(y), row_start(y - 1))
  patch[..start + tile_side] == patch[..start] + patch[..start][above..above + tile_side]
}

proof fn rows_join(patch: Patch, margin: Margin, y: Index) {
  spec end = row_start(y) + tile_side

  require has_frame(patch, margin), patch[end] == patch[end - 1]

  claim patch[..row_start(y + 1)] == up_to_next_row(patch[..end], frame_of(margin))
}

// No pixel has been noted from this one on, and each color is from a pixel that has.
spec fn Palette.ends_before(self, y: Int, x: Int) -> Bool {
  @is_tidy() and every quarter in 0..4 {
    every bit in 0..64 {
      if (@changes[quarter] >> bit) & 1 == 1 { 64 * quarter + bit < y * tile_side + x }
    }
  }
}

spec fn Palette.can_catch_up(self, known: [Color]) -> Bool {
  @is_tidy() and every quarter in 0..4 {
    every bit in 0..64 {
      if (@changes[quarter] >> bit) & 1 == 1 { place_of(64 * quarter + bit) < known.size }
    }
  }
}

spec fn Palette.is_tidy(self) -> Bool {
  @size <= count_of_marks(@sifted)
    and every quarter in 0..4 { @sifted[quarter] & ~@changes[quarter] == 0 }
}

spec fn count_of_marks(marks: [u64; 4]) -> Int {
  claim result <= tile_area

  marks[0].count_ones() + marks[1].count_ones() + marks[2].count_ones() + marks[3].count_ones()
}

proof fn marks_add_up(all: u64, part: u64) {
  require part & ~all == 0
  claim (all & ~part).count_ones() + part.count_ones() == all.count_ones()
}

proof fn first_mark_is_one(marks: u64, all: u64) {
  require marks != 0, marks & ~all == 0
  claim masks.clear_first_set_bit(marks).count_ones() == marks.count_ones() - 1
  claim masks.clear_first_set_bit(marks) & ~all == 0
  claim (all >> (masks.first_set_bit(marks) & 63)) & 1 == 1
}
