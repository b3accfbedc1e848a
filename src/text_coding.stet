// Stores text tiles exactly, each as a palette and a choice from it for every pixel.
//
// A color joins its tile's palette where it first appears. Since letters recur, most pixels are
// what followed the same neighbors last time, and those take a fraction of a bit. Only the others
// name a place in the palette, or spell out a new color.
part format/text_coding

import masks
import ./coder {
  ran_on_forever, ByteModel, Coder, Damaged, Decoder, Encoder, NumberModel, Odds, Reading,
  even_odds, read_bit,
}
import ./picture {
  Color, Tile, View, alpha, blank_tile, blue, green, red, rgba, tile_area, tile_side,
}

// The earlier pixels around a tile: two columns to its left, and two rows above it.
pub type Margin {
  left: [[Color; 2]; tile_side] = [[0; 2]; tile_side],
  above: [Color; 2 * tile_side] = [0; 2 * tile_side],
}

pub fn Margin.blank() -> Margin {
  claim result.has_left(blank_tile) and result.has_above(blank_tile)

  Margin {}
}

// Photographs count as blank, so that no exact pixel depends on a lossy one.
pub inline fn Margin.set_left(edit self, view: View) {
  claim @has_left(view.exact_pixels()) and @above == old @above

  match view {
    :flat(color) => @left = [[color; 2]; tile_side]
    :photo(_) => @left = [[0; 2]; tile_side]
    :exact(tile) => for y in 0..tile_side {
      for x in 0..2 { @left[y][x] = tile[(y + 1) * tile_side - 2 + x] }
    }
  }
}

pub inline fn Margin.set_above(edit self, view: View) {
  claim @has_above(view.exact_pixels()) and @left == old @left

  match view {
    :flat(color) => @above = [color; 2 * tile_side]
    :photo(_) => @above = [0; 2 * tile_side]
    :exact(tile) => for i in 0..2 * tile_side { @above[i] = tile[tile_area - 2 * tile_side + i] }
  }
}

// The color that last followed some neighbors. `check` is more of their hash, and `streak` counts
// how often in a row the color has been right.
data Guess { color: Color = 0, check: u16 = 0, streak: Streak = 0 }

type Streak = u8 where it <= max_streak

const max_streak = 3
const guess_bits = 16

type Guesses = List<Guess> where it.size == 1 << guess_bits

inline fn Guess.learn(edit self, check: u16, color: Color) {
  claim self == (old self).taught(check, color)

  is_right = (@check == check) & (@color == color)
  self = Guess { color, check, streak: if is_right { min(@streak + 1, max_streak) } else { 0 } }
}

// What has been learned from the tiles so far.
pub type Predictor {
  wide_guesses: Guesses = List.filled(1 << guess_bits, Guess {}),  // by six neighbors
  repeats_row: [Odds; 4] = [even_odds; 4],
  is_wide_guess: [Odds; 8 * (max_streak + 1)] = [even_odds; 8 * (max_streak + 1)],
  narrow_guesses: Guesses = List.filled(1 << guess_bits, Guess {}),  // by two
  is_narrow_guess: [[Odds; 2]; max_streak + 1] = [[even_odds; 2]; max_streak + 1],
  is_neighbor: [[Odds; 2]; 2] = [[even_odds; 2]; 2],
  is_in_palette: [Odds; 10] = [even_odds; 10],  // by the bit width of its size
  places: [NumberModel; 10] = [NumberModel.new(); 10],
  channels: [ByteModel; 4] = [ByteModel.new(); 4],
  palette: Palette = Palette {},
}

pub fn Predictor.new() -> Predictor { Predictor {} }

pub type Model {
  pub readonly predictor: Predictor = Predictor.new(),
  patch: Patch = [0; patch_size],
}
  claim every i in 0..patch_size { is_margin(i) or is_inside(i) or @patch[i] == 0 }

pub fn Model.new() -> Model {
  claim result.predictor == Predictor.new()

  Model {}
}

// A tile with its margin. Rows are a power of two apart, and have room for a column to the right.
type Patch = [Color; patch_size]

const patch_width = 2 * tile_side
const patch_size = (3 + tile_side) * patch_width

type Index = Int where 0 <= it < tile_side
type Column = Int where 0 <= it <= tile_side

inline fn row_start(y: Int) -> Int { (2 + y) * patch_width + 8 }

inline fn fill_margin(edit patch: Patch, margin: Margin) {
  claim every i in 0..patch_size {
    patch[i] == if is_margin(i) { margin_at(margin, i) } else { (old patch)[i] }
  }

  for x in 0..tile_side { patch[row_start(-2) + x] = margin.above[x] }
  for x in 0..tile_side { patch[row_start(-1) + x] = margin.above[tile_side + x] }
  patch[row_start(-1) - 1] = margin.above[tile_side]
  patch[row_start(-1) + tile_side] = margin.above[2 * tile_side - 1]
  for y in 0..tile_side {
    for x in 0..2 { patch[row_start(y) - 2 + x] = margin.left[y][x] }
  }
}

pub simd fn Model.encode_tile(edit self, edit encoder: Encoder, margin: Margin, tile: Tile) {
  claim every stream: List<u8> {
    if encoder.follows(stream) {
      (old encoder).follows(stream)
        and (old @predictor).read_tile(margin, (old encoder).reading(stream))
          == (tile, @predictor, encoder.reading(stream))
    }
  }

  fill_inside(edit @patch, tile)
  fill_margin(edit @patch, margin)
  @predictor.palette.clear()
  var repeats = false
  spec filled = @patch
  for y in 0..tile_side {
    invariant @patch == filled and @predictor.palette.ends_before(y, 0)
    invariant every stream: List<u8> {
      if encoder.follows(stream) {
        (old encoder).follows(stream)
          and (old @predictor).read_tile(margin, (old encoder).reading(stream))
            == @tile_from(margin, y, repeats, encoder.reading(stream))
      }
    }

    repeats = @code_repeats(edit encoder, y, repeats, repeats_row_above(@patch, y))
    if not repeats { @encode_row(edit encoder, y) }
    proof rows_join(@patch, margin, y)
  }
}

pub simd fn Model.decode_tile(edit self, edit decoder: Decoder, margin: Margin, edit tile: Tile)
    fails Damaged {
  claim never panics except [ran_on_forever]
  claim terminates
  claim (old @predictor).read_tile(margin, (old decoder).place())
    == if succeeds { (tile, @predictor, decoder.place()) } else { none }

  fill_margin(edit @patch, margin)
  @predictor.palette.clear()
  var repeats = false
  for y in 0..tile_side {
    invariant (old @predictor).read_tile(margin, (old decoder).place())
      == @tile_from(margin, y, repeats, decoder.place())

    repeats = @decode_next_row(edit decoder, proof_only(margin), y, repeats)
  }

  copy_inside(@patch, edit tile)
}

// Returns whether the row repeats the one above.
inline fn Model.decode_next_row(
  edit self,
  edit decoder: Decoder,
  margin: ProofOnly<Margin>,
  y: Index,
  repeated: Bool,
) -> Bool {
  proved require @predictor.palette.ends_before(y, 0)
  claim @predictor.palette.ends_before(y + 1, 0)
  proved require has_frame(@patch, margin)
  claim if succeeds { has_frame(@patch, margin) }
  claim (old self).tile_from(margin, y, repeated, (old decoder).place())
    == if succeeds { @tile_from(margin, y + 1, result, decoder.place()) } else { none }

  repeats = @code_repeats(edit decoder, y, repeated, false)
  if repeats { copy_row_above(edit @patch, y) } else { @decode_row(edit decoder, y) }
  repeat_last_pixel(edit @patch, margin, y)
  repeats
}

inline fn repeat_last_pixel(edit patch: Patch, margin: ProofOnly<Margin>, y: Index) {
  proved require has_frame(patch, margin)
  claim has_frame(patch, margin)
  claim patch[..row_start(y + 1)]
    == up_to_next_row((old patch)[..row_start(y) + tile_side], frame_of(margin))

  patch[row_start(y) + tile_side] = patch[row_start(y) + tile_side - 1]
}

inline fn fill_inside(edit patch: Patch, tile: Tile) {
  claim every i in 0..patch_size {
    patch[i] == if is_inside(i) { tile[pixel_at(i)] } else { (old patch)[i] }
  }

  for y in 0..tile_side {
    for x in 0..tile_side { patch[row_start(y) + x] = tile[y * tile_side + x] }
    patch[row_start(y) + tile_side] = tile[(y + 1) * tile_side - 1]
  }
}

inline fn copy_inside(patch: Patch, edit tile: Tile) {
  claim tile == pixels_in(patch[..row_start(tile_side)])

  for y in 0..tile_side {
    for x in 0..tile_side { tile[y * tile_side + x] = patch[row_start(y) + x] }
  }
}

inline fn repeats_row_above(patch: Patch, y: Index) -> Bool {
  claim if result { has_row_above(patch, y) }

  start = row_start(y)
  var differs = u32(0)
  for x in 0..tile_side { differs |= patch[start + x] ^ patch[start - patch_width + x] }

  differs == 0
}

inline fn copy_row_above(edit patch: Patch, y: Index) {
  claim has_row_above(patch, y) and is_same_outside_row(patch, old patch, y)

  var row = [Color(0); tile_side]
  for x in 0..tile_side { row[x] = patch[row_start(y - 1) + x] }
  for x in 0..tile_side { patch[row_start(y) + x] = row[x] }
}

// Codes whether a row is the same as the one above.
inline fn Model.code_repeats(
  edit self,
  edit coder: any Coder,
  y: Index,
  repeated: Bool,
  repeats: Bool,
) -> Bool {
  context = 2 * Int(repeated) + Int(@patch[row_start(y) - 1] == @patch[row_start(y - 1) - 1])
  coder.code_bit(edit @predictor.repeats_row[context], repeats)
}

// All of the row's hashes are known beforehand, so they're worked out side by side.
inline fn Model.encode_row(edit self, edit encoder: Encoder, y: Index) {
  proved require @predictor.palette.ends_before(y, 0)
  claim @predictor.palette.ends_before(y + 1, 0)
  claim @patch == old @patch
  claim every stream: List<u8> {
    if encoder.follows(stream) {
      (old encoder).follows(stream)
        and (old self).row_from(y, 0, (old encoder).reading(stream))
          == (@patch[..row_start(y) + tile_side], @predictor, encoder.reading(stream))
    }
  }

  ahead = Lookahead.of(@patch, y)
  var x: Column = 0
  while x < tile_side {
    invariant @patch == old @patch and @predictor.palette.ends_before(y, x)
    invariant every stream: List<u8> {
      if encoder.follows(stream) {
        (old encoder).follows(stream)
          and (old self).row_from(y, 0, (old encoder).reading(stream))
            == @row_from(y, x, encoder.reading(stream))
      }
    }

    x = @encode_run(edit encoder, y, x, ahead)
    if x == tile_side { break }
    @code_pixel(edit encoder, y, x, ahead.hashes[x]) catch _ {
      panic("an encoder only names places that the palette has")
    }

    x += 1
  }

  @end_row(y)
}

data Lookahead { hashes: [u32; tile_side], likenesses: [u8; tile_side] }

inline fn Lookahead.of(patch: Patch, y: Index) -> Lookahead {
  claim result.is_of(patch, y)

  start = row_start(y)
  var hashes = [u32(0); tile_side], likenesses = [u8(0); tile_side]
  from_above = sums_from_above(patch, y)
  for x in 0..tile_side {
    (two_left, left) = (patch[start + x - 2], patch[start + x - 1])
    hashes[x] = u32(sum_of(from_above[x], left, two_left) >> 32)
  }

  for x in 0..tile_side {
    likenesses[x] = likeness(patch[start + x], patch[start + x - 1], patch[start + x - patch_width])
  }

  Lookahead { hashes, likenesses }
}

// Codes pixels from `first` on for as long as they're as expected, and returns where it stopped.
inline fn Model.encode_run(
  edit self,
  edit encoder: Encoder,
  y: Index,
  first: Index,
  ahead: Lookahead,
) -> Column {
  claim result >= first and @predictor.palette == (old @predictor).palette
  proved require ahead.is_of(@patch, y)
  claim @patch == old @patch
  claim every stream: List<u8> {
    if encoder.follows(stream) {
      (old encoder).follows(stream)
        and (old self).row_from(y, first, (old encoder).reading(stream))
          == @row_from(y, result, encoder.reading(stream))
    }
  }

  var run = encoder.start_run(), x: Column = first
  while x < tile_side {
    // Whatever the row reads as, it reads the same from where the run has got to.
    invariant every stream: List<u8> {
      if encoder.follows(stream) and run.keeps(encoder.reading(stream)) {
        (old encoder).follows(stream)
          and (old self).row_from(y, first, (old encoder).reading(stream))
            == @row_from(y, x, run.reading(encoder.reading(stream)))
      }
    }

    spec (before, was) = (self, run)
    hash = ahead.hashes[x]
    edit guess = @predictor.wide_guesses[slot_of(hash)]
    if guess.check != u16.wrap(hash) or guess.color != @patch[row_start(y) + x] { break }
    streak = guess.streak
    context = 8 * Int(streak) + (ahead.likenesses[x] & 7)
    if not run.take_set_bit(edit @predictor.is_wide_guess[context]) { break }
    guess.streak = next_streaks[streak]
    prove every stream: List<u8> {
      if encoder.follows(stream) and run.keeps(encoder.reading(stream)) {
        before.row_from(y, x, was.reading(encoder.reading(stream)))
          == @row_from(y, x + 1, run.reading(encoder.reading(stream)))
      }
    } by {
      at = encoder.reading(stream)
      reads_expected(
        before,
        self,
        y,
        x,
        hash,
        @predictor.is_wide_guess[context],
        was.reading(at),
        run.reading(at),
      )
    }

    x += 1
  }

  encoder.end_run(run)
  x
}

inline fn Model.decode_row(edit self, edit decoder: Decoder, y: Index) {
  proved require @predictor.palette.ends_before(y, 0)
  claim never panics except [ran_on_forever]
  claim terminates
  claim @predictor.palette.ends_before(y + 1, 0)
  claim is_same_outside_row(@patch, old @patch, y)
  claim every stream: List<u8> {
    if decoder.follows(stream) {
      (old decoder).follows(stream)
        and (old self).row_from(y, 0, (old decoder).reading(stream))
          == if succeeds {
            (@patch[..row_start(y) + tile_side], @predictor, decoder.reading(stream))
          } else {
            none
          }
    }
  }

  from_above = sums_from_above(@patch, y)
  var x: Column = 0
  while x < tile_side {
    invariant is_same_outside_row(@patch, old @patch, y) and @predictor.palette.ends_before(y, x)
    invariant every stream: List<u8> {
      if decoder.follows(stream) {
        (old decoder).follows(stream)
          and (old self).row_from(y, 0, (old decoder).reading(stream))
            == @row_from(y, x, decoder.reading(stream))
      }
    }

    (end, hash) = @decode_run(edit decoder, y, x, from_above)
    x = end
    if x == tile_side { break }
    @code_pixel(edit decoder, y, x, hash)
    x += 1
  }

  @end_row(y)
}

// The same as `encode_run`. It also returns the hash of the pixel that it stopped at.
inline fn Model.decode_run(
  edit self,
  edit decoder: Decoder,
  y: Index,
  first: Index,
  from_above: [u64; tile_side],
) -> (Column, u32) {
  claim result.0 >= first and @predictor.palette == (old @predictor).palette
  proved require every x in 0..tile_side {
    from_above[x] == sum_from_above(@patch, row_start(y) + x)
  }

  claim is_same_outside_row(@patch, old @patch, y)
  claim result.0 == tile_side or result.1 == hash_after(@patch[..row_start(y) + result.0])
  claim every stream: List<u8> {
    if decoder.follows(stream) {
      (old decoder).follows(stream)
        and (old self).row_from(y, first, (old decoder).reading(stream))
          == @row_from(y, result.0, decoder.reading(stream))
    }
  }

  start = row_start(y)
  var run = decoder.start_run(), x: Column = first, left = @patch[start + x - 1], hash = u32(0)
  while x < tile_side {
    invariant decoder.allows(run) and left == @patch[start + x - 1]

    // Whatever the row reads as, it reads the same from where the run has got to.
    invariant every stream: List<u8> {
      if decoder.follows(stream) and run.keeps(decoder.reading(stream)) {
        (old decoder).follows(stream)
          and (old self).row_from(y, first, (old decoder).reading(stream))
            == @row_from(y, x, run.reading(decoder.reading(stream)))
      }
    }

    spec (before, was) = (self, run)
    sum = sum_of(from_above[x], left, @patch[start + x - 2])
    hash = u32(sum >> 32)
    edit guess = @predictor.wide_guesses[Int(sum >> (64 - guess_bits))]
    if guess.check != u16.wrap(hash) { break }
    (color, streak) = (guess.color, guess.streak)
    context = 8 * Int(streak) + likeness(color, left, @patch[start + x - patch_width])
    if not run.take_set_bit(edit @predictor.is_wide_guess[context]) { break }
    guess.streak = next_streaks[streak]
    @patch[start + x] = color
    left = color
    prove every stream: List<u8> {
      if decoder.follows(stream) and run.keeps(decoder.reading(stream)) {
        before.row_from(y, x, was.reading(decoder.reading(stream)))
          == @row_from(y, x + 1, run.reading(decoder.reading(stream)))
      }
    } by {
      at = decoder.reading(stream)
      reads_expected(
        before,
        self,
        y,
        x,
        hash,
        @predictor.is_wide_guess[context],
        was.reading(at),
        run.reading(at),
      )
    }

    x += 1
  }

  decoder.end_run(run)
  (x, hash)
}

inline fn Model.end_row(edit self, y: Index) {
  proved require @predictor.palette.ends_before(y, tile_side)
  claim @predictor.palette.ends_before(y + 1, 0)
  claim @patch == old @patch
  claim every at: Reading {
    (old self).row_from(y, tile_side, at) == (@patch[..row_start(y) + tile_side], @predictor, at)
  }

  @predictor.palette.note_changes(@patch, y, tile_side)
}

const next_streaks: [Streak; max_streak + 1] = [1, 2, 3, 3]

inline fn likeness(guess: Color, left: Color, above: Color) -> u8 {
  4 * u8(left == above) + 2 * u8(guess == left) + u8(guess == above)
}

// A pixel's hash is the top half of a sum over three pairs of its neighbors, each times a factor.
const near_factor: u64 = 0x9e37_79b9_7f4a_7c15    // left and above
const corner_factor: u64 = 0xc2b2_ae3d_27d4_eb4f  // above to the left and to the right
const far_factor: u64 = 0x1656_67b1_9e37_79f9     // two to the left and two above

// The part of each pixel's sum that's known before its row begins.
inline fn sums_from_above(patch: Patch, y: Index) -> [u64; tile_side] {
  claim every x in 0..tile_side { result[x] == sum_from_above(patch, row_start(y) + x) }

  above = row_start(y - 1)
  var high = [u32(0); tile_side], sums = [u64(0); tile_side]
  for x in 0..tile_side {
    high[x] = patch[above + x] *% u32.wrap(near_factor)
      +% patch[above + x + 1] *% u32.wrap(corner_factor)
      +% patch[above + x - 1] *% u32(corner_factor >> 32)
      +% patch[above + x - patch_width] *% u32.wrap(far_factor)
  }

  for x in 0..tile_side {
    sums[x] = (u64(high[x]) << 32) +% u64(patch[above + x - 1]) * (corner_factor & 0xffff_ffff)
  }

  sums
}

inline fn sum_of(from_above: u64, left: Color, two_left: Color) -> u64 {
  from_above +% u64(two_left) *% far_factor +% u64(left) *% near_factor
}

inline fn narrow_hash(left: Color, above: Color) -> u32 {
  u32(((u64(left) | (u64(above) << 32)) *% near_factor) >> 32)
}

inline fn slot_of(hash: u32) -> Int { Int(hash >> (32 - guess_bits)) }

// Codes any pixel, where the rows' own loops only code those that are as expected.
simd fn Model.code_pixel<C: Coder>(edit self, edit coder: C, y: Index, x: Index, hash: u32)
    fails Damaged {
  proved require @predictor.palette.ends_before(y, x)
  claim never panics except [ran_on_forever]
  claim terminates
  claim @predictor.palette.ends_before(y, x)
  proved require hash == hash_after(@patch[..row_start(y) + x])
  claim if coder.is_writing() { succeeds and @patch == old @patch }
  claim is_same_outside_row(@patch, old @patch, y)
  claim every stream: List<u8> {
    if coder.follows(stream) {
      (old coder).follows(stream)
        and (old self).row_from(y, x, (old coder).reading(stream))
          == if succeeds { @row_from(y, x + 1, coder.reading(stream)) } else { none }
    }
  }

  at = row_start(y) + x
  (pixel, left, above) = (@patch[at], @patch[at - 1], @patch[at - patch_width])
  guess = @predictor.wide_guesses[slot_of(hash)]
  has_guess = guess.check == u16.wrap(hash)
  context = 8 * Int(guess.streak) + likeness(guess.color, left, above)
  var color = guess.color
  if not (has_guess and coder.code_bit(edit @predictor.is_wide_guess[context], pixel == color)) {
    color = @code_surprise(edit coder, y, x, if has_guess { color } else { none })
  }

  @predictor.wide_guesses[slot_of(hash)].learn(u16.wrap(hash), color)
  if not coder.is_writing() { @patch[at] = color }
  prove every stream: List<u8> {
    if coder.follows(stream) {
      (old coder).follows(stream)
        and (old self).pixel_from(y, x, (old coder).reading(stream))
          == (@patch[at], @predictor, coder.reading(stream))
    }
  }

  proof pixels_join(old self, self, y, x)
}

// Tries the next best guesses, apart from any that's known to be wrong.
inline fn Model.code_surprise(
  edit self,
  edit coder: any Coder,
  y: Index,
  x: Index,
  wrong: Color?,
) -> Color {
  proved require @predictor.palette.ends_before(y, x)
  claim @predictor.palette.ends_before(y, x)
  claim if coder.is_writing() { succeeds and result == @patch[row_start(y) + x] }
  claim @patch == old @patch
  claim every stream: List<u8> {
    if coder.follows(stream) {
      (old coder).follows(stream)
        and (old @predictor).read_surprise(
          (old @patch)[..row_start(y) + x],
          y,
          x,
          wrong,
          (old coder).reading(stream),
        ) == if succeeds { (result, @predictor, coder.reading(stream)) } else { none }
    }
  }

  at = row_start(y) + x
  (pixel, left, above) = (@patch[at], @patch[at - 1], @patch[at - patch_width])
  hash = narrow_hash(left, above)
  guess = @predictor.narrow_guesses[slot_of(hash)]
  has_guess = guess.check == u16.wrap(hash) and wrong != guess.color
  color = if has_guess
      and coder.code_bit(
        edit @predictor.is_narrow_guess[guess.streak][Int(wrong is none)],
        pixel == guess.color,
      ) {
    guess.color
  } else {
    @code_unguessed(edit coder, y, x, wrong, if has_guess { guess.color } else { none })
  }

  @predictor.narrow_guesses[slot_of(hash)].learn(u16.wrap(hash), color)
  color
}

inline fn Model.code_unguessed(
  edit self,
  edit coder: any Coder,
  y: Index,
  x: Index,
  wrong: Color?,
  also_wrong: Color?,
) -> Color {
  proved require @predictor.palette.ends_before(y, x)
  claim @predictor.palette.ends_before(y, x)
  claim if coder.is_writing() { succeeds and result == @patch[row_start(y) + x] }
  claim @patch == old @patch
  claim every stream: List<u8> {
    if coder.follows(stream) {
      (old coder).follows(stream)
        and (old @predictor).read_unguessed(
          (old @patch)[..row_start(y) + x],
          y,
          x,
          wrong,
          also_wrong,
          (old coder).reading(stream),
        ) == if succeeds { (result, @predictor, coder.reading(stream)) } else { none }
    }
  }

  at = row_start(y) + x
  (pixel, left, above) = (@patch[at], @patch[at - 1], @patch[at - patch_width])
  if wrong != left
      and also_wrong != left
      and coder.code_bit(edit @predictor.is_neighbor[0][Int(left == above)], pixel == left) {
    left
  } else if above != left
      and wrong != above
      and also_wrong != above
      and coder.code_bit(edit @predictor.is_neighbor[1][0], pixel == above) {
    above
  } else {
    @code_by_palette(edit coder, y, x)
  }
}

simd fn Model.code_by_palette<C: Coder>(edit self, edit coder: C, y: Index, x: Index) -> Color
    fails Damaged {
  proved require @predictor.palette.ends_before(y, x)
  claim never panics except [ran_on_forever]
  claim terminates
  claim @predictor.palette.ends_before(y, x)
  claim if coder.is_writing() { succeeds and result == @patch[row_start(y) + x] }
  claim @patch == old @patch
  claim every stream: List<u8> {
    if coder.follows(stream) {
      (old coder).follows(stream)
        and (old @predictor).read_by_palette(
          (old @patch)[..row_start(y) + x],
          y,
          x,
          (old coder).reading(stream),
        ) == if succeeds { (result, @predictor, coder.reading(stream)) } else { none }
    }
  }

  (pixel, left) = (@patch[row_start(y) + x], @patch[row_start(y) + x - 1])
  @predictor.palette.note_changes(@patch, y, x)
  @predictor.palette.catch_up(@patch[..row_start(y) + x])
  colors = @predictor.palette.colors[..@predictor.palette.size]
  place = if coder.is_writing() { colors.find(pixel) } else { none }
  context = u64(colors.size).bit_width()
  if coder.code_bit(edit @predictor.is_in_palette[context], place is not none) {
    return colors.get(@predictor.places[context].code(edit coder, place else 0))
      else fail Damaged {}
  }

  code_new_color(edit @predictor.channels, edit coder, left, pixel)
}

// A new color is a step from the one to its left. Red and blue tend to move as green does.
inline fn code_new_color(
  edit channels: [ByteModel; 4],
  edit coder: any Coder,
  left: Color,
  pixel: Color,
) -> Color {
  claim if coder.is_writing() { result == pixel }
  claim every stream: List<u8> {
    if coder.follows(stream) {
      (old coder).follows(stream)
        and read_new_color(old channels, left, (old coder).reading(stream))
          == (result, channels, coder.reading(stream))
    }
  }

  step = channels[0].code(edit coder, green(pixel) -% green(left))
  red_step = channels[1].code_often_zero(edit coder, red(pixel) -% red(left) -% step) +% step
  blue_step = channels[2].code_often_zero(edit coder, blue(pixel) -% blue(left) -% step) +% step
  alpha_step = channels[3].code_often_zero(edit coder, alpha(pixel) -% alpha(left))
  rgba(
    red(left) +% red_step,
    green(left) +% step,
    blue(left) +% blue_step,
    alpha(left) +% alpha_step,
  )
}

// A tile's colors, in the order of their first use. They're only sifted out of its pixels when
// they're needed, and only out of those that differ from the pixel to their left.
type Palette {
  colors: [Color; tile_area + 1] = [0; tile_area + 1],
  size: Count = 0,
  changes: [u64; 4] = [0; 4],  // a bit for each such pixel
  sifted: [u64; 4] = [0; 4],
  has_pixels: Bool = false,

  // A hash table of the colors. It's never cleared, so an entry's top half has its tile's number.
  seen: [u64; 1 << seen_bits] = [0; 1 << seen_bits],
  stamp: u64 = 0,
}

type Count = Int where 0 <= it <= tile_area

const seen_bits = 10

inline fn Palette.clear(edit self) {
  (@size, @changes, @sifted, @has_pixels) = (0, [0; 4], [0; 4], false)
  @stamp +%= 1 << 32
}

// Notes that a row has been coded up to `end`. The tile's first coded pixel always counts.
inline fn Palette.note_changes(edit self, patch: Patch, y: Index, end: Column) {
  proved require @ends_before(y, end)
  claim @ends_before(y, end)
  claim self == (old self).noting(patch[..row_start(y) + end], y, end)

  start = row_start(y)
  differing = masks.bitmask_x16(x => patch[start + x] != patch[start + x - 1])
  noted = differing & u16((1 << end) - 1)
  spec wanted = changes_in(patch[..start + end], start, end)
  prove noted == wanted
  @note(noted, y, end)
}

inline fn Palette.note(edit self, differing: u16, y: Index, end: Column) {
  @changes[y / 4] |= (u64(differing) | u64(end > 0 and not @has_pixels)) << (y % 4 * tile_side)
  @has_pixels |= end > 0
}

inline fn Palette.catch_up(edit self, known: [Color]) {
  proved require @can_catch_up(known)
  claim never panics
  claim terminates
  claim @changes == old @changes and @is_tidy()

  var size: Count = @size
  spec var counted = @sifted
  for quarter in 0..4 {
    invariant size <= count_of_marks(counted)
    invariant every other in 0..4 {
      counted[other] == if other < quarter { @changes[other] } else { @sifted[other] }
    }

    var pending = @changes[quarter] & ~@sifted[quarter]
    proof marks_add_up(@changes[quarter], @sifted[quarter])
    spec counted[quarter] = @changes[quarter]
    while pending != 0 {
      invariant size + pending.count_ones() <= count_of_marks(counted)
      invariant pending & ~@changes[quarter] == 0
      decreases pending

      proof first_mark_is_one(pending, @changes[quarter])
      prove size < tile_area
      bit = masks.first_set_bit(pending) & 63
      pending = masks.clear_first_set_bit(pending)
      prove bit + (bit & 48) == bit / tile_side * patch_width + bit % tile_side
      prove place_of(64 * quarter + bit) < known.size
      color = known[row_start(4 * quarter) + bit + (bit & 48)]
      entry = @stamp | color
      var difference =
        entry ^ replace(edit @seen[Int((color *% 0x9e37_79b1) >> (32 - seen_bits))], entry)
      if difference -% 1 < 0xffff_ffff {
        // Another of this tile's colors was in the slot.
        difference = u64(not @colors[..size].has(color))
      }

      @colors[size] = color
      size += Int(difference != 0)
    }
  }

  (@size, @sifted) = (size, @changes)
}
