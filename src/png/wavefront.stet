// Undoes the filters of 16 rows of RGB or RGBA at once, and cuts the pixels into tiles.
//
// A pixel is predicted from those to its left and above. So each row gets a lane of a vector, and
// runs one pixel behind the row above it.
part unfiltering

import masks
import ../picture { Color, LineBytes, Tile, TileSpan, channel_of, colors_of, tile_side }
import ./standard

// The pixels are worked out a segment at a time, in rows that have a tile's room for the lag.
const segment = 16 * tile_side
const scratch_width = tile_side + segment

// It reads this many bytes after the rows, which can be anything.
const slack = 4 * 3 * tile_side + 16

const up_filter = 2

type Front {
  pixels: LineBytes = [0; 64],
  corners: LineBytes = [0; 64],

  // Paeth's predictor serves for every filter but Average, if what a row doesn't use is zero.
  uses_left: LineBytes = [0; 64],
  uses_above: LineBytes = [0; 64],
  uses_corner: LineBytes = [0; 64],
  uses_average: LineBytes = [0; 64],
  has_average: Bool = false,
}

pub type Wavefront {
  width: Size,
  above: List<Color>,  // the last row that was done
  scratch: List<Color> = List.filled(tile_side * scratch_width, 0),
}

pub fn Wavefront.new(width: Size) -> Wavefront {
  Wavefront { width, above: List.filled(width.round_up(tile_side) + 2 * tile_side, 0) }
}

// Fills in the tiles for `height` rows at `start`, each of which is a filter byte and then pixels
// of `step` bytes. Returns false if a row names a filter that doesn't exist. Only the picture's
// last rows may be too few for a whole band.
pub fn Wavefront.fill_bands(
  edit self,
  step: Size,
  edit bytes: List<u8>,
  start: Size,
  height: Size,
  edit tiles: [Tile],
) -> Bool {
  require step is 3 | 4

  // A row of zeros with the Up filter repeats the row above.
  row_size = 1 + step * @width
  bytes.truncate(start + height * row_size)
  for _ in height..height.round_up(tile_side) {
    bytes.push(up_filter)
    bytes.grow_by(row_size - 1, 0)
  }

  bytes.grow_by(slack, 0)
  for band in 0..height.ceil_div(tile_side) {
    at = start + band * tile_side * row_size
    edit part = tiles.chunk(band, @width.ceil_div(tile_side))
    is_valid = if step == 3 {
      @fill_band<3>(bytes, at, edit part)
    } else {
      @fill_band<4>(bytes, at, edit part)
    }

    if not is_valid { return false }
  }

  true
}

simd fn Wavefront.fill_band<step>(edit self, bytes: [u8], start: Size, edit tiles: [Tile]) -> Bool {
  spec band = Band {
    bytes,
    start,
    row_size: 1 + step * old @width,
    step,
    above: (old @above)[tile_side..],
  }

  require @width > 0, tiles.size == @width.ceil_div(tile_side)
  require @above.size == (tiles.size + 2) * tile_side, @scratch.size == tile_side * scratch_width

  // The tiles have the pixels that the standard gives, and the last row is kept for the next band.
  claim result == every y in 0..tile_side { band.filter(y) <= 4 }
  claim if result {
    every column, tile in tiles { band.has_tile(column, @width, tile) }
  }

  claim if result {
    every x in 0..@width {
      @above.get(tile_side + x) is some(color) and band.has_pixel(tile_side - 1, x, color)
    }
  }

  row_size = 1 + step * @width
  var front = Front {}

  // A row's first turns come before its first pixel, and have to find zeros there.
  var heads = [u8(0); (tile_side + 1) * head_size]
  for y in 0..tile_side {
    invariant every k in 0..4 * y { front.has_filter(k, band.filter(k / 4)) }
    invariant every line in 0..tile_side {
      every k in 0..2 * step * tile_side {
        heads[line * head_size + k]
          == if line < y { band.filtered(line, k / step - tile_side, k % step) } else { 0 }
      }
    }

    row = bytes[start + y * row_size..]
    if row[0] > 4 { return false }
    front.set_filter(y, row[0])
    heads[y * head_size + step * tile_side..][..step * tile_side].copy_from(
      row[1..1 + step * tile_side]
    )
  }

  proof top_row(band)
  front.run<step>(
    heads,
    head_size,
    @above[tile_side..2 * tile_side],
    edit @scratch,
    proof_only(band),
    proof_only(0),
  )
  padded_width = tiles.size * tile_side
  var left: Size = 0, done: Size = tile_side
  while left < padded_width {
    invariant left % tile_side == 0 and left <= padded_width and tile_side <= done <= segment

    // The first row is a tile's width ahead of `left`, and the scratch rows have the last segment.
    invariant front.is_at(band, left + tile_side)
      and band.has_scratch(@scratch, left - done, done + tile_side)
    invariant @above.size == old @above.size and @above[tile_side + left..] == band.above[left..]
    invariant every x in 0..left { band.has_pixel(tile_side - 1, x, @above[tile_side + x]) }
    invariant every column in 0..left / tile_side {
      band.has_tile(column, padded_width, tiles[column])
    }

    carry_over(edit @scratch, done, proof_only(band), proof_only(left))
    done = min(segment, padded_width - left)
    ahead = left + 2 * tile_side
    rest = bytes[start + 1 + step * left..]
    front.run<step>(
      rest,
      row_size,
      @above[ahead..ahead + done],
      edit @scratch,
      proof_only(band),
      proof_only(left + tile_side),
    )
    for column in 0..done / tile_side {
      invariant every cut in 0..left / tile_side + column {
        band.has_tile(cut, padded_width, tiles[cut])
      }

      cut_tile<step>(@scratch, column, edit tiles[left / tile_side + column])
    }

    @above[tile_side + left..][..done].copy_from(
      @scratch[(tile_side - 1) * scratch_width..][..done]
    )
    left += done
  }

  last_width = @width - (padded_width - tile_side)
  spec uncut = tiles
  if last_width < tile_side { repeat_last_column(edit tiles[tiles.size - 1], last_width) }
  prove every column, tile in tiles { band.has_tile(column, @width, tile) } by {
    padding_repeats(band, column, padded_width, @width, uncut[column], tile)
  }

  true
}

inline fn repeat_last_column(edit tile: Tile, width: TileSpan) {
  claim every y in 0..tile_side {
    every x in 0..tile_side {
      tile[y * tile_side + x] == (old tile)[y * tile_side + min(x, width - 1)]
    }
  }

  for y in 0..tile_side {
    last = tile[y * tile_side + width - 1]
    tile.chunk(y, tile_side)[width..].fill(last)
  }
}

// The pixels that ran ahead of the last segment begin the one at `left`.
inline fn carry_over(
  edit scratch: [Color],
  done: Size,
  _band: ProofOnly<Band>,
  _left: ProofOnly<Int>,
) {
  proved require _band.has_scratch(scratch, _left - done, done + tile_side)
  claim _band.has_scratch(scratch, _left, tile_side)

  for y in 0..tile_side {
    invariant every line in 0..y {
      every x in 0..tile_side {
        scratch[line * scratch_width + x] == (old scratch)[line * scratch_width + done + x]
      }
    }

    move_to_front(edit scratch.chunk(y, scratch_width), done)
  }
}

inline fn move_to_front(edit row: [Color], from: Size) {
  require from + tile_side <= row.size

  var line = [Color(0); tile_side]
  for x in 0..tile_side { line[x] = row[from + x] }
  for x in 0..tile_side { row[x] = line[x] }
}

const head_size = 4 * 2 * tile_side

inline fn cut_tile<step>(scratch: [Color], column: Size, edit tile: Tile) {
  require column < segment / tile_side, scratch.size == tile_side * scratch_width
  claim every y in 0..tile_side {
    every x in 0..tile_side {
      is_cut(tile[y * tile_side + x], scratch[y * scratch_width + column * tile_side + x], step)
    }
  }

  for y in 0..tile_side {
    for x in 0..tile_side {
      tile[y * tile_side + x] = scratch[y * scratch_width + column * tile_side + x]
        | if step == 3 { 0xff00_0000 } else { 0 }
    }
  }
}

inline fn Front.set_filter(edit self, y: Size, filter: u8) {
  require y < tile_side, filter <= 4
  claim every k in 4 * y..4 * y + 4 { @has_filter(k, filter) }
  claim every k in 0..4 * y {
    every earlier: u8 {
      if (old self).has_filter(k, earlier) { @has_filter(k, earlier) }
    }
  }

  @uses_left.chunk(y, 4).fill(if filter is 1 | 3 | 4 { 0xff } else { 0 })
  @uses_above.chunk(y, 4).fill(if filter >= 2 { 0xff } else { 0 })
  @uses_corner.chunk(y, 4).fill(if filter == 4 { 0xff } else { 0 })
  @uses_average.chunk(y, 4).fill(if filter == 3 { 0xff } else { 0 })
  @has_average |= filter == 3
}

// `bytes` begins a tile's width to the left of the first row's next pixel, and so does `scratch`.
// That pixel is the band's at `x`.
inline fn Front.run<step>(
  edit self,
  bytes: [u8],
  stride: Size,
  above: [Color],
  edit scratch: [Color],
  band: ProofOnly<Band>,
  x: ProofOnly<Int>,
) {
  proved require band.step == step
    and above.size % 4 == 0
    and 0 <= x < 1 << 60
    and band.has_inputs(bytes, stride, above, x)
  proved require @is_at(band, x) and band.has_scratch(scratch, x - tile_side, tile_side)
  claim @is_at(band, x + above.size)
    and band.has_scratch(scratch, x - tile_side, tile_side + above.size)

  if @has_average {
    @advance<step, 1>(bytes, stride, above, edit scratch, band, x)
  } else {
    @advance<step, 0>(bytes, stride, above, edit scratch, band, x)
  }
}

type Stride = Int where 0 <= it < 1 << 34

// Each pass takes four pixels of each row, and transposes them to give four turns.
simd fn Front.advance<step, averages>(
  edit self,
  bytes: [u8],
  stride: Stride,
  above: [Color],
  edit scratch: [Color],
  band: ProofOnly<Band>,
  x: ProofOnly<Int>,
) {
  require above.size <= segment, scratch.size == tile_side * scratch_width
  require 15 * stride + step * above.size + 16 * step + 16 <= bytes.size
  proved require band.step == step
    and above.size % 4 == 0
    and 0 <= x < 1 << 60
    and band.has_inputs(bytes, stride, above, x)
  proved require @is_at(band, x) and band.has_scratch(scratch, x - tile_side, tile_side)
  proved require averages == Int(@has_average)
  claim @is_at(band, x + above.size)
    and band.has_scratch(scratch, x - tile_side, tile_side + above.size)

  var pixels = @pixels, corners = @corners
  for pass in 0..above.size / 4 {
    // Each lane has its row's last pixel, and the one above that.
    invariant band.has_lanes(pixels, x + 4 * pass - 1, 0)
      and band.has_lanes(corners, x + 4 * pass - 1, 1)
    invariant band.has_scratch(scratch, x - tile_side, tile_side + 4 * pass)

    var turns = turns_of<step>(bytes, stride, pass)
    spec inputs = turns
    for turn in 0..4 {
      invariant every other in 0..4 {
        if other < turn {
          band.has_lanes(turns[other], x + 4 * pass + other, 0)
        } else {
          turns[other] == inputs[other]
        }
      }

      @take_turn<averages>(
        turns[turn],
        above[4 * pass + turn],
        edit pixels,
        edit corners,
        band,
        proof_only(x + 4 * pass + turn),
      )
      turns[turn] = pixels
    }

    store_turns(turns, pass, edit scratch)
  }

  (@pixels, @corners) = (pixels, corners)
}

// Byte k of a turn is from row k / 4.
inline fn turns_of<step>(bytes: [u8], stride: Stride, pass: Size) -> [LineBytes; 4] {
  claim every turn in 0..4 {
    every k in 0..64 {
      k % 4 >= step
        or bytes.get(k / 4 * stride + step * (4 * pass + turn + tile_side - k / 4) + k % 4)
          == result[turn][k]
    }
  }

  var quads = [[u8(0); 64]; 4]
  for i in 0..4 {
    var parts = [[u8(0); 16]; 4]
    for part in 0..4 {
      y = 4 * part + i
      for k in 0..16 {
        parts[part][k] = bytes[y * stride + step * (4 * pass + tile_side - y) + k]
      }
    }

    low = half_of(k => if k < 16 { parts[0][k % 16] } else { parts[1][k % 16] })
    high = half_of(k => if k < 16 { parts[2][k % 16] } else { parts[3][k % 16] })
    joined = vector_of(k => if k < 32 { low[k % 32] } else { high[k % 32] })
    quads[i] = vector_of(k => joined[k / 16 * 16 + (k % 16 / 4 * step + k % 4) % 16])
  }

  transposed(quads)
}

// Works out each row's next pixel. `top` is the one above the first row's.
inline fn Front.take_turn<averages>(
  self,
  filtered: LineBytes,
  top: Color,
  edit pixels: LineBytes,
  edit corners: LineBytes,
  _band: ProofOnly<Band>,
  _x: ProofOnly<Int>,
) {
  proved require @has_filters(_band) and averages == Int(@has_average)
  proved require _band.has_filtered(filtered, _x) and _band.has_pixel(-1, _x, top)
  proved require _band.has_lanes(pixels, _x - 1, 0) and _band.has_lanes(corners, _x - 1, 1)
  claim _band.has_lanes(pixels, _x, 0) and _band.has_lanes(corners, _x, 1)

  up = vector_of(k => if k < 4 { u8.wrap(top >> (8 * (k % 4))) } else { pixels[(k + 60) % 64] })
  prove _band.has_lanes(up, _x, 1)
  next = vector_of(k => filtered[k] +% @predict<averages>(k, pixels[k], up[k], corners[k]))
  prove every k in 0..64 {
    k % 4 >= _band.step or next[k] == _band.sample(k / 4, _x - k / 4, k % 4)
  }

  (pixels, corners) = (next, up)
}

inline fn store_turns(turns: [LineBytes; 4], pass: Size, edit scratch: [Color]) {
  proved require 4 * pass + 4 <= segment and scratch.size == tile_side * scratch_width
  claim every y in 0..tile_side {
    every at in 0..4 * pass + tile_side - y {
      scratch[y * scratch_width + at] == (old scratch)[y * scratch_width + at]
    }
  }

  claim every turn in 0..4 {
    every y in 0..tile_side {
      every channel in 0..4 {
        channel_of(scratch[y * scratch_width + 4 * pass + tile_side - y + turn], channel)
          == turns[turn][4 * y + channel]
      }
    }
  }

  rows = transposed(turns)
  for i in 0..4 {
    colors = colors_of(rows[i])
    for part in 0..4 {
      y = 4 * part + i
      for k in 0..4 {
        scratch[y * scratch_width + 4 * pass + tile_side - y + k] = colors[4 * part + k]
      }
    }
  }
}

inline fn Front.predict<averages>(self, k: masks.Lane64, left: u8, up: u8, corner: u8) -> u8 {
  claim every filter: u8 {
    if @has_filter(k, filter) and averages == Int(@has_average) {
      result == standard.prediction(filter, left, up, corner)
    }
  }

  nearest = paeth(left & @uses_left[k], up & @uses_above[k], corner & @uses_corner[k])
  average = (left & up) +% ((left ^ up) >> 1)
  if averages == 1 and @uses_average[k] != 0 { average } else { nearest }
}

// Returns the neighbor that's nearest to left + up - corner, without leaving a byte's range.
inline fn paeth(left: u8, up: u8, corner: u8) -> u8 {
  claim result == standard.paeth(left, up, corner)

  (low, high) = (min(left, up), max(left, up))
  (below, above) = (corner.saturating_sub(low), high.saturating_sub(corner))
  if below <= above.saturating_sub(below) {
    high
  } else if above <= below.saturating_sub(above) {
    low
  } else {
    corner
  }
}

inline fn vector_of(byte_at: fn(masks.Lane64) -> u8) -> LineBytes {
  var vector: LineBytes = [0; 64]
  for k in 0..64 { vector[k] = byte_at(k) }
  vector
}

inline fn half_of(byte_at: fn(masks.Lane32) -> u8) -> [u8; 32] {
  var half = [u8(0); 32]
  for k in 0..32 { half[k] = byte_at(k) }
  half
}

// Transposes each of the four squares of 4 by 4 pixels.
inline fn transposed(rows: [LineBytes; 4]) -> [LineBytes; 4] {
  claim every i in 0..4 {
    every k in 0..64 {
      result[i][k] == rows[k % 16 / 4][k / 16 * 16 + 4 * i + k % 4]
    }
  }

  (a, b) = (zipped<4, 0>(rows[0], rows[1]), zipped<4, 8>(rows[0], rows[1]))
  (c, d) = (zipped<4, 0>(rows[2], rows[3]), zipped<4, 8>(rows[2], rows[3]))
  [zipped<8, 0>(a, c), zipped<8, 8>(a, c), zipped<8, 0>(b, d), zipped<8, 8>(b, d)]
}

// In each 16 bytes, takes `size` of them from a and b in turn, starting at `first`.
inline fn zipped<size, first>(a: LineBytes, b: LineBytes) -> LineBytes {
  vector_of(k => {
    at = (k / 16 * 16 + first + k % 16 / (2 * size) * size + k % size) % 64
    if k / size % 2 == 0 { a[at] } else { b[at] }
  })
}
