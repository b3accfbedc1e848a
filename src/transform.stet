// Turns a photographic tile into frequencies and back, as JPEG does: brightness in four blocks of 8
// by 8, and blueness and redness at half the resolution, in one block each.
//
// The sums are added in one fixed order, since another would round differently and change files.
import math { pi }
import ./picture { Color, Tile, alpha, tile_side }

const block_side = 8
pub const block_area = block_side * block_side

// A block's cosine transform, in eighths, from the lowest frequency to the highest.
pub type Block = [i16; block_area]

// Samples are within 128 of zero, so no frequency is beyond 8 * 128.
pub const max_coefficient = 8 * 8 * 128

pub data Spectrum {
  brightness: [Block; 4],
  blueness: Block,
  redness: Block,
  opacity: Box<[Block; 4]>?,  // none if the tile is opaque
}

type Row = [F32; block_side]
type Matrix = [Row; block_side]

const blank: Matrix = [[0.0; block_side]; block_side]
const cosines: Matrix = matrix_of((frequency, x) => cosine(frequency, x))
const cosines_transposed: Matrix = matrix_of((x, frequency) => cosine(frequency, x))

pub type Position = Int where 0 <= it < block_area
type Place = u8 where it < block_area

// Where each frequency is in a Matrix, by diagonals.
const by_frequency: [Place; block_area] = places_by_diagonal()

fn places_by_diagonal() -> [Place; block_area] {
  var places: [Place; block_area] = [0; block_area]
  for i, at in List.filled_by(block_area, i => i).sorted_by(i => i / 8 + i % 8) {
    places[i] = u8(at)
  }

  places
}

fn cosine(frequency: Int, x: Int) -> F32 {
  scale = if frequency == 0 { F64(0.125).sqrt() } else { 0.5 }
  F32(scale * (F64((2 * x + 1) * frequency) * pi / 16.0).cos())
}

inline fn matrix_of(item: fn(Int, Int) -> F32) -> Matrix {
  var matrix = blank
  for y in 0..block_side {
    for x in 0..block_side { matrix[y][x] = item(y, x) }
  }

  matrix
}

inline fn product(left: Matrix, right: Matrix) -> Matrix {
  var out = blank
  for y in 0..block_side {
    var sum = blank[0]
    for x in 0..block_side { sum[x] = left[y][0] * right[0][x] }
    for k in 1..block_side {
      for x in 0..block_side { sum[x] += left[y][k] * right[k][x] }
    }

    out[y] = sum
  }

  out
}

inline fn row_at(tile: Tile, y: Int, half: Int) -> [Color; block_side] {
  require 0 <= y < tile_side, 0 <= half < 2

  var row = [Color(0); block_side]
  for x in 0..block_side { row[x] = tile[y * tile_side + half * block_side + x] }
  row
}

pub simd fn spectrum_of(tile: Tile) -> Spectrum {
  var brightness = [blank; 4], blueness = blank, redness = blank, common = [~Color(0); block_side]
  for pair in 0..block_side {
    var blues = [[F32(0); tile_side]; 2], reds = copy blues
    for line in 0..2 {
      y = 2 * pair + line
      for half in 0..2 {
        row = row_at(tile, y, half)
        for x in 0..block_side {
          (r, g, b) = (level(row[x], 0), level(row[x], 8), level(row[x], 16))
          luma = 0.299 * r + 0.587 * g + 0.114 * b
          brightness[y / block_side * 2 + half][y % block_side][x] = luma - 128.0
          blues[line][half * block_side + x] = (b - luma) * (1.0 / 1.772)
          reds[line][half * block_side + x] = (r - luma) * (1.0 / 1.402)
          common[x] &= row[x]
        }
      }
    }

    blueness[pair] = halved(blues)
    redness[pair] = halved(reds)
  }

  var spectrum = Spectrum {
    brightness: [[0; block_area]; 4],
    blueness: block_of(blueness),
    redness: block_of(redness),
    opacity: if common.all(pixel => alpha(pixel) == 255) { none } else { opacity_of(tile) },
  }

  for quarter in 0..4 { spectrum.brightness[quarter] = block_of(brightness[quarter]) }
  spectrum
}

inline fn level(pixel: Color, shift: Int) -> F32 {
  require 0 <= shift <= 24

  F32(i32((pixel >> shift) & 0xff))
}

inline fn halved(rows: [[F32; tile_side]; 2]) -> Row {
  var row = blank[0]
  for x in 0..block_side {
    row[x] = 0.25 * (rows[0][2 * x] + rows[0][2 * x + 1] + rows[1][2 * x] + rows[1][2 * x + 1])
  }

  row
}

simd fn opacity_of(tile: Tile) -> Box<[Block; 4]> {
  var blocks = [[i16(0); block_area]; 4]
  for quarter in 0..4 {
    blocks[quarter] = block_of(matrix_of((y, x) => {
      level(row_at(tile, quarter / 2 * block_side + y, quarter % 2)[x], 24) - 128.0
    }))
  }

  Box.of(blocks)
}

simd fn block_of(samples: Matrix) -> Block {
  frequencies = product(cosines, product(samples, cosines_transposed))
  var eighths = [i16(0); block_area], block = copy eighths
  for y in 0..block_side {
    for x in 0..block_side {
      eighths[y * block_side + x] =
        i16((8.0 * frequencies[y][x]).round().to_int_clamped(-max_coefficient, max_coefficient))
    }
  }

  for i in 0..block_area { block[i] = eighths[by_frequency[i]] }
  block
}

// A block on its way back. Most frequencies are zero, so the others are turned back along their
// rows one at a time, from the lowest to the highest.
pub type Waves { rows: Matrix = blank }

pub inline fn Waves.new() -> Waves { Waves {} }

pub inline fn Waves.add(edit self, position: Position, coefficient: i16) {
  at = by_frequency[position]
  size = 0.125 * F32(coefficient)
  for x in 0..block_side {
    @rows[at / block_side][x] += size * cosines[at % block_side][x]
  }
}

// Each cosine is even or odd about the middle, so a row shares its products with its mirror image.
inline fn Waves.samples(self) -> Matrix {
  var out = blank
  for y in 0..block_side / 2 {
    var upper = blank[0], lower = blank[0]
    for k in 0..block_side {
      for x in 0..block_side {
        term = cosines[k][y] * @rows[k][x]
        upper[x] = if k == 0 { term } else { upper[x] + term }
        lower[x] = if k == 0 {
          term
        } else if k % 2 == 0 {
          lower[x] + term
        } else {
          lower[x] - term
        }
      }
    }

    (out[y], out[block_side - 1 - y]) = (upper, lower)
  }

  out
}

// The four quarters of brightness, and then blueness and redness.
pub type ColorWaves = [Waves; 6]

// Paints an opaque tile.
pub simd fn paint(waves: ColorWaves, edit tile: Tile) {
  var planes = [blank; 6]
  for i, edit plane in planes { plane = waves[i].samples() }
  for pair in 0..block_side {
    for half in 0..2 {
      var b = blank[0], r = blank[0]
      for x in 0..block_side { b[x] = planes[4][pair][4 * half + x / 2] }
      for x in 0..block_side { r[x] = planes[5][pair][4 * half + x / 2] }
      for line in 0..2 {
        y = 2 * pair + line
        for x in 0..block_side {
          luma = planes[y / block_side * 2 + half][y % block_side][x]
          tile[y * tile_side + half * block_side + x] = 0xff00_0000
            | channel(luma + 1.402 * r[x])
            | (channel(luma - 0.344136 * b[x] - 0.714136 * r[x]) << 8)
            | (channel(luma + 1.772 * b[x]) << 16)
        }
      }
    }
  }
}

pub simd fn paint_opacity(quarters: [Waves; 4], edit tile: Tile) {
  for quarter, waves in quarters {
    for y, row in waves.samples() {
      start = (quarter / 2 * block_side + y) * tile_side + quarter % 2 * block_side
      for x in 0..block_side {
        tile[start + x] = (tile[start + x] & 0x00ff_ffff) | (channel(row[x]) << 24)
      }
    }
  }
}

inline fn channel(sample: F32) -> u32 { u32((sample + 128.5).to_int_clamped(0, 255)) }
