// Turns a photographic tile into frequencies and back, as JPEG does: brightness in four blocks of 8
// by 8, and blueness and redness at half the resolution, in one block each.
import math { pi }
import ../picture { Color, Tile, alpha, blue, green, red, rgba, tile_area, tile_side }

const block_side = 8
pub const block_area = block_side * block_side

// A block's cosine transform, in eighths, from the lowest frequency to the highest.
pub type Block = [i16; block_area]

// Samples are within 128 of zero, so no frequency is beyond 8 * 128.
pub const max_coefficient = 8 * 8 * 128

pub data Spectrum {
  brightness: [Block; 4],
  blueness: Block,
  redness: Block,
  opacity: Box<[Block; 4]>?,  // none if the tile is opaque
}

type Plane = [F32; tile_area]
type Matrix = [[F32; block_side]; block_side]

const blank_plane: Plane = [0.0; tile_area]
const blank: Matrix = [[0.0; block_side]; block_side]
const cosines: Matrix = matrix_of((frequency, x) => cosine(frequency, x))
const cosines_transposed: Matrix = matrix_of((x, frequency) => cosine(frequency, x))

// Where each frequency is in a Matrix, by diagonals.
const by_frequency: List<u8> = List.filled_by(block_area, i => u8(i)).sorted_by(i => i / 8 + i % 8)

fn cosine(frequency: Int, x: Int) -> F32 {
  scale = if frequency == 0 { F64(0.125).sqrt() } else { 0.5 }
  F32(scale * (F64((2 * x + 1) * frequency) * pi / 16.0).cos())
}

fn matrix_of(item: fn(Int, Int) -> F32) -> Matrix {
  var matrix = blank
  for y in 0..block_side {
    for x in 0..block_side { matrix[y][x] = item(y, x) }
  }

  matrix
}

fn product(left: Matrix, right: Matrix) -> Matrix {
  var out = blank
  for y in 0..block_side {
    for k in 0..block_side {
      for x in 0..block_side { out[y][x] += left[y][k] * right[k][x] }
    }
  }

  out
}

pub fn spectrum_of(tile: Tile) -> Spectrum {
  var brightness = blank_plane, blueness = blank_plane, redness = blank_plane
  for i, pixel in tile {
    luma = 0.299 * F32(red(pixel)) + 0.587 * F32(green(pixel)) + 0.114 * F32(blue(pixel))
    brightness[i] = luma - 128.0
    blueness[i] = (F32(blue(pixel)) - luma) * (1.0 / 1.772)
    redness[i] = (F32(red(pixel)) - luma) * (1.0 / 1.402)
  }

  Spectrum {
    brightness: quarters_of(brightness),
    blueness: block_of(halved(blueness)),
    redness: block_of(halved(redness)),
    opacity: opacity_of(tile),
  }
}

fn opacity_of(tile: Tile) -> Box<[Block; 4]>? {
  if tile.all(pixel => alpha(pixel) == 255) { return none }
  var opacity = blank_plane
  for i, pixel in tile { opacity[i] = F32(alpha(pixel)) - 128.0 }
  Box.of(quarters_of(opacity))
}

fn quarter_start(quarter: Int) -> Int { (quarter / 2 * tile_side + quarter % 2) * block_side }

fn quarters_of(plane: Plane) -> [Block; 4] {
  var blocks = [[i16(0); block_area]; 4]
  for quarter in 0..4 {
    blocks[quarter] =
      block_of(matrix_of((y, x) => plane[quarter_start(quarter) + y * tile_side + x]))
  }

  blocks
}

fn halved(plane: Plane) -> Matrix {
  matrix_of((y, x) => {
    at = 2 * (y * tile_side + x)
    0.25 * (plane[at] + plane[at + 1] + plane[at + tile_side] + plane[at + tile_side + 1])
  })
}

fn block_of(samples: Matrix) -> Block {
  frequencies = product(cosines, product(samples, cosines_transposed))
  var eighths = [i16(0); block_area], block = eighths
  for y in 0..block_side {
    for x in 0..block_side {
      eighths[y * block_side + x] =
        i16((8.0 * frequencies[y][x]).round().to_int_clamped(-max_coefficient, max_coefficient))
    }
  }

  for i, at in by_frequency { block[i] = eighths[at] }
  block
}

fn samples_of(block: Block) -> Matrix {
  var frequencies = blank
  for i, at in by_frequency {
    frequencies[at / block_side][at % block_side] = 0.125 * F32(block[i])
  }

  product(cosines_transposed, product(frequencies, cosines))
}

fn plane_of(quarters: [Block; 4]) -> Plane {
  var plane = blank_plane
  for quarter, block in quarters {
    for y, row in samples_of(block) {
      plane[quarter_start(quarter) + y * tile_side..].first_items(block_side).copy_from(row)
    }
  }

  plane
}

pub fn tile_of(spectrum: Spectrum) -> Tile {
  brightness = plane_of(spectrum.brightness)
  blueness = samples_of(spectrum.blueness)
  redness = samples_of(spectrum.redness)
  opacity = if spectrum.opacity is some(blocks) { plane_of(blocks) } else { [127.0; tile_area] }

  var tile = [Color(0); tile_area]
  for y in 0..tile_side {
    for x in 0..tile_side {
      at = y * tile_side + x
      (luma, b, r) = (brightness[at], blueness[y / 2][x / 2], redness[y / 2][x / 2])
      tile[at] = rgba(
        channel(luma + 1.402 * r),
        channel(luma - 0.344136 * b - 0.714136 * r),
        channel(luma + 1.772 * b),
        channel(opacity[at]),
      )
    }
  }

  tile
}

fn channel(sample: F32) -> u8 { u8((sample + 128.5).to_int_clamped(0, 255)) }
