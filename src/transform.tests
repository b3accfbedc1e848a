import ./picture { tile_area }
import ./plain/transform as plain
import ./samples { gray, noise, photograph, worst_error }

fn waves_of(block: Block) -> Waves {
  var waves = Waves.new()
  for position, coefficient in block { waves.add(position, coefficient) }
  waves
}

fn waves_of_each<n>(blocks: [Block; n]) -> [Waves; n] {
  var waves = [Waves.new(); n]
  for i, block in blocks { waves[i] = waves_of(block) }
  waves
}

fn tile_of(spectrum: Spectrum) -> Tile {
  [a, b, c, d] = spectrum.brightness
  var tile: Tile = [0; tile_area]
  paint(waves_of_each([a, b, c, d, spectrum.blueness, spectrum.redness]), edit tile)
  if spectrum.opacity is some(blocks) { paint_opacity(waves_of_each(blocks.value), edit tile) }

  tile
}

test "any tile gives the plain version's frequencies and pixels" (seed: u16, kept: u32, set: u32) {
  tile = samples.tile_of((x, y) => (noise(x + seed, y) & kept) | set)
  (spectrum, expected) = (spectrum_of(tile), plain.spectrum_of(tile))
  expect spectrum.brightness == expected.brightness and spectrum.opacity == expected.opacity
  expect spectrum.blueness == expected.blueness and spectrum.redness == expected.redness
  expect tile_of(spectrum) == plain.tile_of(expected)
}

test "each cosine is exactly even or odd about the middle" {
  for k, row in cosines {
    for x in 0..4 {
      expect row[7 - x] == if k % 2 == 0 { row[x] } else { -row[x] }
    }
  }
}

test "a block matches the textbook formula" (seed: u8) {
  block = block_of(matrix_of((y, x) => F32(noise(x + seed, y) % 256) - 128.0))
  for i, at in by_frequency {
    (v, u) = (F64(at / 8), F64(at % 8))
    var sum = 0.0
    for y in 0..8 {
      for x in 0..8 {
        sample = F64(noise(x + seed, y) % 256) - 128.0
        sum += sample * ((F64(x) + 0.5) * u * pi / 8.0).cos()
          * ((F64(y) + 0.5) * v * pi / 8.0).cos()
      }
    }

    scale = 0.25 / ((if u == 0.0 { 2.0 } else { 1.0 }) * (if v == 0.0 { 2.0 } else { 1.0 })).sqrt()
    expect (F64(block[i]) - 8.0 * scale * sum).abs() < 0.51
  }
}

test "one color, of any opacity, comes back exactly" (color: Color) {
  expect tile_of(spectrum_of([color; tile_area])) == [color; tile_area]
}

test "gray detail and opacity come back exactly" {
  tile = samples.tile_of((x, y) => gray(Int(noise(x, y) % 256)) ^ (noise(y, x) & 0xff00_0000))
  expect tile_of(spectrum_of(tile)) == tile
}

test "a photograph loses only a little color, and stays opaque" {
  tile = samples.tile_of(photograph)
  expect spectrum_of(tile).opacity is none
  expect worst_error(tile_of(spectrum_of(tile)), tile) <= 1
}
