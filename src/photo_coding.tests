import ./photo_encoding
import ./picture { tile_area }
import ./plain/coder as plain_coder
import ./plain/photo_coding as plain
import ./plain/transform as plain_transform { block_area }
import ./samples { gray, noise, photograph, tile_of }

fn blocks_of(spectrum: plain_transform.Spectrum) -> List<plain_transform.Block> {
  var blocks = spectrum.brightness.list() + [spectrum.blueness, spectrum.redness]
  if spectrum.opacity is some(quarters) { blocks.extend(quarters[..]) }
  blocks
}

// Black beside white, and blue beside yellow, give the largest frequencies that there are.
const extremes = [
  tile_of((x, y) => if (x / 8 + y / 8) % 2 == 0 { 0 } else { gray(255) }),
  tile_of((x, y) => if (x + y) % 2 == 0 { 0 } else { gray(255) }),
  tile_of((x, _) => if x < 8 { 0xffff_0000 } else { 0xff00_ffff }),
  tile_of((_, _) => 0xffff_0000),
  tile_of((_, _) => 0xff00_ffff),
  tile_of(noise),
]

test "every frequency comes back to within a step, at every quality" {
  spectra = extremes.map(plain_transform.spectrum_of)
  for quality in 1..=best_quality {
    stream = photo_encoding.encode(extremes.map(transform.spectrum_of), quality)
    steps = steps_at(quality)
    var decoder = plain_coder.Decoder.new(stream), model = plain.Model.new(quality)
    for spectrum in spectra {
      decoded = blocks_of(model.decode_tile(edit decoder))
      expect decoded.size == blocks_of(spectrum).size
      for b, block in blocks_of(spectrum) {
        expect (Int(block[0]) - decoded[b][0]).abs() <= steps.average / 2
        for i in 1..block_area { expect (Int(block[i]) - decoded[b][i]).abs() < steps.detail }
      }
    }

    expect decoder.check_at_end() succeeds
  }
}

fn expect_same_as_plain(tiles: [Tile], quality: Quality) {
  var encoder = plain_coder.Encoder.new(), plain_model = plain.Model.new(quality)
  for tile in tiles {
    plain_model.encode_tile(edit encoder, plain_transform.spectrum_of(tile))
  }

  stream = encoder.finish()
  expect photo_encoding.encode(tiles.map(transform.spectrum_of), quality) == stream

  var plain_decoder = plain_coder.Decoder.new(stream), decoder = Decoder.new(stream)
  var model = Model.new(quality), tile: Tile = [0; tile_area]
  plain_model = plain.Model.new(quality)
  for _ in tiles {
    model.decode_tile(edit decoder, edit tile)
    expect tile == plain_transform.tile_of(plain_model.decode_tile(edit plain_decoder))
  }

  expect decoder.check_at_end() succeeds
}

test "extreme tiles are coded as in the plain version, at every quality" {
  for quality in 1..=best_quality { expect_same_as_plain(extremes, quality) }
}

test "photographs are coded as in the plain version" (seed: u16, grain: u32, quality: Quality) {
  tiles = List.filled_by(4, i => tile_of((x, y) => {
    photograph(seed + 16 * i + x, y) ^ (noise(seed + x, i + y) & grain)
  }))

  expect_same_as_plain(tiles, quality)
}

expect steps_at(100) == Steps { average: 16, detail: 16 }
expect steps_at(64) == Steps { average: 64, detail: 128 }
