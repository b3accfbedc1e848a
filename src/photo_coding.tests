import ./samples { gray, noise, tile_of }

fn blocks_of(spectrum: Spectrum) -> List<Block> {
  var blocks = spectrum.brightness.list() + [spectrum.blueness, spectrum.redness]
  if spectrum.opacity is some(quarters) { blocks.extend(quarters[..]) }
  blocks
}

// Black beside white, and blue beside yellow, give the largest frequencies that there are.
const extremes = [
  tile_of((x, y) => if (x / 8 + y / 8) % 2 == 0 { 0 } else { gray(255) }),
  tile_of((x, y) => if (x + y) % 2 == 0 { 0 } else { gray(255) }),
  tile_of((x, _) => if x < 8 { 0xffff_0000 } else { 0xff00_ffff }),
  tile_of((_, _) => 0xffff_0000),
  tile_of((_, _) => 0xff00_ffff),
  tile_of(noise),
]

test "every frequency comes back to within a step, at every quality" {
  spectra = extremes.map(transform.spectrum_of)
  for quality in 1..=best_quality {
    var encoder = Encoder.new(), model = Model.new(quality)
    for spectrum in spectra { model.encode_tile(edit encoder, spectrum) }
    stream = encoder.finish()

    var decoder = Decoder.new(stream)
    model = Model.new(quality)
    for spectrum in spectra {
      decoded = blocks_of(model.decode_tile(edit decoder))
      expect decoded.size == blocks_of(spectrum).size
      for b, block in blocks_of(spectrum) {
        expect (Int(block[0]) - decoded[b][0]).abs() <= model.steps.average / 2
        for i in 1..block_area {
          expect (Int(block[i]) - decoded[b][i]).abs() < model.steps.detail
        }
      }
    }

    expect decoder.check_at_end() succeeds
  }
}

expect steps_at(100) == Steps { average: 16, detail: 16 }
expect steps_at(64) == Steps { average: 64, detail: 128 }
