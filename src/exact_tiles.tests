import ./plain/exact_tiles as plain
import ./plain/picture as whole { Picture }
import ./samples { Patches, drawn, lettering, noise, screenshot, sort_tiles }

fn expect_round_trip(image: Picture, group_size: Size) {
  layout = sort_tiles(image).layout
  bytes = encode(sort_tiles(image), group_size)
  var input = cursor.new(bytes)
  (decoded_layout, groups) = read(edit input, image.grid, group_size)
  expect input.is_at_end() and decoded_layout == layout
  var decoded = List<Tile>(), expected = List<Tile>()
  var reader = TextReader.new(image.grid, layout, groups)
  for first in 0..image.tiles.size by 2 {
    decoded.append(reader.read_strip(layout, first, min(first + 2, image.tiles.size)))
  }

  for index, tile in image.tiles {
    if layout.choices[layout.original(index)] is :text { expected.push(tile) }
    if layout.choices[index] is :flat(color) { expect tile == [color; tile_area] }
  }

  expect decoded == expected
  expect bytes == plain.encode(image, layout, group_size)
}

test "exact tiles come back, beside photographs and across groups" (
  patches: Patches,
  cut: u8,
  group: u8,
) {
  image = screenshot(patches, cut)
  expect_round_trip(image, group % 4 + 2)
}

test "a text tile may have any number of colors" {
  colors = u32(each(2, 17, 200, 1 << 31))
  image = drawn(32, 32, (x, y) => noise(x, y) % colors *% 0x0123_4567)
  var encoder = Encoder.new(), model = text_coding.Model.new()
  for tile in image.tiles { model.encode_tile(edit encoder, Margin.blank(), tile) }
  stream = encoder.finish()

  var decoder = Decoder.new(stream), decoded = [u32(0); tile_area]
  model = text_coding.Model.new()
  for tile in image.tiles {
    model.decode_tile(edit decoder, Margin.blank(), edit decoded)
    expect decoded == tile
  }
}

test "letters that recur take under a bit a pixel, though the tiles differ" {
  image = drawn(256, 128, lettering)
  sorted = sort_tiles(image)
  expect sorted.text.size > 120
  expect encode(sorted).size * 8 < 256 * 128
}
