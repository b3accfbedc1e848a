import ./samples { drawn, photograph, pixels_of, screenshot, sort_tiles, worst_error }

// Decodes the photographs over a picture that's all zeros.
fn round_trip(image: Picture, quality: Quality) -> Picture {
  layout = sort_tiles(image).layout
  bytes = encode(spectra_of(sort_tiles(image).photos), quality, group_size: 4)
  var input = cursor.new(bytes), decoded = drawn(image.grid.width, image.grid.height, (_, _) => 0)
  decode(edit input, layout, quality, edit decoded, group_size: 4)
  expect input.is_at_end()
  decoded
}

test "a lower quality takes fewer bytes, and is further from the photograph" {
  image = drawn(48, 48, photograph)
  spectra = spectra_of(sort_tiles(image).photos)
  qualities = [100, 70, 40, 1]
  sizes = qualities.map(quality => encode(spectra, quality).size)
  errors =
    qualities.map(quality => worst_error(pixels_of(round_trip(image, quality)), pixels_of(image)))
  expect errors[0] <= 4 and errors[3] <= 64
  for i in 1..4 { expect sizes[i] < sizes[i - 1] and errors[i] > errors[i - 1] }
}

test "copies of photographs are filled in, and exact tiles are left alone" {
  tiles =
    round_trip(screenshot([:photo, :words, :photo, :words, :white, :glass]), each(0, 50)).tiles
  expect tiles[2] == tiles[0] and tiles[0][0] != 0 and tiles[5][0] != 0
  for index in [1, 3, 4] { expect tiles[index] == [0; tile_area] }
}

test "at quality 0, photographs take no bytes and come back gray" {
  image = screenshot([:photo])
  expect encode(spectra_of(sort_tiles(image).photos), 0).is_empty()
  expect round_trip(image, 0).tiles[0] == [0xff80_8080; tile_area]
}
