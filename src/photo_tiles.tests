import ./plain/picture as whole { Picture }
import ./samples {
  drawn, pack_with_room, photograph, pixels_of, screenshot, sort_tiles, tile_of, unpack,
  worst_error,
}

// The picture must be all photograph.
fn round_trip(image: Picture, quality: Quality) -> Picture {
  bytes = encode(spectra_of(image.tiles), quality, group_size: 4)
  var input = cursor.new(bytes), tiles = List<Tile>()
  for group in read(edit input, image.tiles.size, quality, has_edged: false, group_size: 4).groups {
    tiles.append(group.decode())
  }

  expect input.is_at_end()
  Picture { grid: image.grid, tiles }
}

test "a lower quality takes fewer bytes, and is further from the photograph" {
  image = drawn(48, 48, photograph)
  spectra = spectra_of(sort_tiles(image).photos)
  qualities = [100, 70, 40, 1]
  sizes = qualities.map(quality => encode(spectra, quality).size)
  errors =
    qualities.map(quality => worst_error(pixels_of(round_trip(image, quality)), pixels_of(image)))
  expect errors[0] <= 4 and errors[3] <= 64
  for i in 1..4 { expect sizes[i] < sizes[i - 1] and errors[i] > errors[i - 1] }
}

test "copies of photographs are filled in, and exact tiles are left alone" {
  image = screenshot([:photo, :words, :photo, :words, :white, :glass])
  tiles = unpack(pack_with_room(image, each(0, 100)).file).image.tiles
  expect tiles[2] == tiles[0] and tiles[0][0] != 0 and tiles[5][0] != 0
  for index in [1, 3, 4] { expect tiles[index] == image.tiles[index] }
}

test "at quality 0, photographs take no bytes and come back gray" {
  image = screenshot([:photo])
  expect encode(spectra_of(sort_tiles(image).photos), 0).is_empty()
  expect unpack(pack_with_room(image, 0).file).image.tiles[0] == [0xff80_8080; tile_area]
}

test "each photograph comes back at its own quality, from groups that begin in order" (
  marks: List<Bool>,
  is_rest_gray: Bool,
) {
  is_edged = marks.first_items(12)
  spectra =
    spectra_of(List.filled_by(is_edged.size, i => tile_of((x, y) => photograph(16 * i + x, y))))
  (edged_quality, rest_quality) = (60, if is_rest_gray { 0 } else { 20 })
  var edged = List<Spectrum>(), rest = List<Spectrum>()
  for i, spectrum in spectra {
    if is_edged[i] { edged.push(spectrum) } else { rest.push(spectrum) }
  }

  bytes = edged_part(
    edged_quality,
    encode_marks(is_edged),
    encode(edged, edged_quality, group_size: 3),
  ) + encode(rest, rest_quality, group_size: 3)
  var input = cursor.new(bytes), begun = 0
  stored = read(edit input, spectra.size, rest_quality, has_edged: true, group_size: 3)
  expect input.is_at_end() and stored.places.size == spectra.size
  for i, found in stored.places {
    quality = if is_edged[i] { edged_quality } else { rest_quality }
    expect (found is none) == (quality == 0)
    place = found else continue
    expect place.group <= begun
    begun = max(begun, place.group + 1)

    alone = photo_encoding.encode(spectra[i..i + 1], quality)
    expect stored.groups[place.group].decode()[place.position]
      == Group { stream: alone, count: 1, quality }.decode()[0]
  }
}
