import ./samples { gray, noise, photograph, tile_of }
import ./transform { Spectrum }

fn with_words(i: Int) -> Tile {
  tile_of((x, y) => if noise(x + i, y) % 8 == 0 { gray(255) } else { photograph(16 * i + x, y) })
}

// This goes by the sizes alone, and not by how the search finds them.
test "each kind gets the highest quality that its share of the room allows" (
  kinds: List<u8>,
  drawn_room: u16,
) {
  is_edged = kinds.first_items(40).map(kind => kind % 4 == 0)
  tiles = List.filled_by(is_edged.size, i => {
    if is_edged[i] { with_words(i) } else { tile_of((x, y) => photograph(16 * i + x, y)) }
  })

  expect_fair_shares(tiles, is_edged, drawn_room % (1 + 30 * tiles.size))
}

test "every room, from none up to plenty, is shared by the rules" {
  set_time_limit(120s)
  edged_count = each(1, 4, 24)
  is_edged = List.filled_by(24, i => i < edged_count)
  tiles = List.filled_by(24, i => {
    if is_edged[i] { with_words(i) } else { tile_of((x, y) => photograph(16 * i + x, y)) }
  })

  for room in 0..200 { expect_fair_shares(tiles, is_edged, room) }
  for room in 200..1500 by 25 { expect_fair_shares(tiles, is_edged, room) }
}

fn expect_fair_shares(tiles: [Tile], is_edged: [Bool], room: Room) {
  spectra = photo_tiles.spectra_of(tiles)
  even = Fitter.new(copy spectra, room).fit(room)
  shares = share(Fitter.new(copy spectra, room), tiles, room)
  expect shares.bytes.size <= room

  var edged = List<Spectrum>(), rest = List<Spectrum>()
  for i, spectrum in spectra {
    if is_edged[i] { edged.push(spectrum) } else { rest.push(spectrum) }
  }

  marks = photo_tiles.encode_marks(is_edged)
  needed_by_rest = if even.quality == 0 { 0 } else { photo_tiles.encode(rest, 1).size }
  reached = shares.edged?.quality else even.quality
  if reached < 60 and not edged.is_empty() {
    next = photo_tiles.edged_part(reached + 1, marks, photo_tiles.encode(edged, reached + 1)).size
    expect next + needed_by_rest > room or (even.quality > 0 and 2 * next > room)
  }

  raised = shares.edged else {
    expect shares.quality == even.quality and shares.bytes == even.bytes
    return
  }

  part = photo_tiles.edged_part(reached, marks, photo_tiles.encode(edged, reached))
  expect raised.count == edged.size > 0 and raised.size == part.size
  expect even.quality < reached <= 60 and (even.quality == 0 or 2 * part.size <= room)
  expect min(even.quality, 1) <= shares.quality <= even.quality
  expect shares.bytes == part + photo_tiles.encode(rest, shares.quality)
  expect shares.quality == even.quality
    or part.size + photo_tiles.encode(rest, shares.quality + 1).size > room
}
