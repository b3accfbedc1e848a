import ./samples { gray, noise, photograph, tile_of }
import ./transform { Spectrum }

fn with_words(i: Int) -> Tile {
  tile_of((x, y) => if noise(x + i, y) % 8 == 0 { gray(255) } else { photograph(16 * i + x, y) })
}

// This goes by the sizes alone, and not by how the search finds them.
test "each kind gets the highest quality that its share of the room allows" (
  kinds: List<u8>,
  drawn_room: u16,
) {
  is_edged = kinds.first_items(40).map(kind => kind % 4 == 0)
  tiles = List.filled_by(is_edged.size, i => {
    if is_edged[i] { with_words(i) } else { tile_of((x, y) => photograph(16 * i + x, y)) }
  })

  expect_fair_shares(tiles, is_edged, drawn_room % (1 + 30 * tiles.size))
}

test "every room, from none up to plenty, is shared by the rules" {
  set_time_limit(120s)
  edged_count = each(1, 4, 24)
  is_edged = List.filled_by(24, i => i < edged_count)
  tiles = List.filled_by(24, i => {
    if is_edged[i] { with_words(i) } else { tile_of((x, y) => photograph(16 * i + x, y)) }
  })

  for room in 0..200 { expect_fair_shares(tiles, is_edged, room) }
  for room in 200..1500 by 25 { expect_fair_shares(tiles, is_edged, room) }
}

test "so is the least room that edged tiles need, which may not be at quality 1" {
  level = each(20..40)
  is_edged = List.filled_by(24, i => i < 16)
  tiles = List.filled_by(24, i => tile_of((x, y) => {
    if not is_edged[i] { return photograph(16 * i + x, y) }
    grain = gray(level + noise(16 * i + x, y) % 9)
    if x == 5 and y == 5 { grain + (80 << 16) } else { grain }
  }))

  (marks, edged) = (photo_tiles.encode_marks(is_edged), photo_tiles.spectra_of(tiles[..16]))
  least = List.filled_by(60, i => photo_tiles.encode(edged, i + 1)).min_by(bytes => bytes.size)
  expect_fair_shares(tiles, is_edged, photo_tiles.edged_part(1, marks, least else []).size)
}

fn expect_fair_shares(tiles: [Tile], is_edged: [Bool], room: Room) {
  spectra = photo_tiles.spectra_of(tiles)
  even = Fitter.new(copy spectra, room).fit(room)
  shares = share(Fitter.new(copy spectra, room), tiles, room)
  expect shares.bytes.size <= room

  var edged = List<Spectrum>(), rest = List<Spectrum>()
  for i, spectrum in spectra {
    if is_edged[i] { edged.push(spectrum) } else { rest.push(spectrum) }
  }

  marks = photo_tiles.encode_marks(is_edged)
  needed_by_rest = if even.quality == 0 { 0 } else { photo_tiles.encode(rest, 1).size }
  reached = shares.edged?.quality else even.quality
  if reached < 60 and not edged.is_empty() {
    next = photo_tiles.edged_part(reached + 1, marks, photo_tiles.encode(edged, reached + 1)).size
    expect next + needed_by_rest > room or (even.quality > 0 and 2 * next > room)
  }

  // Nothing is gray that some quality has room for.
  if shares.quality == 0 {
    for quality in 1..=100 { expect photo_tiles.encode(spectra, quality).size > room }
  }

  if reached == 0 and not edged.is_empty() {
    for quality in 1..=60 {
      expect photo_tiles.edged_part(quality, marks, photo_tiles.encode(edged, quality)).size > room
    }
  }

  raised = shares.edged else {
    expect shares.quality == even.quality and shares.bytes == even.bytes
    return
  }

  part = photo_tiles.edged_part(reached, marks, photo_tiles.encode(edged, reached))
  expect raised.count == edged.size > 0 and raised.size == part.size
  expect even.quality < reached <= 60 and (even.quality == 0 or 2 * part.size <= room)
  expect min(even.quality, 1) <= shares.quality <= even.quality
  expect shares.bytes == part + photo_tiles.encode(rest, shares.quality)
  expect shares.quality == even.quality
    or part.size + photo_tiles.encode(rest, shares.quality + 1).size > room
}
