// Gives edged tiles more of the room.
import ./examine
import ./fitting { Photos, Room, fit_between, is_sampled }
import ../layout { Layout }
import ./photo_coding { Quality }
import ./photo_tiles
import ./picture as whole { Picture }
import ./transform { Spectrum }

// Returns the quality of the rest and the bytes of all, or none if all photographs stay at `q`.
pub fn raise_edged(image: Picture, layout: Layout, q: Quality, room: Room) -> Photos? {
  var marks = List<Bool>(), edged = List<Spectrum>(), rest = List<Spectrum>()
  var edged_sample = List<Spectrum>(), rest_sample = List<Spectrum>()
  photos = layout.indexes_of(:photo)
  for number, index in photos {
    is_edged = examine.is_edged(image.tiles[index], image.grid.visible(index))
    marks.push(is_edged)
    spectrum = transform.spectrum_of(image.tiles[index])
    if is_edged { edged.push(spectrum) } else { rest.push(spectrum) }
    if not is_sampled(number, photos.size) { continue }
    if is_edged { edged_sample.push(spectrum) } else { rest_sample.push(spectrum) }
  }

  if q >= 60 or edged.is_empty() { return none }
  allowed = if q == 0 { room } else { min(room / 2, room - photo_tiles.encode(rest, 1).size) }
  head_size = photo_tiles.edged_head(60, marks).size
  if allowed < head_size { return none }
  raised = fit_between(edged, edged_sample, allowed - head_size, floor: q, ceiling: 60)
  if raised.quality == q { return none }

  first = photo_tiles.edged_head(raised.quality, marks) + raised.bytes
  quality = if q == 0 {
    0
  } else {
    fit_between(rest, rest_sample, room - first.size, floor: 1, ceiling: q).quality
  }

  Photos { quality, bytes: first + photo_tiles.encode(rest, quality) }
}
