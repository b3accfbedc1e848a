// Shares the room among the photographs. Words on a photograph make its tiles edged, so when room
// is tight, those are raised to a higher quality than the rest.
import parallel
import ./examine
import ./fitting { Fitter, Photos, Room }
import ./photo_coding { Quality }
import ./photo_tiles
import ./picture { Tile }

// Words read well at this quality, so edged tiles are raised no further.
const legible_quality = 60

// How the edged tiles fared. `size` is their whole part of the file, which says which they are.
pub data Raised { count: Size, quality: Quality, size: Size }

// `quality` is that of the photographs that weren't raised, and `bytes` has them all.
pub data Shares { quality: Quality, edged: Raised?, bytes: List<u8> }

// `even` is the one quality that all photographs could have, and `rest` is what most of them got.
pub spec fn is_fair(rest: Quality, edged: Raised?, even: Quality, room: Int) -> Bool {
  raised = edged else return rest == even
  even < raised.quality <= 60
    and rest <= even
    and (even == 0 or (rest > 0 and 2 * raised.size <= room))
}

// The fitter has the spectra of `photos`.
pub fn share(take measured: Fitter, photos: [Tile], room: Room) -> Shares {
  claim result.bytes.size <= room
  claim any Fitter.fit(_, given) returned even {
    given == room and is_fair(result.quality, result.edged, even.quality, room)
  }

  var fitter = measured
  Photos { quality, bytes } = fitter.fit(room)
  even = Shares { quality, edged: none, bytes }
  if quality >= legible_quality { return even }

  is_edged = parallel.map(photos, examine.is_edged)
  if not is_edged.has(true) { return even }
  raise(fitter, is_edged, quality, room) else even
}

// Returns none if edged tiles wouldn't get above `even`, the quality that all could have.
fn raise(take fitter: Fitter, is_edged: [Bool], even: Quality, room: Room) -> Shares? {
  claim if result is some(shares) {
    shares.bytes.size <= room and is_fair(shares.quality, shares.edged, even, room)
  }

  var (edged, rest) = fitter.split(is_edged)

  // The rest only stay gray if they would have been anyway.
  coarsest = Photos { quality: min(even, 1), bytes: photo_tiles.encode(rest.spectra, min(even, 1)) }
  most = if even == 0 { room } else { min(room / 2, room - coarsest.bytes.size) }

  marks = photo_tiles.encode_marks(is_edged)
  for_groups = try Room.of(most - photo_tiles.edged_overhead(marks))
  found = try edged.improve_on(even, legible_quality, for_groups)
  part = photo_tiles.edged_part(found.quality, marks, found.bytes)
  others = rest.improve_on(coarsest.quality, even, room - part.size) else coarsest
  Shares {
    quality: others.quality,
    edged: Raised { count: edged.spectra.size, quality: found.quality, size: part.size },
    bytes: part + others.bytes,
  }
}
