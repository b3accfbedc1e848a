// Packs and unpacks a whole picture, as plainly as can be. This folder is a slow model of today's
// packer, with its rectangles and edged tiles. It defines the format and every choice in it, and
// the tests hold the fast version to the same bytes and pixels.
import crc
import cursor
import ./coder { Damaged }
import ./exact_tiles
import ./fitting { Photos, fit_photos }
import ../layout { Layout }
import ./photo_coding { Quality }
import ./photo_tiles
import ../picture { Grid, Side }
import ./picture as whole { Picture }
import ./raising
import ../regions { Rectangles }
import ./sorting

const signature: [u8; 5] = ['S', 'H', 'O', 'T', 1]
const edged_signature: [u8; 5] = ['S', 'H', 'O', 'T', 2]
const frame_size = 18  // the header and the checksum

pub data Packed { file: List<u8>, layout: Layout, quality: Quality, exact_size: Size }

// The exact tiles alone need `exact_size` bytes, with the header and the checksum.
pub data OverLimit { exact_size: Size }

pub fn pack(image: Picture, limit: Int, rectangles: Rectangles = Rectangles {}) -> Packed
    fails OverLimit {
  layout = sorting.sort_tiles(image, rectangles)
  exact = exact_tiles.encode(image, layout)
  exact_size = frame_size + exact.size
  if exact_size > limit { fail OverLimit { exact_size } }

  even = fit_photos(photo_tiles.spectra_of(image, layout), limit - exact_size)
  raised = raising.raise_edged(image, layout, even.quality, limit - exact_size)
  (start, photos) = if raised is some(found) { (edged_signature, found) } else { (signature, even) }
  file = framed(start, image.grid, exact, photos)
  Packed { file, layout, quality: photos.quality, exact_size }
}

fn framed(start: [u8], grid: Grid, exact: [u8], photos: Photos) -> List<u8> {
  var file = start.list()
  file.put_be32(u32(grid.width))
  file.put_be32(u32(grid.height))
  file.push(u8(photos.quality))
  file.extend(exact)
  file.extend(photos.bytes)
  file.put_be32(crc.crc32(0, file))
  file
}

pub table Problem | message: Str {
  not_packed      | "it isn't a file that this version of sharpshot packed"
  damaged         | "the packed file is damaged"
}

pub data Unpacked { image: Picture, layout: Layout, quality: Quality }

pub fn unpack(file: [u8]) -> Unpacked fails Problem {
  has_edged = file.starts_with(edged_signature)
  if not has_edged and not file.starts_with(signature) { fail Problem.not_packed }
  if file.size < frame_size { fail Problem.damaged }
  end = file.size - 4
  if file.load_be32(end) != crc.crc32(0, file[..end]) { fail Problem.damaged }
  decode(file[signature.size..end], has_edged) catch _ { fail Problem.damaged }
}

fn decode(contents: [u8], has_edged: Bool) -> Unpacked {
  var input = cursor.new(contents)
  width = Side.of(input.be32()) else fail Damaged {}
  height = Side.of(input.be32()) else fail Damaged {}
  quality = Quality.of(input.u8()) else fail Damaged {}
  (exact, layout) = exact_tiles.decode(edit input, Grid { width, height })
  var image = take exact
  photo_tiles.decode(edit input, layout, quality, has_edged, edit image)
  if not input.is_at_end() { fail Damaged {} }
  Unpacked { image, layout, quality }
}
