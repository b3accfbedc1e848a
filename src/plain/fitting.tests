// Lowers the quality of the photographs until they fit.
import ./photo_coding { Quality, best_quality }
import ./photo_tiles
import ./transform { Spectrum }

pub data Photos { quality: Quality, bytes: List<u8> }

pub type Room = Int where it >= 0

// A sample takes short runs of tiles, since each tile is predicted from the one before.
const sample_run = 8
const sample_period = 16 * sample_run

pub fn is_sampled(number: Size) -> Bool { number % sample_period < sample_run }

// Finds a quality that fits where the next one up doesn't. Coding all the tiles is the slow part,
// so a search on a sample says where to start.
pub fn fit_photos(spectra: [Spectrum], room: Room) -> Photos {
  var sample = List<Spectrum>()
  for period in spectra.chunks(sample_period) { sample.extend(period.first_items(sample_run)) }
  fit_between(spectra, sample, room, 0, best_quality)
}

// If it gets no higher than `floor`, it has no bytes.
pub fn fit_between(
  spectra: [Spectrum],
  sample: [Spectrum],
  room: Room,
  floor: Quality,
  ceiling: Quality,
) -> Photos {
  sample_room = if spectra.is_empty() { 0 } else { Int(i128(room) * sample.size / spectra.size) }
  estimate = search(sample, sample_room, ceiling, floor, ceiling).quality
  search(spectra, room, max(estimate, floor + 1), floor, ceiling)
}

// Moves away from `start` in strides that double, and once it has overshot, halves what's left.
fn search(spectra: [Spectrum], room: Room, start: Int, floor: Quality, ceiling: Quality) -> Photos {
  var fitting = Photos { quality: floor, bytes: [] }, too_high = ceiling + 1
  var next: Int = start, stride = 1
  while fitting.quality + 1 < too_high {
    quality = if fitting.quality < next < too_high {
      next
    } else {
      (fitting.quality + too_high) / 2
    }

    bytes = photo_tiles.encode(spectra, quality)
    if bytes.size <= room {
      fitting = Photos { quality, bytes }
      next = quality + stride
    } else {
      too_high = quality
      next = quality - stride
    }

    stride *= 2
  }

  fitting
}
