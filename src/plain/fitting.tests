// Lowers the quality of the photographs until they fit.
import ./photo_coding { Quality, best_quality }
import ./photo_tiles
import ./transform { Spectrum }

pub data Photos { quality: Quality, bytes: List<u8> }

pub type Room = Int where it >= 0

// A sample takes short runs of tiles, since each tile is predicted from the one before.
const sample_run = 8
const sample_period = 16 * sample_run

// Whether this is one of the sampled tiles, out of `count`.
pub fn is_sampled(number: Size, count: Size) -> Bool {
  period = number / sample_period
  runs = min(sample_period, count - period * sample_period).ceil_div(sample_run)
  number % sample_period / sample_run == period * 0x9e37_79b9 % (1 << 32) * runs / (1 << 32)
}

// Finds a quality that fits where the next one up doesn't. Coding all the tiles is the slow part,
// so a search on a sample says where to start.
pub fn fit_photos(spectra: [Spectrum], room: Room) -> Photos {
  var sample = List<Spectrum>()
  for number, spectrum in spectra {
    if is_sampled(number, spectra.size) { sample.push(spectrum) }
  }

  fit_between(spectra, sample, room, 0, best_quality)
}

// If it gets no higher than `floor`, it has no bytes. It only stays at 0 if no quality fits.
pub fn fit_between(
  spectra: [Spectrum],
  sample: [Spectrum],
  room: Room,
  floor: Quality,
  ceiling: Quality,
) -> Photos {
  found = search_between(spectra, sample, room, floor, ceiling)
  if found.quality > 0 { return found }
  for quality in reverse 1..=ceiling {
    bytes = photo_tiles.encode(spectra, quality)
    if bytes.size <= room { return Photos { quality, bytes } }
  }

  found
}

fn search_between(
  spectra: [Spectrum],
  sample: [Spectrum],
  room: Room,
  floor: Quality,
  ceiling: Quality,
) -> Photos {
  nothing = Photos { quality: floor, bytes: [] }
  if floor >= ceiling { return nothing }
  sample_room = if spectra.is_empty() { 0 } else { Int(i128(room) * sample.size / spectra.size) }
  first = max(search(sample, sample_room, ceiling, 1, nothing, ceiling).quality, floor + 1)

  // The sample then gets the share of the room that it had of the first try's bytes.
  bytes = photo_tiles.encode(spectra, first)
  (best, highest, next) = if bytes.size <= room {
    (Photos { quality: first, bytes: copy bytes }, ceiling, first + 1)
  } else {
    (nothing, first - 1, first - 1)
  }

  if sample.is_empty() { return search(spectra, room, next, 2, best, highest) }
  share = Int(min(i128(room) * photo_tiles.encode(sample, first).size / bytes.size, room))
  second = max(search(sample, share, next, 2, best, highest).quality, best.quality + 1)
  search(spectra, room, second, 1, best, highest)
}

// Looks for better than `best`. It moves away from `start` in strides that double, and once it has
// overshot, halves what's left.
fn search(
  spectra: [Spectrum],
  room: Room,
  start: Int,
  first_stride: Int,
  best: Photos,
  ceiling: Quality,
) -> Photos {
  var fitting = best, too_high = ceiling + 1
  var next: Int = start, stride = first_stride
  while fitting.quality + 1 < too_high {
    quality = if fitting.quality < next < too_high {
      next
    } else {
      (fitting.quality + too_high) / 2
    }

    bytes = photo_tiles.encode(spectra, quality)
    if bytes.size <= room {
      fitting = Photos { quality, bytes }
      next = quality + stride
    } else {
      too_high = quality
      next = quality - stride
    }

    stride *= 2
  }

  fitting
}
