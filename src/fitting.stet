// Lowers the quality of the photographs until they fit.
import ./photo_coding { Quality, Steps, best_quality, steps_at }
import ./photo_tiles { Measure }
import ./transform { Spectrum }

pub data Photos { quality: Quality, bytes: List<u8> }

pub type Room = Int where it >= 0

// A sample takes short runs of tiles, since each tile is predicted from the one before.
const sample_run = 8
const sample_period = 16 * sample_run

// Coding all the tiles is the slow part, so a search on a sample says where to start.
pub type Fitter {
  spectra: List<Spectrum>,
  sample: List<Spectrum>,
  measures: Map<Steps, Measure> = Map(),
}

// The room isn't known until the text is coded. But the sample's search always begins with the same
// qualities, so those are measured meanwhile, as far as `most_room` could need.
pub fn Fitter.new(take spectra: List<Spectrum>, most_room: Room) -> Fitter {
  var sample = List<Spectrum>()
  for period in spectra.chunks(sample_period) { sample.extend(period.first_items(sample_run)) }

  var fitter = Fitter { spectra, sample }, search = Search.from(best_quality)
  while search.next_quality() is some(quality) and not fitter.sample_fits(quality, most_room) {
    search.note(quality, fits: false)
  }

  fitter
}

fn Fitter.sample_fits(edit self, quality: Quality, room: Room) -> Bool {
  share = if @spectra.is_empty() { 0 } else { Int(i128(room) * @sample.size / @spectra.size) }
  edit measure = @measures.get_or_insert(steps_at(quality), Measure { size: 0, is_whole: false })
  if not measure.is_whole and measure.size <= share {
    measure = photo_tiles.measure(@sample, quality, share)
  }

  measure.size <= share
}

// Finds a quality that fits where the next one up doesn't.
pub fn Fitter.fit(take self, room: Room) -> Photos {
  claim result.bytes.size <= room

  var fitter = self, estimate = Search.from(best_quality)
  while estimate.next_quality() is some(quality) {
    estimate.note(quality, fitter.sample_fits(quality, room))
  }

  search(fitter.spectra, room, max(estimate.fitting, 1))
}

fn search(spectra: [Spectrum], room: Room, start: Quality) -> Photos {
  claim result.bytes.size <= room

  var best = Photos { quality: 0, bytes: [] }, state = Search.from(start)
  while state.next_quality() is some(quality) {
    bytes = photo_tiles.encode(spectra, quality)
    state.note(quality, bytes.size <= room)
    if bytes.size <= room { best = Photos { quality, bytes } }
  }

  best
}

// Moves away from its start in strides that double, and once it has overshot, halves what's left.
type Search { next: Int, stride: Int = 1, fitting: Quality = 0, too_high: Int = best_quality + 1 }

fn Search.from(start: Quality) -> Search { Search { next: start } }

fn Search.next_quality(self) -> Quality? {
  if @fitting + 1 >= @too_high { return none }
  if @fitting < @next < @too_high { @next } else { (@fitting + @too_high) / 2 }
}

fn Search.note(edit self, quality: Quality, fits: Bool) {
  if fits {
    (@fitting, @next) = (quality, quality + @stride)
  } else {
    (@too_high, @next) = (quality, quality - @stride)
  }

  @stride *= 2
}
