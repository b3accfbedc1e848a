// Lowers the quality of the photographs until they fit.
import ./photo_coding { Quality, Steps, best_quality, steps_at }
import ./photo_tiles { Measure }
import ./transform { Spectrum }

pub data Photos { quality: Quality, bytes: List<u8> }

pub type Room = Int where it >= 0

// A sample takes short runs of tiles, since each tile is predicted from the one before.
const sample_run = 8
const sample_period = 16 * sample_run

// Coding all the tiles is the slow part, so a search on a sample says where to start.
pub type Fitter {
  pub readonly spectra: List<Spectrum>,
  sample: List<Spectrum>,
  measures: Map<Steps, Measure> = Map(),
}

fn sample_of<T: Copy>(items: [T]) -> List<T> {
  var sample = List<T>()
  for period in items.chunks(sample_period) { sample.extend(period.first_items(sample_run)) }
  sample
}

// The room isn't known until the text is coded. But the sample's search always begins with the same
// qualities, so those are measured meanwhile, as far as `most_room` could need.
pub fn Fitter.new(take spectra: List<Spectrum>, most_room: Room) -> Fitter {
  sample = sample_of(spectra)
  var fitter = Fitter { spectra, sample }, search = Search.above(0, best_quality)
  while search.next_quality() is some(quality) and not fitter.sample_fits(quality, most_room) {
    search.note(quality, fits: false)
  }

  fitter
}

fn Fitter.sample_fits(edit self, quality: Quality, room: Room) -> Bool {
  share = if @spectra.is_empty() { 0 } else { Int(i128(room) * @sample.size / @spectra.size) }
  edit measure = @measures.get_or_insert(steps_at(quality), Measure { size: 0, is_whole: false })
  if not measure.is_whole and measure.size <= share {
    measure = photo_tiles.measure(@sample, quality, share)
  }

  measure.size <= share
}

// Returns one for the marked tiles, and one for the rest. They divide this one's sample, since a
// new one could mislead where this one didn't, and then their searches would take much longer.
pub fn Fitter.split(take self, marks: [Bool]) -> (Fitter, Fitter) {
  (marked, rest) = split(take @spectra, marks)
  (marked_sample, rest_sample) = split(take @sample, sample_of(marks))
  (Fitter { spectra: marked, sample: marked_sample }, Fitter { spectra: rest, sample: rest_sample })
}

// The rest are usually most, so they close up where they are.
fn split(take spectra: List<Spectrum>, marks: [Bool]) -> (List<Spectrum>, List<Spectrum>) {
  require marks.size == spectra.size

  var marked = List<Spectrum>(), rest = spectra
  marked.reserve(marks.count(mark => mark))
  for i, mark in marks {
    if mark { marked.push(rest[i]) } else { rest.swap(i - marked.size, i) }
  }

  rest.truncate(rest.size - marked.size)
  (marked, rest)
}

// Finds a quality that fits where the next one up doesn't.
pub fn Fitter.fit(edit self, room: Room) -> Photos {
  claim result.bytes.size <= room

  @fit_above(0, best_quality, room) else Photos { quality: 0, bytes: [] }
}

// The same, above `floor` and up to `ceiling`. Returns none if the first of those doesn't fit.
pub fn Fitter.fit_above(edit self, floor: Quality, ceiling: Quality, room: Room) -> Photos? {
  claim if result is some(found) {
    found.bytes.size <= room and floor < found.quality <= ceiling
  }

  var estimate = Search.above(floor, ceiling)
  while estimate.next_quality() is some(quality) {
    estimate.note(quality, @sample_fits(quality, room))
  }

  start = Search { ..Search.above(floor, ceiling), next: max(estimate.fitting, floor + 1) }
  search(@spectra, room, start)
}

fn search(spectra: [Spectrum], room: Room, start: Search) -> Photos? {
  claim if result is some(found) {
    found.bytes.size <= room and start.fitting < found.quality < start.too_high
  }

  var best: Photos? = none, state = start
  while state.next_quality() is some(quality) {
    bytes = photo_tiles.encode(spectra, quality)
    state.note(quality, bytes.size <= room)
    if bytes.size <= room { best = Photos { quality, bytes } }
  }

  best
}

// Moves away from its start in strides that double, and once it has overshot, halves what's left.
type Search { next: Int, stride: Int = 1, fitting: Quality, too_high: Int }

// It starts at the ceiling.
fn Search.above(floor: Quality, ceiling: Quality) -> Search {
  Search { next: ceiling, fitting: floor, too_high: ceiling + 1 }
}

fn Search.next_quality(self) -> Quality? {
  if @fitting + 1 >= @too_high { return none }
  if @fitting < @next < @too_high { @next } else { (@fitting + @too_high) / 2 }
}

fn Search.note(edit self, quality: Quality, fits: Bool) {
  if fits {
    (@fitting, @next) = (quality, quality + @stride)
  } else {
    (@too_high, @next) = (quality, quality - @stride)
  }

  @stride *= 2
}
