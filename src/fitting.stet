// Finds the highest quality at which the photographs fit their room.
//
// Coding all the tiles is the slow part, so a search on a sample guesses the quality, and
// `search_from` tries the real tiles around that guess. If that would leave them gray,
// `try_every_quality` makes sure that none fits.
import cursor
import parallel
import ./photo_coding { Quality, Steps, best_quality, steps_at }
import ./photo_encoding
import ./photo_tiles { default_group_size }
import ./transform { Spectrum }

pub data Photos { quality: Quality, bytes: List<u8> }

pub type Room = Int where it >= 0

pub type Fitter {
  pub readonly spectra: List<Spectrum>,
  sample: List<Spectrum>,
  measures: Map<Steps, Measure> = Map(),
}

// The room isn't known until the text is coded. But the sample's search always begins with the same
// qualities, so those are measured meanwhile, as far as `most_room` could need.
pub fn Fitter.new(take spectra: List<Spectrum>, most_room: Room) -> Fitter {
  sample = sample_of(spectra)
  var fitter = Fitter { spectra, sample }, search = Search.above(0, best_quality)
  share = fitter.sample_share(most_room)
  while search.next_quality() is some(quality) and fitter.sample_size(quality, share) > share {
    search.note(quality, fits: false)
  }

  fitter
}

// Returns one for the marked tiles, and one for the rest. They divide this one's sample, since a
// new one could mislead where this one didn't, and then their searches would take much longer.
pub fn Fitter.split(take self, marks: [Bool]) -> (Fitter, Fitter) {
  (marked, rest) = split(take @spectra, marks)
  (marked_sample, rest_sample) = split(take @sample, sample_of(marks))
  (Fitter { spectra: marked, sample: marked_sample }, Fitter { spectra: rest, sample: rest_sample })
}

// The rest are usually most, so they close up where they are.
fn split(take spectra: List<Spectrum>, marks: [Bool]) -> (List<Spectrum>, List<Spectrum>) {
  require marks.size == spectra.size

  var marked = List<Spectrum>(), rest = spectra
  marked.reserve(marks.count(mark => mark))
  for i, mark in marks {
    if mark { marked.push(rest[i]) } else { rest.swap(i - marked.size, i) }
  }

  rest.truncate(rest.size - marked.size)
  (marked, rest)
}

// Finds a quality that fits where the next one up doesn't. It's only 0, which is gray, if no other
// fits.
pub fn Fitter.fit(edit self, room: Room) -> Photos {
  claim result.bytes.size <= room

  @improve_on(0, best_quality, room) else Photos { quality: 0, bytes: [] }
}

// The tiles can already have the quality `floor`, and this looks for a better one, up to `ceiling`.
// It may return none if the next one up doesn't fit, but from a floor of 0, only if none does.
pub fn Fitter.improve_on(edit self, floor: Quality, ceiling: Quality, room: Room) -> Photos? {
  claim if result is some(found) {
    found.bytes.size <= room and floor < found.quality <= ceiling
  }

  guess = @aim(Search.above(floor, ceiling), @sample_share(room))
  found = @search_from(guess, room)
  if found is none and floor == 0 { try_every_quality(@spectra, ceiling, room) } else { found }
}

// Codes all the tiles at each quality that the search asks for, and returns the best that fit.
fn Fitter.search_from(edit self, start: Search, room: Room) -> Photos? {
  claim if result is some(found) {
    found.bytes.size <= room and start.fitting < found.quality < start.too_high
  }

  var search = start, best: Photos? = none, is_first_try = true
  while search.next_quality() is some(quality) {
    bytes = photo_tiles.encode(@spectra, quality)
    search.note(quality, bytes.size <= room)

    // Any sample can mislead, and the first try shows by how much.
    if is_first_try and not @sample.is_empty() {
      share = i128(room) * @sample_size(quality, Int.max_value()) / bytes.size
      search = @aim(search, Int(min(share, room)))
    }

    is_first_try = false
    if bytes.size <= room { best = Photos { quality, bytes } }
  }

  best
}

// Moves away from its start in strides that double, and once it has overshot, halves what's left.
type Search { next: Int, stride: Int = 1, fitting: Quality, too_high: Int }

// It starts at the ceiling.
fn Search.above(floor: Quality, ceiling: Quality) -> Search {
  Search { next: ceiling, fitting: floor, too_high: ceiling + 1 }
}

fn Search.next_quality(self) -> Quality? {
  if @fitting + 1 >= @too_high { return none }
  if @fitting < @next < @too_high { @next } else { (@fitting + @too_high) / 2 }
}

fn Search.note(edit self, quality: Quality, fits: Bool) {
  if fits {
    (@fitting, @next) = (quality, quality + @stride)
  } else {
    (@too_high, @next) = (quality, quality - @stride)
  }

  @stride *= 2
}

// A sample takes short runs of tiles, since each tile is predicted from the one before.
const sample_run = 8
const sample_period = 16 * sample_run

// Each period's run is further round by the golden ratio. If it kept its place, then at some widths
// the whole sample would come from one strip of the picture.
fn sample_of<T: Copy>(items: [T]) -> List<T> {
  var sample = List<T>(), turn = u32(0)
  for period in items.chunks(sample_period) {
    run = (Int(turn) * period.size.ceil_div(sample_run)) >> 32
    sample.extend(period.chunk_up_to(run, sample_run))
    turn +%= 0x9e37_79b9
  }

  sample
}

fn Fitter.sample_share(self, room: Room) -> Room {
  if @spectra.is_empty() { 0 } else { Int(i128(room) * @sample.size / @spectra.size) }
}

// If the answer is more than `enough`, the real size may be more still.
fn Fitter.sample_size(edit self, quality: Quality, enough: Room) -> Size {
  edit known = @measures.get_or_insert(steps_at(quality), Measure { size: 0, is_whole: false })
  if not known.is_whole and known.size <= enough { known = measure(@sample, quality, enough) }
  known.size
}

// Has a search go on from where it would end for the sample, if that had `share` bytes.
fn Fitter.aim(edit self, state: Search, share: Room) -> Search {
  var estimate = state
  while estimate.next_quality() is some(quality) {
    estimate.note(quality, @sample_size(quality, share) <= share)
  }

  Search { ..state, next: max(estimate.fitting, state.fitting + 1), stride: 1 }
}

// The size that `photo_tiles.encode` would give. If it isn't whole, the real one is at least this.
data Measure { size: Size, is_whole: Bool }

// It stops early if the size is clearly more than `enough`.
fn measure(
  spectra: [Spectrum],
  quality: Quality,
  enough: Int,
  group_size: Size = default_group_size,
) -> Measure {
  require quality > 0, enough >= 0

  streams = parallel.filled_by(spectra.size.ceil_div(group_size), group => {
    part = spectra.chunk_up_to(group, group_size)
    share = i128(enough) * part.size / spectra.size
    photo_encoding.encode_up_to(part, quality, Int(min(share + share / 4, Int.max_value())))
  })

  var out = List<u8>()
  for (stream, _) in streams { cursor.put_length_prefixed(edit out, stream) }
  is_whole = streams.all(((_, is_whole)) => is_whole)
  if is_whole or out.size > enough { return Measure { size: out.size, is_whole } }
  Measure { size: photo_tiles.encode(spectra, quality, group_size).size, is_whole: true }
}

// The bytes that a quality has taken so far.
data Trial { quality: Quality, size: Size = 0 }

// A lower quality can take more bytes, when many averages are about halfway between two steps, so a
// search can miss the ones that fit. This tries them all side by side, a group at a time, and each
// drops out once it has taken too much.
fn try_every_quality(spectra: [Spectrum], ceiling: Quality, room: Room) -> Photos? {
  claim if result is some(found) { found.bytes.size <= room and 0 < found.quality <= ceiling }

  var trials = List.filled_by(ceiling, i => Trial { quality: i + 1 })
  trials.truncate(trials.partition_point(trial => least_size(spectra, trial.quality) <= room))
  for group in spectra.chunks(default_group_size) {
    trials.parallel_each((_, edit trial) => {
      trial.size += photo_tiles.encode(group, trial.quality).size
    })

    trials.retain(trial => trial.size <= room)
  }

  quality = try trials.last()?.quality
  bytes = photo_tiles.encode(spectra, quality)
  if bytes.size <= room { Photos { quality, bytes } } else { none }
}

// The tiles take at least this much, which is quick to count and never falls as the quality rises.
fn least_size(spectra: [Spectrum], quality: Quality) -> Int {
  signs = parallel.filled_by(spectra.size.ceil_div(default_group_size), group => {
    photo_encoding.count_signs(spectra.chunk_up_to(group, default_group_size), quality)
  })

  signs.sum() / 8
}
