// Turns a packed file into a PNG on all cores, and holds only a few strips of it at a time.
//
// Text is the slow part, since each tile depends on those before it. So one core decodes all of it,
// while the others decode photographs and compress strips, and one more passes those on in order.
import tasks
import ./coder { Damaged }
import ./exact_tiles { TextReader }
import ./packing { Contents }
import ./photo_tiles
import ./picture { Tile, View, tile_side }
import ./png/writer { Strip }
import ./png/zlib { Adler }

// Tests make these small.
pub data Limits {
  strip_tiles: Size = 200,  // A strip has about this many, unless one band has more.

  // These limit how far each stage gets ahead of the next.
  max_text_tiles_waiting: Size = 2048,
  max_groups_ahead: Size = 5,
  max_strips_waiting: Size = 48,
} where strip_tiles > 0, max_strips_waiting > 0

// The groups of photographs that a strip shows, and how many groups have begun by its end.
type Need { groups: List<Size>, groups_so_far: Size }

type Photos = Frozen<List<Tile>>

type Job =
  | decode_photos(group: Size)
  | compress(number: Size, text: List<Tile>, photos: Map<Size, Photos>)

pub type Progress {
  limits: Limits,
  strip_size: Size,
  needs: List<Need>,
  last_uses: List<Size>,  // the last strip that needs each group of photographs
  text: Deque<List<Tile>> = Deque(),
  text_tiles_waiting: Size = 0,
  photos: Map<Size, Photos> = Map(),
  next_group: Size = 0,
  next_strip: Size = 0,
  finished: Map<Size, Strip> = Map(),
  passed_on: Size = 0,
  is_damaged: Bool = false,
  all_text: ProofOnly<List<List<Tile>>> = proof_only([]),  // what has been added for each strip
}
  claim @next_strip <= @all_text.size and @text.items() == @all_text[@next_strip..]

  // However slowly they're written, only a few strips are held.
  claim @next_strip <= @passed_on + @limits.max_strips_waiting
  claim every method except [add_text] { @all_text == old @all_text }

pub locked port Board = Progress {
  tiles_per_strip,
  add_text,
  add_photos,
  add_strip,
  give_up,
  next_step,
  next_strips,
}

const has_work = tasks.Notify.new()
const has_strips = tasks.Notify.new()

pub fn Progress.new(contents: Contents, limits: Limits = Limits {}) -> Progress {
  strip_size = limits.strip_tiles.round_up(contents.grid.columns())
  var needs = List<Need>()
  var last_uses = List<Size>.filled(contents.photo_groups.size, 0)
  var started = 0
  for first in 0..contents.layout.choices.size by strip_size {
    var groups = List<Size>()
    for index in first..min(first + strip_size, contents.layout.choices.size) {
      group = contents.photo_place_of(index)?.group else continue
      if group >= started or last_uses[group] < needs.size { groups.push(group) }
      (last_uses[group], started) = (needs.size, max(started, group + 1))
    }

    needs.push(Need { groups, groups_so_far: started })
  }

  Progress { limits, strip_size, needs, last_uses }
}

fn Progress.tiles_per_strip(self) -> Size { @strip_size }

// Returns false if damage has been found, since nothing would take the text away then.
fn Progress.add_text(edit self, take tiles: List<Tile>) -> Bool {
  claim @all_text == if result { old @all_text + [old tiles] } else { old @all_text }

  if @is_damaged { return false }
  @all_text = proof_only(@all_text + [tiles])
  @text_tiles_waiting += tiles.size
  @text.push_back(tiles)
  has_work.wake_one()
  true
}

fn Progress.add_photos(edit self, group: Size, take tiles: Photos) { @photos[group] = tiles }

fn Progress.add_strip(edit self, number: Size, take strip: Strip) {
  claim @finished.get(number) == old strip

  @finished[number] = strip
  if number == @passed_on { has_strips.wake_all() }
}

fn Progress.give_up(edit self) {
  @is_damaged = true
  has_work.wake_all()
  has_strips.wake_all()
}

type Step = run(Job) | stop

// Returns none if there's nothing to do yet. The core that decodes text only helps when it's ahead.
fn Progress.next_step(edit self, is_helping: Bool) -> Step? {
  // Each strip is handed out once, with its own text.
  claim if result is some(:run(:compress(number, text, _))) {
    number == old @next_strip and @next_strip == number + 1 and text == @all_text[number]
  } else {
    @next_strip == old @next_strip
  }

  if @is_damaged or @next_strip == @needs.size { return :stop }
  if is_helping and @text_tiles_waiting <= @limits.max_text_tiles_waiting { return :stop }
  job = if @can_compress() {
    @start_strip()
  } else if @can_decode_photos() {
    @next_group += 1
    Job.decode_photos(@next_group - 1)
  } else {
    return none
  }

  if @next_strip == @needs.size or @can_compress() or @can_decode_photos() { has_work.wake_all() }
  :run(job)
}

fn Progress.can_compress(self) -> Bool {
  not @text.is_empty()
    and @next_strip < @passed_on + @limits.max_strips_waiting
    and @needs[@next_strip].groups.all(group => @photos.has(group))
}

fn Progress.can_decode_photos(self) -> Bool {
  @next_group < min(@needs[@next_strip].groups_so_far + @limits.max_groups_ahead, @last_uses.size)
}

fn Progress.start_strip(edit self) -> Job {
  proved require @next_strip < @passed_on + @limits.max_strips_waiting
  claim result is :compress(number, text, _)
    and number == old @next_strip
    and text == @all_text[number]
  claim @next_strip == old @next_strip + 1

  text = @text.pop_front() else panic("it can be compressed")
  if @text_tiles_waiting > @limits.max_text_tiles_waiting { has_work.wake_all() }
  @text_tiles_waiting -= text.size
  var photos = Map<Size, Photos>()
  for group in @needs[@next_strip].groups {
    photos[group] = @photos.get(group) else panic("it can be compressed")
    if @last_uses[group] == @next_strip { _ = @photos.swap_remove(group) }
  }

  @next_strip += 1
  :compress(@next_strip - 1, text, photos)
}

type Delivery = strips(List<Strip>) | all_done | damaged

fn Progress.next_strips(edit self) -> Delivery? {
  // Strips are passed on in order, and it's only done once they all have been.
  claim if result is some(:strips(strips)) {
    @passed_on == old @passed_on + strips.size
      and every i, strip in strips { (old @finished).get(old @passed_on + i) == strip }
  } else {
    @passed_on == old @passed_on
  }

  claim if result is some(:all_done) { @passed_on == @needs.size and not @is_damaged }

  if @is_damaged { return :damaged }
  if @passed_on == @needs.size { return :all_done }
  if @next_strip >= @passed_on + @limits.max_strips_waiting and @finished.has(@passed_on) {
    has_work.wake_all()
  }

  var strips = List<Strip>()
  while @finished.swap_remove(@passed_on) is some(strip) {
    invariant every later: Size {
      if later >= @passed_on { @finished.get(later) == (old @finished).get(later) }
    }

    strips.push(strip)
    @passed_on += 1
  }

  if strips.is_empty() { none } else { :strips(strips) }
}

// Each core but one calls this, and just one of them decodes the text.
pub fn work(contents: Contents, decodes_text: Bool) {
  {
    if decodes_text { decode_text(contents, Board.tiles_per_strip()) }
    do_jobs(contents, is_helping: false)
  } catch Damaged(_) {
    Board.give_up()
  }
}

fn decode_text(contents: Contents, strip_size: Size) {
  // Each strip's text is added in turn.
  claim before Board.add_text(text) {
    is_next_text(text, contents, strip_size, Board.add_text.calls.size)
  }

  layout = contents.layout
  var reader = TextReader.new(contents.grid, layout, contents.text_streams), first: Size = 0
  while first < layout.choices.size {
    invariant reader.whole(layout) == contents.exact_tiles()
    invariant first == min(Board.add_text.calls.size * strip_size, layout.choices.size)

    end = min(first + strip_size, layout.choices.size)
    if not Board.add_text(reader.read_strip(layout, first, end)) { fail Damaged {} }
    do_jobs(contents, is_helping: true)
    first = end
  }
}

fn do_jobs(contents: Contents, is_helping: Bool) {
  // A strip is handed back under its own number.
  claim before Board.add_strip(number, strip) {
    last strip_of(_, _, made, _, _) returned made_strip and made == number and made_strip == strip
  }

  while has_work.wait_for_item(() => Board.next_step(is_helping)) is :ok(:run(job)) {
    match job {
      :decode_photos(group) => Board.add_photos(group, Frozen.of(contents.decode_photos(group)))
      :compress(number, text, photos) =>
        Board.add_strip(number, strip_of(contents, Board.tiles_per_strip(), number, text, photos))
    }
  }
}

fn strip_of(
  contents: Contents,
  strip_size: Size,
  number: Size,
  text: [Tile],
  photos: Map<Size, Photos>,
) -> Strip {
  (grid, first) = (contents.grid, number * strip_size)
  views = views_of(contents, first, min(first + strip_size, grid.tile_count()), text, photos)
  top = first / grid.columns() * tile_side
  writer.strip_of(grid, min(views.size / grid.columns() * tile_side, grid.height - top), views)
}

// These are the text tiles and their copies from `first` up to `end`, unless the text is damaged.
spec fn is_text_of(text: [Tile], contents: Contents, first: Size, end: Size) -> Bool {
  first <= end <= contents.layout.choices.size
    and contents.exact_tiles() is some(tiles)
    and text == exact_tiles.text_between(contents.layout, tiles, first, end)
}

spec fn is_next_text(text: [Tile], contents: Contents, strip_size: Int, number: Int) -> Bool {
  (first, count) = (number * strip_size, contents.layout.choices.size)
  contents.exact_tiles() is none
    or (0 <= first < count
      and 0 <= strip_size
      and is_text_of(text, contents, first, min(first + strip_size, count)))
}

fn views_of(
  contents: Contents,
  first: Size,
  end: Size,
  text: [Tile],
  photos: Map<Size, Photos>,
) -> List<View> {
  require first <= end <= contents.layout.choices.size

  // Each exact tile is back in its place.
  claim result.size == end - first
  claim if is_text_of(text, contents, first, end) and contents.exact_tiles() is some(tiles) {
    every i, view in result {
      if contents.layout.is_exact(first + i) { view.shows(tiles[first + i]) }
    }
  }

  layout = contents.layout
  var views = List<View>(), text_done: Size = 0
  for index in first..end {
    invariant views.size == index - first
    invariant if is_text_of(text, contents, first, end) and contents.exact_tiles() is some(tiles) {
      text_done == exact_tiles.text_between(layout, tiles, first, index).size
        and every i, view in views {
          if layout.is_exact(first + i) { view.shows(tiles[first + i]) }
        }
    }

    proof if contents.exact_tiles() is some(tiles) {
      exact_tiles.text_only_grows(layout, tiles, first, index + 1, end)
    }

    views.push(match layout.choices[layout.original(index)] {
      :flat(color) => :flat(color)
      :photo if contents.photo_place_of(index) is some(place) => {
        :photo((photos.get(place.group) else panic("the strip needs it")).value[place.position])
      }
      :photo => :flat(photo_tiles.placeholder)
      :text | :repeated(_) => {
        text_done += 1
        :exact(text[text_done - 1])
      }
    })
  }

  views
}

// The one other core calls this, which passes `add` the PNG a piece at a time.
pub fn pass_on<E>(contents: Contents, add: fn([u8]) fails E | Damaged) {
  var sums = Adler.new()
  add(writer.head(contents.grid))
  loop {
    :ok(delivery) =
      has_strips.wait_for_item(() => Board.next_strips()) else panic("nothing cancels it")
    match delivery {
      :damaged => fail Damaged {}
      :all_done => return add(writer.tail(sums))
      :strips(strips) => for strip in strips {
        sums.append(strip.sums)
        add(strip.chunks)
      }
    }
  }
}
