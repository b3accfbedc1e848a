// Reads the usual kinds of screenshot on all cores, and holds only a few bands of it at a time.
//
// The stream is scanned in pieces (scan_plan.stet), and the rows then pass through four stages in
// stretches: expand, unfilter, prepare and add. All but `prepare` take one stretch at a time, in
// order. A core takes the latest stage that's ready, so a stretch tends to stay in one core's
// cache.
import parallel
import ../picture { Color, Grid, Tile, tile_area, tile_side }
import ./collector { Collector, Part }
import ./expander { Expander }
import ./huffman { Corrupt }
import ./inflate
import ./scan_plan { Plan }
import ./scanner { Batch }
import ./wavefront { Wavefront }
import ./zlib { Adler }

// 8-bit RGB or RGBA rows, which aren't interlaced. `step` is the size of a pixel.
// One color may stand for a transparent pixel.
pub data Rows { grid: Grid, step: Size, transparent: Color? = none } where 3 <= step <= 4

// Tests make these small.
pub data Sizes { piece: Size = 128 << 10, stretch: Size = 160 << 10 }

const max_stretches_held = 6

fn Rows.row_size(self) -> Size { 1 + @step * @grid.width }

// Adds all the picture's tiles to `total`.
pub fn read<T: Collector>(stream: [u8], rows: Rows, sizes: Sizes, take total: T) -> T
    fails Corrupt {
  claim if succeeds { result.count() == result.wanted() }

  row_size = rows.row_size()
  start = inflate.start(stream, Size.of(i128(row_size) * rows.grid.height) else fail Corrupt {})
  stretch_height = tile_side * sizes.stretch.ceil_div(tile_side * row_size)
  shape = Shape { rows, stretch_height, stretch_count: rows.grid.height.ceil_div(stretch_height) }
  piece_bits = 8 * sizes.piece
  var done = parallel.work_through(
    Agenda<T> {
      count: shape.stretch_count,
      plan: Plan.new(start, sizes.piece),
      expander: Expander.new(),
      wavefront: Wavefront.new(rows.grid.width),
      total,
    },
    at_once: 16,
    next: (edit agenda) => agenda.next_job(stream),
    run: (take job) => run(job, stream, piece_bits, shape),
    finish: (edit agenda, take outcome) => {
      agenda.finish(stream, outcome) catch _ { agenda.is_corrupt = true }
    },
  )

  if done.is_corrupt { fail Corrupt {} }
  collected = done.total.take() else panic("no job is running")
  if collected.count() != collected.wanted() { fail Corrupt {} }
  end = done.plan.finished() else panic("it scans until the end")
  if done.sums.checksum() != inflate.checksum_after(stream, end) { fail Corrupt {} }
  collected
}

data Shape { rows: Rows, stretch_height: Size, stretch_count: Size }

fn Shape.height_of(self, number: Size) -> Size {
  min(@stretch_height, @rows.grid.height - number * @stretch_height)
}

// A job takes what it works with out of the agenda, and its outcome brings that back.
type Job<T: Collector> =
  | scan(scan_plan.Job)
  | expand(Size, Expander, List<Batch>)
  | unfilter(Size, Wavefront, List<u8>)
  | prepare(Size, List<u8>, List<Tile>)
  | add(Turn<T>)

// The total, and the part that comes next in it.
type Turn<T: Collector> { total: T, part: T.Prepared }
  claim @part.first() == @total.count()

type Outcome<T: Collector> =
  | scanned(scan_plan.Outcome)
  | expanded(Expander, List<u8>?)
  | unfiltered(Size, Wavefront, List<u8>, List<Tile>)
  | prepared(Adler, T.Prepared)
  | added(T)
  | corrupt

type Agenda<T: Collector> {
  count: Size,
  plan: Plan,
  expander: Expander?,
  wavefront: Wavefront?,
  total: T?,
  to_unfilter: Deque<List<u8>> = Deque(),
  to_prepare: Deque<(Size, List<u8>, List<Tile>)> = Deque(),
  to_add: Map<Size, (Adler, T.Prepared)> = Map(),  // by the first tile's number
  expanded: Size = 0,
  unfiltered: Size = 0,
  added: Size = 0,
  sums: Adler = Adler.new(),
  is_corrupt: Bool = false,
}
  claim every first, entry in @to_add { entry.1.first() == first }

fn Agenda.next_job(edit self, stream: [u8]) -> Job<T>? {
  if @is_corrupt { return none }
  if @total is some(idle) and @to_add.swap_remove(idle.count()) is some((sums, part)) {
    @sums.append(sums)
    return :add(Turn { total: @total.take() else panic("it's there"), part })
  }

  if @to_prepare.pop_front() is some((number, bytes, tiles)) {
    return :prepare(number, bytes, tiles)
  }

  if @wavefront is not none and @to_unfilter.pop_front() is some(bytes) {
    return :unfilter(@unfiltered, @wavefront.take() else panic("it's there"), bytes)
  }

  if @expander is some(idle) and @expanded - @added < max_stretches_held {
    // After the last stretch, this only checks that nothing follows.
    has_work = @plan.has_batches()
      or (if @expanded < @count { not idle.is_starved() } else { not idle.is_drained() })
    if has_work {
      batches = if idle.is_starved() { @plan.take_batches() else [] } else { [] }
      return :expand(@expanded, @expander.take() else panic("it's there"), batches)
    }
  }

  :scan(try @plan.next_job(stream))
}

fn run<T: Collector>(take job: Job<T>, stream: [u8], piece_bits: Size, shape: Shape) -> Outcome<T> {
  rows = shape.rows
  match take job {
    :scan(scan) => :scanned(scan_plan.run(stream, piece_bits, scan))
    :expand(number, idle, batches) => {
      var output = idle
      output.add(batches)
      if number == shape.stretch_count {
        return if output.is_drained() { :expanded(output, none) } else { :corrupt }
      }

      bytes = output.next_stretch(shape.height_of(number) * rows.row_size()) catch _ {
        return :corrupt
      }

      :expanded(output, bytes)
    }
    :unfilter(number, idle, filtered) => {
      height = shape.height_of(number)
      var front = idle, bytes = filtered
      var tiles =
        List.filled(height.ceil_div(tile_side) * rows.grid.columns(), [Color(0); tile_area])
      if not front.fill_bands(rows.step, edit bytes, expander.lead, height, edit tiles) {
        return :corrupt
      }

      :unfiltered(number, front, bytes, tiles)
    }
    :prepare(number, bytes, tiles) => {
      sums = Adler.of(bytes[expander.lead..][..shape.height_of(number) * rows.row_size()])
      first = number * shape.stretch_height / tile_side * rows.grid.columns()
      colored = if rows.transparent is some(color) { with_transparent(tiles, color) } else { tiles }
      :prepared(sums, T.prepare(rows.grid, first, colored))
    }
    :add(turn) => {
      Turn { total: idle, part } = take turn
      var total = idle
      total.add(part)
      :added(total)
    }
  }
}

simd fn with_transparent(take opaque: List<Tile>, color: Color) -> List<Tile> {
  var tiles = opaque
  for edit tile in tiles {
    for edit pixel in tile {
      pixel = if pixel == color { color & 0x00ff_ffff } else { pixel }
    }
  }

  tiles
}

fn Agenda.finish(edit self, stream: [u8], take outcome: Outcome<T>) {
  match take outcome {
    :scanned(scanned) => @plan.finish(stream, scanned)
    :expanded(idle, stretch) => {
      @expander = idle
      @to_unfilter.push_back(stretch else return)
      @expanded += 1
    }
    :unfiltered(number, idle, bytes, tiles) => {
      (@wavefront, @unfiltered) = (idle, number + 1)
      @to_prepare.push_back((number, bytes, tiles))
    }
    :prepared(sums, part) => {
      first = part.first()
      @to_add[first] = (sums, part)
    }
    :added(total) => (@total, @added) = (total, @added + 1)
    :corrupt => fail Corrupt {}
  }
}
