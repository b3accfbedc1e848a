// The first half of decompressing: turns a deflate stream's bits into literals and matches. That
// needs none of the earlier output, so it can start at any block.
import masks
import ./huffman { Code, Codes, Corrupt, Entry, Mask, literal_mask }
import ./zlib

// A stream has to be followed by this many bytes, which can be anything.
pub const padding = 32

// Each match has two values, its length and then its distance. The literals are followed by
// `padding` too.
pub data Batch { literals: List<u8>, values: List<Value> }
pub data Value { number: u16, literals_before: u16 }

const batch_literals = 1 << 14
const batch_values = 1 << 12

type Place = between_blocks | in_block | at_end

// Positions are counted in bits.
pub type Scanner {
  pub readonly position: Size,
  place: Place = :between_blocks,
  is_last_block: Bool = false,
  lengths: Lengths = Lengths {},
}

// The lengths of the codes for a block's literals and lengths, followed by those for distances.
type Lengths { all: [u8; 320] = [0; 320], literal_count: Size = 0, total: Size = 0 }

pub fn Scanner.at_block(position: Size) -> Scanner { Scanner { position } }

pub fn Scanner.is_at_end(self) -> Bool { @place is :at_end }

// A landmark is the start of a block that has codes of its own, and isn't the last. So its first
// bits are 0, 0 and 1. Its three counts are in their usual ranges too, which makes it easier to
// find.
inline fn landmarks_in(bits: u64) -> u64 {
  four_set = bits & (bits >> 1) & (bits >> 2) & (bits >> 3)
  ~bits & ~(bits >> 1) & (bits >> 2) & ~(four_set >> 4) & ~(four_set >> 9) & (bits >> 16)
}

pub fn Scanner.is_at_landmark(self, stream: [u8]) -> Bool {
  @place is :between_blocks and landmarks_in(peek(stream, @position)) & 1 == 1
}

// A scan goes on until the first landmark at or after `goal`, but stops anywhere soon after
// `limit`.
pub data Task { from: Scanner, goal: Size, limit: Size }
pub data Scanned { start: Size, batches: List<Batch>, after: Scanner }

// Returns none if the bits aren't valid.
pub fn scan(stream: [u8], task: Task) -> Scanned? {
  var lane = Lane.new(task)
  lane.finish(stream)
}

// Each symbol has to wait for the one before, so two scans together take little longer than one.
pub fn scan_both(stream: [u8], tasks: [Task; 2]) -> [Scanned?; 2] {
  var first = Lane.new(tasks[0]), second = Lane.new(tasks[1])
  while first.prepare(stream) and second.prepare(stream) {
    run_both(stream, edit first, edit second)
  }

  [first.finish(stream), second.finish(stream)]
}

// A scan that's under way.
type Lane {
  task: Task,
  scanner: Scanner,
  is_corrupt: Bool = false,
  mask: Mask = literal_mask,
  codes: Codes = Codes.new(),
  has_fixed_codes: Bool = false,
  literals: [u8; batch_literals + 2 * padding] = [0; batch_literals + 2 * padding],
  values: [Value; batch_values + padding] =
    [Value { number: 0, literals_before: 0 }; batch_values + padding],
  literal_count: Size = 0,
  value_count: Size = 0,
  batches: List<Batch> = [],
}

inline fn Lane.new(task: Task) -> Lane {
  var lane = Lane { task, scanner: task.from }
  if task.from.place is :in_block {
    task.from.lengths.apply(edit lane.codes) catch _ { panic("they were valid before") }
  }

  lane
}

fn Lane.finish(edit self, stream: [u8]) -> Scanned? {
  while @prepare(stream) { run_one(stream, edit self) }
  if @is_corrupt { return none }
  @flush()
  Scanned { start: @task.from.position, batches: @batches.take(), after: @scanner }
}

fn Lane.flush(edit self) {
  if @literal_count + @value_count == 0 { return }
  @batches.push(Batch {
    literals: @literals[..@literal_count + padding].list(),
    values: @values[..@value_count].list(),
  })

  (@literal_count, @value_count) = (0, 0)
}

// Does all that the quick loops can't. Returns true if they can go on, and false if the scan is
// over.
inline fn Lane.prepare(edit self, stream: [u8]) -> Bool {
  not @is_corrupt
    and (@advance(stream) catch _ {
      @is_corrupt = true
      false
    })
}

simd fn Lane.advance(edit self, stream: [u8]) -> Bool fails Corrupt {
  loop {
    position = @scanner.position
    if position > end_of(stream) { fail Corrupt {} }
    if @scanner.place is :at_end { return false }

    // A batch never ends between a length and its distance.
    is_full = @literal_count >= batch_literals or @value_count >= batch_values
    if @mask == literal_mask and (is_full or @scanner.place is :between_blocks) {
      if position >= @task.limit or (position >= @task.goal and @scanner.is_at_landmark(stream)) {
        return false
      }

      if is_full { @flush() } else { @start_block(stream) }
      continue
    }

    bits = peek(stream, position)
    if not is_full and @codes.look_up(@mask, bits).bits != 0 { return true }
    entry = @codes.search(@mask, bits)
    @store(entry, bits, @literal_count, @value_count)
    @literal_count += entry.literal_count
    @value_count += entry.value_count
    (@scanner.position, @mask) = (position + entry.bits, entry.next_mask)
    if entry.literal_count + entry.value_count == 0 { @scanner.end_block() }
  }
}

fn Scanner.end_block(edit self) {
  @place = if @is_last_block { :at_end } else { :between_blocks }
}

pub fn end_of(stream: [u8]) -> Size { 8 * (stream.size - padding) }

// Returns at least 57 bits.
inline fn peek(stream: [u8], position: Size) -> u64 {
  stream.load_le64(position / 8) >> (position % 8)
}

fn Lane.start_block(edit self, stream: [u8]) {
  position = @scanner.position
  header = peek(stream, position)
  @scanner.is_last_block = header & 1 == 1
  match (header >> 1) & 3 {
    0 => {
      start = (position + 3).ceil_div(8) + 4
      size = stream.load_le16(start - 4)
      if stream.load_le16(start - 2) != ~size or 8 * (start + size) > end_of(stream) {
        fail Corrupt {}
      }

      if size > 0 {
        @flush()
        @batches.push(Batch { literals: stream[start..start + size + padding].list(), values: [] })
      }

      @scanner.position = 8 * (start + size)
      @scanner.end_block()
    }
    1 => {
      (@scanner.lengths, @scanner.position, @scanner.place) =
        (fixed_lengths, position + 3, :in_block)
      if not replace(edit @has_fixed_codes, true) { fixed_lengths.apply(edit @codes) }
    }
    2 => {
      @scanner.position = @scanner.lengths.read(stream, position)
      @scanner.lengths.apply(edit @codes)
      (@scanner.place, @has_fixed_codes) = (:in_block, false)
    }
    else => fail Corrupt {}
  }
}

const fixed_lengths: Lengths =
  lengths_of(zlib.fixed_literal_lengths, [u8(zlib.fixed_distance_length); 32])

fn lengths_of(literals: [u8], distances: [u8]) -> Lengths {
  var lengths = Lengths { literal_count: literals.size, total: literals.size + distances.size }
  lengths.all[..lengths.total].copy_from(literals + distances)
  lengths
}

fn Lengths.apply(self, edit codes: Codes) {
  codes.set(@all[..@literal_count], @all[@literal_count..@total])
}

// How much of a code's room a symbol takes, out of 2^15.
fn room_for(length: u8) -> Int { ((1 << 15) >> length) % (1 << 15) }

const code_length_order = [16, 17, 18, 0, 8, 7, 9, 6, 10, 5, 11, 4, 12, 3, 13, 2, 14, 1, 15]

// Reads the header of a block that has its own codes, and returns where it ends.
fn Lengths.read(edit self, stream: [u8], start: Size) -> Size {
  header = peek(stream, start)
  @literal_count = Int((header >> 3) & 31) + 257
  @total = @literal_count + Int((header >> 8) & 31) + 1
  count = Int((header >> 13) & 15) + 4
  var code_lengths = [u8(0); 19], code = Code.new()
  for i in 0..count {
    code_lengths[code_length_order[i]] = u8(peek(stream, start + 17 + 3 * i) & 7)
  }

  code.set(code_lengths)

  var table = [(u8(0), u8(0)); 128]
  for rank in 0..code.starts[16] {
    symbol = code.symbols[rank]
    length = code_lengths[symbol]
    for i in 0..128 >> length {
      table[(i << length) + code.codes[rank]] = (u8(symbol), length)
    }
  }

  var position = start + 17 + 3 * count, done: Size = 0, room = 1 << 15
  while done < @total {
    if position > end_of(stream) { fail Corrupt {} }
    bits = peek(stream, position)
    (symbol, length) = table[Int(bits & 127)]
    if length == 0 or (symbol == 16 and done == 0) { fail Corrupt {} }
    position += length
    if symbol < 16 {
      // This ends a search's false alarms early. The whole code is checked later.
      room -= if done < @literal_count { room_for(symbol) } else { 0 }
      if room < 0 { fail Corrupt {} }
      @all[done] = symbol
      done += 1
      continue
    }

    (least, extra_bits) = match symbol {
      16 => (3, 2)
      17 => (3, 3)
      else => (11, 7)
    }

    end = done + least + Int((bits >> length) & ((1 << extra_bits) - 1))
    if end > @total { fail Corrupt {} }
    repeated = if symbol == 16 { @all[done - 1] } else { 0 }
    @all[done..end].fill(repeated)
    (position, done) = (position + extra_bits, end)
  }

  position
}

// The part of a Lane that the quick loops keep in registers.
data Progress { position: Size, mask: Mask, literal_count: Size, value_count: Size }

inline fn Lane.progress(self) -> Progress {
  Progress {
    position: @scanner.position,
    mask: @mask,
    literal_count: @literal_count,
    value_count: @value_count,
  }
}

inline fn Lane.keep(edit self, done: Progress) {
  (@scanner.position, @mask) = (done.position, done.mask)
  (@literal_count, @value_count) = (done.literal_count, done.value_count)
}

inline fn Progress.has_room(self, stream: [u8]) -> Bool {
  @position / 8 + 8 <= stream.size
    and @literal_count < batch_literals
    and @value_count < batch_values
}

simd fn run_one(stream: [u8], edit lane: Lane) {
  var done = lane.progress()
  while done.has_room(stream) and lane.take_three_symbols(stream, edit done) {}
  lane.keep(done)
}

simd fn run_both(stream: [u8], edit first: Lane, edit second: Lane) {
  var a = first.progress(), b = second.progress()
  while a.has_room(stream)
    and first.take_three_symbols(stream, edit a)
    and b.has_room(stream)
    and second.take_three_symbols(stream, edit b) {}

  first.keep(a)
  second.keep(b)
}

// Returns false at a symbol that isn't in the table, whose entry changes nothing.
inline fn Lane.take_three_symbols(edit self, stream: [u8], edit done: Progress) -> Bool {
  bits = peek(stream, done.position)
  after_one = bits >> @take_symbol(bits, edit done)
  after_two = after_one >> @take_symbol(after_one, edit done)
  @take_symbol(after_two, edit done) != 0
}

inline fn Lane.take_symbol(edit self, bits: u64, edit done: Progress) -> u8 {
  entry = @codes.look_up(done.mask, bits)
  @store(entry, bits, done.literal_count, done.value_count)
  done.literal_count += entry.literal_count
  done.value_count += entry.value_count
  (done.position, done.mask) = (done.position + entry.bits, entry.next_mask)
  entry.bits
}

// Literals and matches are too mixed to predict, so each symbol is stored as both, and its entry
// says which one counts.
inline fn Lane.store(edit self, entry: Entry, bits: u64, literal_count: Size, value_count: Size) {
  extra = u16.wrap((bits & ((u64(1) << entry.bits) - 1)) >> entry.code_bits)
  @literals.store_le16(literal_count, entry.payload)
  @values[value_count].number = entry.payload +% extra
  @values[value_count].literals_before = u16(literal_count)
}

// Returns the first landmark in a range. Other bits can look like one by chance, so it's a guess.
pub simd fn find_landmark(stream: [u8], start: Size, end: Size) -> Size? {
  for first in start..min(end, end_of(stream)) by 40 {
    var places = landmarks_in(peek(stream, first)) & ((1 << 40) - 1)
    while places != 0 {
      position = first + masks.first_set_bit(places)
      places = masks.clear_first_set_bit(places)
      if has_complete_length_code(stream, position)
          and position < end
          and has_likely_codes(stream, position) {
        return position
      }
    }
  }

  none
}

// How much of a code's room four lengths of three bits take, out of 128.
const room_taken: List<u16> = List.filled_by(1 << 12, lengths => {
  u16([0, 3, 6, 9].sum(shift => (128 >> ((lengths >> shift) & 7)) % 128))
})

inline fn has_complete_length_code(stream: [u8], position: Size) -> Bool {
  count = Int((peek(stream, position) >> 13) & 15) + 4
  lengths = peek(stream, position + 17) & ((u64(1) << (3 * count)) - 1)
  var room = 0
  for i in 0..5 { room += room_taken[Int((lengths >> (12 * i)) & 0xfff)] }
  room == 128
}

fn has_likely_codes(stream: [u8], position: Size) -> Bool {
  var lengths = Lengths {}
  _ = lengths.read(stream, position) catch _ { return false }
  literals = lengths.all[..lengths.literal_count]
  literals[zlib.end_of_block] > 0 and literals.sum(room_for) == 1 << 15
}
