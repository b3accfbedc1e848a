// Shares the scanning of one deflate stream among cores.
//
// The stream is cut into pieces, and a core guesses where each one's first block starts. A guess
// is only used if the scan before it ended exactly there. Otherwise that scan is resumed, so a
// wrong guess costs time and changes nothing else.
import ./huffman { Corrupt }
import ./scanner { Batch, Scanned, Scanner, Task }

// A guess covers the piece with this number and the next.
pub type Job = guess(Size) | resume(Task)
pub type Outcome = guessed(Size, [Scanned?; 2]) | resumed(Scanned?)

pub type Plan {
  pub readonly piece_bits: Size,
  known: Scanner,  // where the scans that have been used ended
  is_resuming: Bool = false,
  is_worth_guessing: Bool = true,
  next_piece: Size = 0,
  guesses: Map<Size, Scanned?> = Map(),
  ready: Deque<List<Batch>> = Deque(),
} where piece_bits > 0

// Scanned pieces take several times their size, so it stays no more than this many ahead.
const max_pieces_ahead = 10

pub fn Plan.new(take start: Scanner, piece_size: Size) -> Plan {
  Plan { piece_bits: 8 * piece_size, known: start }
}

// Returns the scanner once it has reached the end, and all that it scanned has been taken.
pub fn Plan.finished(self) -> Scanner? {
  if @known.is_at_end() and @ready.is_empty() { @known } else { none }
}

pub fn Plan.take_batches(edit self) -> List<Batch>? { @ready.pop_front() }

pub fn Plan.has_batches(self) -> Bool { not @ready.is_empty() }

pub fn Plan.next_job(edit self, stream: [u8]) -> Job? {
  if @known.is_at_end() or @ready.size >= max_pieces_ahead { return none }
  if not @is_resuming and @goal_to_resume(stream) is some(goal) {
    @is_resuming = true
    return :resume(Task { from: @known, goal, limit: @known.position + 2 * @piece_bits })
  }

  @next_piece = max(@next_piece, @known.position / @piece_bits)
  ahead = @next_piece - @known.position / @piece_bits + @ready.size
  is_needed = @next_piece == @known.position / @piece_bits and not @is_resuming
  if not (is_needed or (@is_worth_guessing and ahead < max_pieces_ahead)) { return none }
  if @next_piece * @piece_bits > scanner.end_of(stream) { return none }
  @next_piece += 2
  :guess(@next_piece - 2)
}

// Returns none if a guess may yet go on from where the scans have ended.
fn Plan.goal_to_resume(self, stream: [u8]) -> Size? {
  if not @known.is_at_landmark(stream) { return @known.position }
  piece = @known.position / @piece_bits
  guess = try @guesses.get(piece)
  if guess is some(later) and later.start > @known.position {
    later.start
  } else {
    (piece + 1) * @piece_bits
  }
}

pub fn run(stream: [u8], piece_bits: Size, job: Job) -> Outcome {
  match job {
    :resume(task) => :resumed(scanner.scan(stream, task))
    :guess(piece) => :guessed(
      piece,
      match (task_for(stream, piece, piece_bits), task_for(stream, piece + 1, piece_bits)) {
        (some(first), some(second)) => scanner.scan_both(stream, [first, second])
        (some(first), none) => [scanner.scan(stream, first), none]
        (none, some(second)) => [none, scanner.scan(stream, second)]
        (none, none) => [none, none]
      },
    )
  }
}

fn task_for(stream: [u8], piece: Size, piece_bits: Size) -> Task? {
  end = (piece + 1) * piece_bits
  start = try scanner.find_landmark(stream, piece * piece_bits, end)
  Task { from: Scanner.at_block(start), goal: end, limit: end + 2 * piece_bits }
}

pub fn Plan.finish(edit self, stream: [u8], take outcome: Outcome) fails Corrupt {
  match take outcome {
    :resumed(scanned) => {
      @is_resuming = false
      @accept(stream, scanned else fail Corrupt {})
    }
    :guessed(piece, pair) => {
      var both = pair
      for i in 0..2 { @guesses[piece + i] = both[i].take() }
    }
  }

  while not @is_resuming and not @known.is_at_end() and @known.is_at_landmark(stream) {
    edit guess = @guesses.get(@known.position / @piece_bits) else break
    if guess?.start != @known.position { break }
    @accept(stream, guess.take() else panic("it has a start"))
  }

  piece = @known.position / @piece_bits
  @guesses.retain((number, _) => number >= piece)
}

// Some streams have no landmarks, and searching those would only waste time.
fn Plan.accept(edit self, stream: [u8], take scanned: Scanned) {
  Scanned { batches, after, .. } = take scanned
  (@known, @is_worth_guessing) = (after, after.is_at_landmark(stream))
  @ready.push_back(batches)
}
