// The part of a packed file that depends on the quality. The photographic tiles are coded in groups
// that each start afresh, so that cores can share the work.
//
// If edged tiles have a quality of their own, their part comes first, and the groups of the rest
// follow it. That part has:
//
//   1 byte  their quality
//   …       a stream that marks each photograph as edged or not, with its size before it
//   …       their groups
import cursor
import parallel
import ./coder { Coder, Damaged, Decoder, Encoder, Odds, even_odds }
import ./photo_coding { Quality }
import ./photo_encoding
import ./picture { Color, Tile, rgba, tile_area }
import ./transform { Spectrum }

pub const default_group_size = 256

// This stands in for a photograph that was left out.
pub const placeholder: Color = rgba(128, 128, 128)

// The transform is done once, however many qualities are tried.
pub fn spectra_of(photos: [Tile]) -> List<Spectrum> { parallel.map(photos, transform.spectrum_of) }

pub fn encode(
  spectra: [Spectrum],
  quality: Quality,
  group_size: Size = default_group_size,
) -> List<u8> {
  if quality == 0 { return [] }
  streams = parallel.filled_by(spectra.size.ceil_div(group_size), group => {
    photo_encoding.encode(spectra.chunk_up_to(group, group_size), quality)
  })

  var out = List<u8>()
  for stream in streams { cursor.put_length_prefixed(edit out, stream) }
  out
}

pub fn edged_part(quality: Quality, marks: [u8], groups: [u8]) -> List<u8> {
  var part: List<u8> = [u8(quality)]
  cursor.put_length_prefixed(edit part, marks)
  part.extend(groups)
  part
}

// The bytes that the edged tiles' part takes besides its groups, which is the size of a part that
// has none. It's the same at every quality.
pub fn edged_overhead(marks: [u8]) -> Size { edged_part(0, marks, groups: []).size }

// There's a mark for each photograph.
pub fn encode_marks(is_edged: [Bool]) -> List<u8> {
  var encoder = Encoder.new(), model = MarkModel {}
  for mark in is_edged { _ = model.code(edit encoder, mark) }
  encoder.finish()
}

// Words run across several tiles, so each mark is predicted from the one before.
type MarkModel { odds: [Odds; 2] = [even_odds; 2], last: Bool = false }

fn MarkModel.code(edit self, edit coder: any Coder, mark: Bool) -> Bool {
  @last = coder.code_bit(edit @odds[Int(@last)], mark)
  @last
}

fn decode_marks(stream: [u8], count: Size) -> List<Bool> {
  var decoder = Decoder.new(stream), model = MarkModel {}, marks = List.filled(count, false)
  for edit mark in marks { mark = model.code(edit decoder, false) }
  decoder.check_at_end()
  marks
}

pub data Group { stream: [u8], count: Size, quality: Quality }
pub data Place { group: Size, position: Size }

// The groups are in the order of their first tiles, which is the order that unpacking needs them
// in. Each photograph has a place in one, unless it was left out.
pub data Stored { groups: List<Group>, places: List<Place?> }

// Splits off the streams of the groups. If `has_edged`, then `quality` is that of the rest.
pub fn read(
  edit input: cursor.Cursor,
  count: Size,
  quality: Quality,
  has_edged: Bool,
  group_size: Size = default_group_size,
) -> Stored {
  require group_size > 0

  edged_quality = if has_edged { Quality.of(input.u8()) else fail Damaged {} } else { 0 }
  is_edged = if has_edged {
    decode_marks(input.length_prefixed(), count)
  } else {
    List.filled(count, false)
  }

  edged_count = is_edged.count(mark => mark)
  var edged = Series.read(edit input, edged_count, edged_quality, group_size)
  var rest = Series.read(edit input, count - edged_count, quality, group_size)
  var groups = List<Group>(), places = List<Place?>()
  for mark in is_edged {
    places.push(if mark { edged.next_place(edit groups) } else { rest.next_place(edit groups) })
  }

  Stored { groups, places }
}

// The groups that have one quality. `waiting` are those that haven't begun.
type Series {
  waiting: Deque<Group>,
  next: Place = Place { group: 0, position: 0 },
  group_size: Size = 0,  // of the one that began last
}

fn Series.read(
  edit input: cursor.Cursor,
  count: Size,
  quality: Quality,
  group_size: Size,
) -> Series {
  require group_size > 0

  var waiting = Deque<Group>(), left = if quality == 0 { 0 } else { count }
  while left > 0 {
    waiting.push_back(Group {
      stream: input.length_prefixed(),
      count: min(left, group_size),
      quality,
    })

    left -= min(left, group_size)
  }

  Series { waiting }
}

// If the next tile begins a group, that's added to `begun`.
fn Series.next_place(edit self, edit begun: List<Group>) -> Place? {
  if @next.position >= @group_size {
    group = try @waiting.pop_front()
    (@next, @group_size) = (Place { group: begun.size, position: 0 }, group.count)
    begun.push(group)
  }

  place = @next
  @next.position += 1
  place
}

pub fn Group.decode(self) -> List<Tile> {
  var decoder = Decoder.new(@stream), model = photo_coding.Model.new(@quality)
  var tiles = List.filled(@count, [Color(0); tile_area])
  for edit tile in tiles { model.decode_tile(edit decoder, edit tile) }
  decoder.check_at_end()
  tiles
}
