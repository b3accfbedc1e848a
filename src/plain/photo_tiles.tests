// The part of a packed file that depends on the quality. The photographic tiles are coded in groups
// that each start afresh, so that cores can share the work.
import cursor
import parallel
import ./coder { Coder, Damaged, Decoder, Encoder, even_odds }
import ../layout { Layout }
import ./photo_coding { Quality }
import ../picture { Tile, rgba, tile_area }
import ./picture as whole { Picture }
import ./transform { Spectrum }

const default_group_size = 256

// This stands in for a photograph that was left out.
const placeholder: Tile = [rgba(128, 128, 128); tile_area]

// The transform is done once, however many qualities are tried.
pub fn spectra_of(image: Picture, layout: Layout) -> List<Spectrum> {
  parallel.map(layout.indexes_of(:photo), index => transform.spectrum_of(image.tiles[index]))
}

pub fn encode(
  spectra: [Spectrum],
  quality: Quality,
  group_size: Size = default_group_size,
) -> List<u8> {
  if quality == 0 { return [] }
  streams = parallel.filled_by(spectra.size.ceil_div(group_size), group => {
    var encoder = Encoder.new(), model = photo_coding.Model.new(quality)
    for spectrum in spectra.chunk_up_to(group, group_size) {
      model.encode_tile(edit encoder, spectrum)
    }

    encoder.finish()
  })

  var out = List<u8>()
  for stream in streams { cursor.put_length_prefixed(edit out, stream) }
  out
}

// What comes before the edged tiles' groups.
pub fn edged_head(quality: Quality, is_edged: [Bool]) -> List<u8> {
  var encoder = Encoder.new(), out: List<u8> = [u8(quality)]
  _ = code_marks(edit encoder, is_edged)
  cursor.put_length_prefixed(edit out, encoder.finish())
  out
}

// Fills in the photographic tiles and their copies, and leaves the exact ones alone.
pub fn decode(
  edit input: cursor.Cursor,
  layout: Layout,
  quality: Quality,
  has_edged: Bool,
  edit image: Picture,
) {
  var rest = layout.indexes_of(:photo)
  if has_edged {
    edged_quality = Quality.of(input.u8()) else fail Damaged {}
    var decoder = Decoder.new(input.length_prefixed()), edged = List<Size>()
    marks = code_marks(edit decoder, List.filled(rest.size, false))
    decoder.check_at_end()
    for i, index in replace(edit rest, []) {
      if marks[i] { edged.push(index) } else { rest.push(index) }
    }

    decode_tiles(edit input, edged, edged_quality, edit image)
  }

  decode_tiles(edit input, rest, quality, edit image)
  for index, choice in layout.choices {
    if choice is :repeated(source) and not layout.is_exact(index) {
      image.tiles[index] = image.tiles[source]
    }
  }
}

// Says which photographs are edged. Each mark has odds that depend on the one before.
fn code_marks(edit coder: any Coder, marks: [Bool]) -> List<Bool> {
  var odds = [even_odds; 2], coded = List<Bool>()
  for mark in marks {
    coded.push(coder.code_bit(edit odds[Int(coded.last() else false)], mark))
  }

  coded
}

fn decode_tiles(
  edit input: cursor.Cursor,
  indexes: [Size],
  quality: Quality,
  edit image: Picture,
  group_size: Size = default_group_size,
) {
  if quality == 0 {
    for index in indexes { image.tiles[index] = placeholder }
  } else {
    var streams = List<[u8]>()
    for _ in 0..indexes.size.ceil_div(group_size) { streams.push(input.length_prefixed()) }
    groups = parallel.filled_by(streams.size, group => {
      decode_group(streams[group], indexes.chunk_up_to(group, group_size).size, quality)
    })

    for i, index in indexes { image.tiles[index] = groups[i / group_size][i % group_size] }
  }
}

fn decode_group(stream: [u8], count: Size, quality: Quality) -> List<Tile> {
  var decoder = Decoder.new(stream), model = photo_coding.Model.new(quality)
  tiles = List.filled_by(count, _ => transform.tile_of(model.decode_tile(edit decoder)))
  decoder.check_at_end()
  tiles
}
