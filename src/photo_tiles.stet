// The part of a packed file that depends on the quality. The photographic tiles are coded in groups
// that each start afresh, so that cores can share the work.
import cursor
import parallel
import ./coder { Decoder }
import ./photo_coding { Quality }
import ./photo_encoding
import ./picture { Color, Tile, rgba, tile_area }
import ./transform { Spectrum }

pub const default_group_size = 256

// This stands in for a photograph that was left out.
pub const placeholder: Color = rgba(128, 128, 128)

// The transform is done once, however many qualities are tried.
pub fn spectra_of(photos: [Tile]) -> List<Spectrum> { parallel.map(photos, transform.spectrum_of) }

pub fn encode(
  spectra: [Spectrum],
  quality: Quality,
  group_size: Size = default_group_size,
) -> List<u8> {
  if quality == 0 { return [] }
  streams = parallel.filled_by(spectra.size.ceil_div(group_size), group => {
    photo_encoding.encode(spectra.chunk_up_to(group, group_size), quality)
  })

  var out = List<u8>()
  for stream in streams { cursor.put_length_prefixed(edit out, stream) }
  out
}

// The size that `encode` would give. If it isn't whole, the real one is at least this.
pub data Measure { size: Size, is_whole: Bool }

// It stops early if the size is clearly more than `enough`.
pub fn measure(
  spectra: [Spectrum],
  quality: Quality,
  enough: Int,
  group_size: Size = default_group_size,
) -> Measure {
  require quality > 0, enough >= 0

  streams = parallel.filled_by(spectra.size.ceil_div(group_size), group => {
    part = spectra.chunk_up_to(group, group_size)
    share = i128(enough) * part.size / spectra.size
    photo_encoding.encode_up_to(part, quality, Int(min(share + share / 4, Int.max_value())))
  })

  var out = List<u8>()
  for (stream, _) in streams { cursor.put_length_prefixed(edit out, stream) }
  is_whole = streams.all(((_, is_whole)) => is_whole)
  if is_whole or out.size > enough { return Measure { size: out.size, is_whole } }
  Measure { size: encode(spectra, quality, group_size).size, is_whole: true }
}

// Splits off the streams of the groups.
pub fn read(
  edit input: cursor.Cursor,
  count: Size,
  quality: Quality,
  group_size: Size = default_group_size,
) -> List<[u8]> {
  require group_size > 0
  claim if succeeds { result.size <= count.ceil_div(group_size) }

  var streams = List<[u8]>()
  if quality == 0 { return streams }
  for _ in 0..count.ceil_div(group_size) { streams.push(input.length_prefixed()) }
  streams
}

pub fn decode_group(stream: [u8], count: Size, quality: Quality) -> List<Tile> {
  var decoder = Decoder.new(stream), model = photo_coding.Model.new(quality)
  var tiles = List.filled(count, [Color(0); tile_area])
  for edit tile in tiles { model.decode_tile(edit decoder, edit tile) }
  decoder.check_at_end()
  tiles
}
