// The part of a packed file that doesn't depend on the quality: the layout, and then the text
// tiles. These are coded in groups that each start afresh, so that cores can share the work of
// packing.
import cursor
import parallel
import ./coder { Decoder, Encoder }
import ../layout { Layout }
import ./layout_coding
import ../picture { Grid, tile_area }
import ./picture as whole { Picture }
import ./text_coding

const default_group_size = 4096

// The groups are as even as they can be.
fn text_groups(layout: Layout, group_size: Size) -> List<List<Size>> {
  indexes = layout.indexes_of(:text)
  if indexes.is_empty() { return [] }
  indexes.chunks(indexes.size.ceil_div(indexes.size.ceil_div(group_size)))
    .map(group => group.list())
}

pub fn encode(image: Picture, layout: Layout, group_size: Size = default_group_size) -> List<u8> {
  streams = parallel.map(text_groups(layout, group_size), group => {
    var encoder = Encoder.new(), model = text_coding.Model.new()
    for index in group {
      _ = model.code_tile(edit encoder, image, layout, index) catch _ {
        panic("an encoder only names places that the palette has")
      }
    }

    encoder.finish()
  })

  var out = List<u8>()
  cursor.put_length_prefixed(edit out, layout_coding.encode(image.grid, layout))
  for stream in streams { cursor.put_length_prefixed(edit out, stream) }
  out
}

// Returns a picture that has its flat tiles, text tiles and their copies. The rest are blank.
pub fn decode(
  edit input: cursor.Cursor,
  grid: Grid,
  group_size: Size = default_group_size,
) -> (Picture, Layout) {
  layout = layout_coding.decode(grid, input.length_prefixed())
  var image = Picture { grid, tiles: List.filled(grid.tile_count(), [0; tile_area]) }
  var done: Size = 0
  for group in text_groups(layout, group_size) {
    var decoder = Decoder.new(input.length_prefixed()), model = text_coding.Model.new()
    for index in group {
      fill_and_copy(edit image, layout, done, index)
      image.tiles[index] = model.code_tile(edit decoder, image, layout, index)
      done = index + 1
    }

    decoder.check_at_end()
  }

  fill_and_copy(edit image, layout, done, grid.tile_count())
  (image, layout)
}

// Decodes the flat tiles and the copies in a range. All the text before its end has been decoded.
fn fill_and_copy(edit image: Picture, layout: Layout, start: Size, end: Size) {
  for index in start..end {
    match layout.choices[index] {
      :flat(color) => image.tiles[index] = [color; tile_area]
      :repeated(source) => image.tiles[index] = image.tiles[source]
      :text | :photo => {}
    }
  }
}
