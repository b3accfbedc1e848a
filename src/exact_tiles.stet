// The part of a packed file that doesn't depend on the quality: the layout, and then the text
// tiles. These are coded in groups that each start afresh, so that cores can share the work of
// packing.
import cursor
import parallel
import ./coder { Decoder, Encoder }
import ./layout { Layout }
import ./layout_coding
import ./picture { Grid, Picture, tile_area }
import ./sorting { Sorted }
import ./text_coding { Margin }

const default_group_size = 4096

// The groups are as even as they can be.
fn text_groups(layout: Layout, group_size: Size) -> List<List<Size>> {
  indexes = layout.indexes_of(:text)
  if indexes.is_empty() { return [] }
  indexes.chunks(indexes.size.ceil_div(indexes.size.ceil_div(group_size)))
    .map(group => group.list())
}

pub fn encode(sorted: Sorted, group_size: Size = default_group_size) -> List<u8> {
  groups = text_groups(sorted.layout, group_size)

  // The layout is quicker than a group, so it goes last, to whichever core is free.
  streams = parallel.filled_by(groups.size + 1, i => if groups.get(i) is some(group) {
    encode_group(sorted, group)
  } else {
    layout_coding.encode(sorted.grid, sorted.layout)
  })

  var out = List<u8>()
  cursor.put_length_prefixed(edit out, streams[groups.size])
  for stream in streams[..groups.size] { cursor.put_length_prefixed(edit out, stream) }
  out
}

simd fn encode_group(sorted: Sorted, group: [Size]) -> List<u8> {
  var encoder = Encoder.new(), model = text_coding.Model.new()
  columns = sorted.grid.columns()
  for index in group {
    var margin = Margin.blank()
    if index % columns > 0 { margin.set_left(sorted.view(index - 1)) }
    if index >= columns { margin.set_above(sorted.view(index - columns)) }
    :exact(tile) = sorted.view(index) else panic("a group has only text")
    model.encode_tile(edit encoder, margin, tile)
  }

  encoder.finish()
}

// Returns a picture that has its flat tiles, text tiles and their copies. The rest are blank.
pub fn decode(
  edit input: cursor.Cursor,
  grid: Grid,
  group_size: Size = default_group_size,
) -> (Picture, Layout) {
  layout = layout_coding.decode(grid, input.length_prefixed())
  var image = Picture { grid, tiles: List.filled(grid.tile_count(), [0; tile_area]) }
  var done: Size = 0
  for group in text_groups(layout, group_size) {
    var decoder = Decoder.new(input.length_prefixed()), model = text_coding.Model.new()
    for index in group {
      fill_and_copy(edit image, layout, done, index)
      margin = margin_of(image, layout, index)
      model.decode_tile(edit decoder, margin, edit image.tiles[index])
      done = index + 1
    }

    decoder.check_at_end()
  }

  fill_and_copy(edit image, layout, done, grid.tile_count())
  (image, layout)
}

// Decodes the flat tiles and the copies in a range. All the text before its end has been decoded.
fn fill_and_copy(edit image: Picture, layout: Layout, start: Size, end: Size) {
  for index in start..end {
    match layout.choices[index] {
      :flat(color) => image.tiles[index] = [color; tile_area]
      :repeated(source) => image.tiles[index] = image.tiles[source]
      :text | :photo => {}
    }
  }
}

// Photographs count as blank, so that no exact pixel depends on a lossy one.
fn margin_of(image: Picture, layout: Layout, index: Size) -> Margin {
  var margin = Margin.blank()
  columns = image.grid.columns()
  if index % columns > 0 and layout.is_exact(index - 1) {
    margin.set_left(:exact(image.tiles[index - 1]))
  }

  if index >= columns and layout.is_exact(index - columns) {
    margin.set_above(:exact(image.tiles[index - columns]))
  }

  margin
}
