// The part of a packed file that doesn't depend on the quality: the layout, and then the text
// tiles. These are coded in groups that each start afresh, so that cores can share the work of
// packing.
import cursor
import parallel
import ./coder { Damaged, Decoder, Encoder }
import ./layout { Layout }
import ./layout_coding
import ./picture { Color, Grid, Tile, View, tile_area }
import ./sorting { Sorted }
import ./text_coding { Margin }

const default_group_size = 4096

// The groups are as even as they can be.
fn group_sizes(count: Size, group_size: Size) -> List<Size> {
  if count == 0 { return [] }
  size = count.ceil_div(count.ceil_div(group_size))
  List.filled_by(count.ceil_div(size), i => min(size, count - i * size))
}

pub fn encode(sorted: Sorted, group_size: Size = default_group_size) -> List<u8> {
  indexes = sorted.layout.indexes_of(:text)
  sizes = group_sizes(indexes.size, group_size)
  groups = List.filled_by(sizes.size, i => indexes.chunk_up_to(i, sizes[0]))

  // The layout is quicker than a group, so it goes last, to whichever core is free.
  streams = parallel.filled_by(groups.size + 1, i => if groups.get(i) is some(group) {
    encode_group(sorted, group)
  } else {
    layout_coding.encode(sorted.grid, sorted.layout)
  })

  var out = List<u8>()
  cursor.put_length_prefixed(edit out, streams[groups.size])
  for stream in streams[..groups.size] { cursor.put_length_prefixed(edit out, stream) }
  out
}

simd fn encode_group(sorted: Sorted, group: [Size]) -> List<u8> {
  var encoder = Encoder.new(), model = text_coding.Model.new()
  columns = sorted.grid.columns()
  for index in group {
    var margin = Margin.blank()
    if index % columns > 0 { margin.set_left(sorted.view(index - 1)) }
    if index >= columns { margin.set_above(sorted.view(index - columns)) }
    :exact(tile) = sorted.view(index) else panic("a group has only text")
    model.encode_tile(edit encoder, margin, tile)
  }

  encoder.finish()
}

// Splits off the layout, and the streams of the text groups.
pub fn read(
  edit input: cursor.Cursor,
  grid: Grid,
  group_size: Size = default_group_size,
) -> (Layout, List<TextGroup>) {
  layout = layout_coding.decode(grid, input.length_prefixed())
  var groups = List<TextGroup>()
  for size in group_sizes(layout.choices.count(choice => choice is :text), group_size) {
    groups.push(TextGroup { stream: input.length_prefixed(), size })
  }

  (layout, groups)
}

pub type TextGroup { stream: [u8], size: Size }

// Passes `add` the text tiles and their copies among each `strip_size` tiles.
pub fn decode<E>(
  grid: Grid,
  layout: Layout,
  groups: [TextGroup],
  strip_size: Size,
  add: fn(take List<Tile>) fails E | Damaged,
) {
  var reader = TextReader {
    groups,
    sources: Sources.new(layout),
    margins: List.filled(grid.columns(), Margin.blank()),
  }

  for first in 0..layout.choices.size by strip_size {
    add(reader.read_strip(layout, first, min(first + strip_size, layout.choices.size)))
  }
}

type TextReader {
  groups: [TextGroup],  // those that haven't begun
  left_in_group: Size = 0,
  decoder: Decoder = Decoder.new([]),
  model: text_coding.Model? = none,
  sources: Sources,
  margins: List<Margin>,  // for the next tile in each column
}

simd fn TextReader.read_strip(edit self, layout: Layout, first: Size, end: Size) -> List<Tile>
    fails Damaged {
  var count = 0
  for index in first..end {
    count += Int(layout.choices[layout.original(index)] is :text)
  }

  var tiles = List.filled(count, [Color(0); tile_area]), done = 0
  columns = @margins.size
  for start in first..end by columns {
    for column in 0..columns {
      index = start + column
      view: View = match layout.choices[layout.original(index)] {
        :flat(color) => :flat(color)
        :photo => :flat(0)
        :text | :repeated(_) => {
          if layout.choices[index] is :repeated(source) {
            @sources.copy_to(edit tiles[done], source)
          } else {
            @read_tile(column, edit tiles[done])
            @sources.keep(index, tiles[done])
          }

          done += 1
          :exact(tiles[done - 1])
        }
      }

      if column + 1 < columns and layout.choices[index + 1] is :text {
        @margins[column + 1].set_left(view)
      }

      if layout.choices.get(index + columns) is some(:text) { @margins[column].set_above(view) }
    }
  }

  tiles
}

inline fn TextReader.read_tile(edit self, column: Size, edit tile: Tile) {
  if @left_in_group == 0 {
    (@decoder, @left_in_group) = (Decoder.new(@groups[0].stream), @groups[0].size)
    @groups = @groups[1..]
    @model = none
    @model = text_coding.Model.new()
  }

  edit model = @model else panic("a group has begun")
  model.decode_tile(edit @decoder, @margins[column], edit tile)
  @left_in_group -= 1
  if @left_in_group == 0 { @decoder.check_at_end() }
}

// The text tiles that are still to be copied.
type Sources { uses: List<Use>, tiles: List<Tile>, free_slots: List<Size> = [] }
data Use { copies_left: Size = 0, slot: Size = 0 }

fn Sources.new(layout: Layout) -> Sources {
  var sources = Sources { uses: List.filled(layout.choices.size, Use {}), tiles: [] }, count = 0
  for choice in layout.choices {
    if choice is :repeated(source) {
      count += Int(sources.uses[source].copies_left == 0)
      sources.uses[source].copies_left += 1
    }
  }

  sources.tiles.reserve(count)
  sources
}

inline fn Sources.keep(edit self, index: Size, tile: Tile) {
  if @uses[index].copies_left == 0 { return }
  slot = @free_slots.pop() else @tiles.size
  if slot == @tiles.size { @tiles.push(tile) } else { @tiles[slot] = tile }
  @uses[index].slot = slot
}

inline fn Sources.copy_to(edit self, edit tile: Tile, source: Size) {
  edit use = @uses[source]
  tile = @tiles[use.slot]
  use.copies_left -= 1
  if use.copies_left == 0 { @free_slots.push(use.slot) }
}
