// The part of a packed file that doesn't depend on the quality: the layout, and then the text
// tiles. These are coded in groups that each start afresh, so that cores can share the work of
// packing.
part format/exact_tiles

import cursor
import leb128
import parallel
import ./coder { Damaged, Decoder, Encoder, Reading }
import ./layout { Choice, Layout }
import ./layout_coding
import ./picture { Color, Grid, Tile, View, blank_tile, tile_area }
import ./sorting { Sorted }
import ./text_coding { Margin, Predictor }

pub const default_group_size = 4096

// How many tiles each group has, apart from the last.
fn share_of(count: Size, group_size: Size) -> Size {
  require group_size > 0
  claim result == even_share(count, group_size)

  if count == 0 { 1 } else { count.ceil_div(count.ceil_div(group_size)) }
}

// The bytes begin with the picture's choices and its exact tiles, and then comes `rest`.
pub spec fn holds(bytes: [u8], sorted: Sorted, group_size: Size, rest: [u8]) -> Bool {
  group_size > 0
    and parts_in(bytes, sorted.grid, group_size) is some(parts)
    and parts.choices == sorted.layout.choices
    and tiles_in(parts.choices, parts.groups, sorted.grid) == sorted.exact_tiles()
    and parts.rest == rest
}

pub fn encode(sorted: Sorted, group_size: Size = default_group_size) -> List<u8> {
  require group_size > 0
  claim every rest: List<u8> { holds(result + rest, sorted, group_size, rest) }

  indexes = sorted.layout.indexes_of(:text)
  size = share_of(indexes.size, group_size)
  count = indexes.size.ceil_div(size)

  // The layout is quicker than a group, so it goes last, to whichever core is free.
  streams = parallel.filled_by(count + 1, i => if i < count {
    encode_group(sorted, indexes.chunk_up_to(i, size))
  } else {
    layout_coding.encode(sorted.grid, sorted.layout)
  })

  spec (tiles, columns, text) = (sorted.exact_tiles(), sorted.grid.columns(), streams[..count])
  prove every i, stream in text {
    stream_has(stream, tiles, columns, chunk_of(indexes, i, size))
  }

  proof chunks_join(text, size, tiles, columns, indexes, 0)

  var out = List<u8>()
  cursor.put_length_prefixed(edit out, streams[count])
  for i, stream in streams[..count] {
    invariant out == prefixed(streams[count]) + text[..i].flat_map(stream => prefixed(stream))

    cursor.put_length_prefixed(edit out, stream)
  }

  prove every rest: List<u8> { holds(out + rest, sorted, group_size, rest) } by {
    all_reads_back(sorted, group_size, streams[count], text, rest)
  }

  out
}

simd fn encode_group(sorted: Sorted, group: [Size]) -> List<u8> {
  spec tiles = sorted.exact_tiles()
  claim stream_has(result, tiles, sorted.grid.columns(), group)

  var encoder = Encoder.new(), model = text_coding.Model.new()
  columns = sorted.grid.columns()
  for done, index in group {
    invariant every stream: List<u8> {
      if encoder.follows(stream) {
        stream_has(stream, tiles, columns, group)
          == reads_as(model.predictor, encoder.reading(stream), tiles, columns, group[done..])
      }
    }

    :exact(tile) = sorted.view(index) else panic("a group has only text")
    model.encode_tile(edit encoder, margin_in(sorted, columns, index), tile)
  }

  encoder.finish()
}

inline fn margin_in(sorted: Sorted, columns: Size, index: Size) -> Margin {
  proved require columns > 0 and index < sorted.tiles.size
  spec tiles = sorted.exact_tiles()
  claim result == margin_of(tiles, columns, index)

  var margin = Margin.blank()
  if index % columns > 0 { margin.set_left(sorted.view(index - 1)) }
  if index >= columns { margin.set_above(sorted.view(index - columns)) }
  proof text_coding.margin_is_decided(
    margin,
    left_of(tiles, columns, index),
    above_of(tiles, columns, index),
  )
  margin
}

// Splits off the layout, and the streams of the text groups.
pub fn read(
  edit input: cursor.Cursor,
  grid: Grid,
  group_size: Size = default_group_size,
) -> (Layout, List<TextGroup>) {
  require group_size > 0
  claim if succeeds {
    result.0.choices.size == grid.tile_count()
      and parts_in(old input.rest, grid, group_size)
        == Parts { choices: result.0.choices, groups: groups_of(result.1), rest: input.rest }
  }

  layout = layout_coding.decode(grid, input.length_prefixed())
  (layout, read_groups(edit input, layout.choices.count(choice => choice is :text), group_size))
}

fn read_groups(edit input: cursor.Cursor, count: Size, group_size: Size) -> List<TextGroup> {
  require group_size > 0
  spec whole = groups_in(old input.rest, count, even_share(count, group_size))
  claim whole == if succeeds { (groups_of(result), input.rest) } else { none }

  size = share_of(count, group_size)
  var groups = List<TextGroup>(), left = count
  while left > 0 {
    invariant whole
      == if groups_in(input.rest, left, size) is some((later, rest)) {
        (groups_of(groups) + later, rest)
      } else {
        none
      }

    groups.push(TextGroup { stream: input.length_prefixed(), size: min(size, left) })
    left -= min(size, left)
  }

  groups
}

pub type TextGroup { stream: [u8], size: Size }

// Passes `add` the text tiles and their copies among each `strip_size` tiles.
pub fn decode<E>(
  grid: Grid,
  layout: Layout,
  groups: [TextGroup],
  strip_size: Size,
  add: fn(take List<Tile>) fails E | Damaged,
) {
  var reader = TextReader {
    groups,
    sources: Sources.new(layout),
    margins: List.filled(grid.columns(), Margin.blank()),
  }

  for first in 0..layout.choices.size by strip_size {
    add(reader.read_strip(layout, first, min(first + strip_size, layout.choices.size)))
  }
}

type TextReader {
  groups: [TextGroup],  // those that haven't begun
  left_in_group: Size = 0,
  decoder: Decoder = Decoder.new([]),
  model: text_coding.Model? = none,
  sources: Sources,
  margins: List<Margin>,  // for the next tile in each column
}

simd fn TextReader.read_strip(edit self, layout: Layout, first: Size, end: Size) -> List<Tile>
    fails Damaged {
  var count = 0
  for index in first..end {
    count += Int(layout.choices[layout.original(index)] is :text)
  }

  var tiles = List.filled(count, [Color(0); tile_area]), done = 0
  columns = @margins.size
  for start in first..end by columns {
    for column in 0..columns {
      index = start + column
      view: View = match layout.choices[layout.original(index)] {
        :flat(color) => :flat(color)
        :photo => :flat(0)
        :text | :repeated(_) => {
          if layout.choices[index] is :repeated(source) {
            @sources.copy_to(edit tiles[done], source)
          } else {
            @read_tile(column, edit tiles[done])
            @sources.keep(index, tiles[done])
          }

          done += 1
          :exact(tiles[done - 1])
        }
      }

      if column + 1 < columns and layout.choices[index + 1] is :text {
        @margins[column + 1].set_left(view)
      }

      if layout.choices.get(index + columns) is some(:text) { @margins[column].set_above(view) }
    }
  }

  tiles
}

inline fn TextReader.read_tile(edit self, column: Size, edit tile: Tile) {
  if @left_in_group == 0 {
    (@decoder, @left_in_group) = (Decoder.new(@groups[0].stream), @groups[0].size)
    @groups = @groups[1..]
    @model = none
    @model = text_coding.Model.new()
  }

  edit model = @model else panic("a group has begun")
  model.decode_tile(edit @decoder, @margins[column], edit tile)
  @left_in_group -= 1
  if @left_in_group == 0 { @decoder.check_at_end() }
}

// The text tiles that are still to be copied.
type Sources { uses: List<Use>, tiles: List<Tile>, free_slots: List<Size> = [] }
data Use { copies_left: Size = 0, slot: Size = 0 }

fn Sources.new(layout: Layout) -> Sources {
  var sources = Sources { uses: List.filled(layout.choices.size, Use {}), tiles: [] }, count = 0
  for choice in layout.choices {
    if choice is :repeated(source) {
      count += Int(sources.uses[source].copies_left == 0)
      sources.uses[source].copies_left += 1
    }
  }

  sources.tiles.reserve(count)
  sources
}

inline fn Sources.keep(edit self, index: Size, tile: Tile) {
  if @uses[index].copies_left == 0 { return }
  slot = @free_slots.pop() else @tiles.size
  if slot == @tiles.size { @tiles.push(tile) } else { @tiles[slot] = tile }
  @uses[index].slot = slot
}

inline fn Sources.copy_to(edit self, edit tile: Tile, source: Size) {
  edit use = @uses[source]
  tile = @tiles[use.slot]
  use.copies_left -= 1
  if use.copies_left == 0 { @free_slots.push(use.slot) }
}
