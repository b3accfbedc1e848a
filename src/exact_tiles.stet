// The part of a packed file that doesn't depend on the quality: the layout, and then the text
// tiles. These are coded in groups that each start afresh, so that cores can share the work of
// packing.
part format/exact_tiles

import cursor
import leb128
import parallel
import ./coder { Damaged, Decoder, Encoder, Reading }
import ./layout { Choice, Layout }
import ./layout_coding
import ./picture { Color, Grid, Tile, View, blank_tile, tile_area }
import ./sorting { Sorted }
import ./text_coding { Margin, Predictor }

pub const default_group_size = 4096

// How many tiles each group has, apart from the last.
fn share_of(count: Size, group_size: Size) -> Size {
  require group_size > 0
  claim result == even_share(count, group_size)

  if count == 0 { 1 } else { count.ceil_div(count.ceil_div(group_size)) }
}

// The bytes begin with the picture's choices and its exact tiles, and then comes `rest`.
pub spec fn holds(bytes: [u8], sorted: Sorted, group_size: Size, rest: [u8]) -> Bool {
  group_size > 0
    and parts_in(bytes, sorted.grid, group_size) is some(parts)
    and parts.choices == sorted.layout.choices
    and tiles_in(parts.choices, parts.groups, sorted.grid) == sorted.exact_tiles()
    and parts.rest == rest
}

pub fn encode(sorted: Sorted, group_size: Size = default_group_size) -> List<u8> {
  require group_size > 0
  claim every rest: List<u8> { holds(result + rest, sorted, group_size, rest) }

  indexes = sorted.layout.indexes_of(:text)
  size = share_of(indexes.size, group_size)
  count = indexes.size.ceil_div(size)

  // The layout is quicker than a group, so it goes last, to whichever core is free.
  streams = parallel.filled_by(count + 1, i => if i < count {
    encode_group(sorted, indexes.chunk_up_to(i, size))
  } else {
    layout_coding.encode(sorted.grid, sorted.layout)
  })

  spec (tiles, columns, text) = (sorted.exact_tiles(), sorted.grid.columns(), streams[..count])

  proof chunks_join(text, size, tiles, columns, indexes, 0)

  var out = List<u8>()
  cursor.put_length_prefixed(edit out, streams[count])
  for i, stream in streams[..count] {
    invariant out == prefixed(streams[count]) + text[..i].flat_map(stream => prefixed(stream))

    cursor.put_length_prefixed(edit out, stream)
  }

  prove every rest: List<u8> { holds(out + rest, sorted, group_size, rest) } by {
    all_reads_back(sorted, group_size, streams[count], text, rest)
  }

  out
}

simd fn encode_group(sorted: Sorted, group: [Size]) -> List<u8> {
  spec tiles = sorted.exact_tiles()
  claim stream_has(result, tiles, sorted.grid.columns(), group)

  var encoder = Encoder.new(), model = text_coding.Model.new()
  columns = sorted.grid.columns()
  for done, index in group {
    invariant every stream: List<u8> {
      if encoder.follows(stream) {
        stream_has(stream, tiles, columns, group)
          == reads_as(model.predictor, encoder.reading(stream), tiles, columns, group[done..])
      }
    }

    :exact(tile) = sorted.view(index) else panic("a group has only text")
    model.encode_tile(edit encoder, margin_in(sorted, columns, index), tile)
  }

  encoder.finish()
}

inline fn margin_in(sorted: Sorted, columns: Size, index: Size) -> Margin {
  proved require columns > 0 and index < sorted.tiles.size
  spec tiles = sorted.exact_tiles()
  claim result == margin_of(tiles, columns, index)

  var margin = Margin.blank()
  if index % columns > 0 { margin.set_left(sorted.view(index - 1)) }
  if index >= columns { margin.set_above(sorted.view(index - columns)) }
  margin
}

// Splits off the layout, and the streams of the text groups.
pub fn read(
  edit input: cursor.Cursor,
  grid: Grid,
  group_size: Size = default_group_size,
) -> (Layout, List<TextGroup>) {
  require group_size > 0
  claim if succeeds {
    result.0.choices.size == grid.tile_count()
      and cover(result.1, result.0.choices.count_of(:text))
      and parts_in(old input.rest, grid, group_size)
        == Parts { choices: result.0.choices, groups: groups_of(result.1), rest: input.rest }
  }

  layout = layout_coding.decode(grid, input.length_prefixed())
  (layout, read_groups(edit input, layout.choices.count(choice => choice is :text), group_size))
}

fn read_groups(edit input: cursor.Cursor, count: Size, group_size: Size) -> List<TextGroup> {
  require group_size > 0
  spec whole = groups_in(old input.rest, count, even_share(count, group_size))
  claim if succeeds { cover(result, count) }
  claim whole == if succeeds { (groups_of(result), input.rest) } else { none }

  size = share_of(count, group_size)
  var groups = List<TextGroup>(), left = count
  while left > 0 {
    invariant cover(groups, count - left)
    invariant whole
      == if groups_in(input.rest, left, size) is some((later, rest)) {
        (groups_of(groups) + later, rest)
      } else {
        none
      }

    groups.push(TextGroup { stream: input.length_prefixed(), size: min(size, left) })
    left -= min(size, left)
  }

  groups
}

pub type TextGroup { stream: [u8], size: Size }

// The groups have just this many tiles between them, and none is empty.
pub spec fn cover(groups: [TextGroup], count: Int) -> Bool {
  groups.sum(group => group.size) == count and every group in groups { group.size > 0 }
}

// Decodes the text tiles and their copies, in order. Claims also know all the tiles so far.
pub type TextReader {
  streams: Streams,
  sources: Sources,
  margins: List<Margin>,  // for the next tile in each column
  column: Size = 0,
  pub readonly done: ProofOnly<List<Tile>> = proof_only([]),
}

pub fn TextReader.new(grid: Grid, layout: Layout, groups: [TextGroup]) -> TextReader {
  proved require cover(groups, layout.choices.count_of(:text))
  claim never panics
  claim result.is_ready(layout) and result.done.is_empty()
  claim result.whole(layout) == tiles_in(layout.choices, groups_of(groups), grid)

  TextReader {
    streams: Streams { groups },
    sources: Sources.new(layout),
    margins: List.filled(grid.columns(), Margin.blank()),
  }
}

// Returns the text tiles and their copies from `first` up to `end`.
pub simd fn TextReader.read_strip(edit self, layout: Layout, first: Size, end: Size) -> List<Tile>
    fails Damaged {
  spec whole = (old self).whole(layout)
  proved require @is_ready(layout) and @done.size == first <= end <= layout.choices.size
  claim never panics except [coder.ran_on_forever]
  claim terminates
  claim if succeeds {
    @is_ready(layout) and @done.size == end and @whole(layout) == whole
  }

  claim if whole is some(tiles) {
    succeeds and result == text_between(layout, tiles, first, end)
  }

  var count = 0
  for index in first..end { count += Int(layout.shows_text(index)) }
  var tiles = List<Tile>()
  tiles.reserve(count)
  for index in first..end {
    invariant @is_ready(layout) and @done.size == index and @whole(layout) == whole
    invariant if whole is some(all) { tiles == text_between(layout, all, first, index) }

    if layout.shows_text(index) {
      tiles.push(blank_tile)
      @read_text(layout, index, edit tiles[tiles.size - 1])
    } else {
      @skip(layout, index)
    }
  }

  tiles
}

inline fn TextReader.read_text(edit self, layout: Layout, index: Size, edit tile: Tile) {
  proved require @is_ready(layout) and @done.size == index < layout.choices.size
  proved require layout.shows_text(index)
  claim if succeeds { @is_ready(layout) and @done == old @done + [tile] }
  claim (old self).whole(layout) == if succeeds { @whole(layout) } else { none }

  proof text_is_counted(layout, index)
  if layout.choices[index] is :repeated(source) {
    @sources.copy_to(edit tile, source)
  } else {
    prove @margins[@column] == margin_of(@done, @margins.size, index)

    @streams.read_tile(@margins[@column], edit tile)
    @sources.keep(index, tile)
  }

  @column = note_margins(edit @margins, @column, layout, index, :exact(tile), @done)
  @done = proof_only(@done + [tile])
  proof sources_move_on(old @sources, @sources, layout, old @done, tile)
}

// Moves past a flat tile or a photograph.
inline fn TextReader.skip(edit self, layout: Layout, index: Size) {
  proved require @is_ready(layout) and @done.size == index < layout.choices.size
  proved require not layout.shows_text(index)
  claim @is_ready(layout) and @done.size == index + 1 and @whole(layout) == (old self).whole(layout)

  color = if layout.choices[index] is :flat(color) { color } else { 0 }
  @column = note_margins(edit @margins, @column, layout, index, :flat(color), @done)
  @done = proof_only(@done + [[color; tile_area]])
}

// Gives a tile's edges to the text that's next to it, and returns the next tile's column.
inline fn note_margins(
  edit margins: [Margin],
  column: Size,
  layout: Layout,
  index: Size,
  view: View,
  done: ProofOnly<List<Tile>>,
) -> Size {
  proved require done.size == index < layout.choices.size
    and are_ready(margins, column, layout, done)
  claim are_ready(margins, result, layout, done + [view.exact_pixels()])

  columns = margins.size
  if column + 1 < columns and layout.choices.get(index + 1) is some(:text) {
    margins[column + 1].set_left(view)
  }

  if layout.choices.get(index + columns) is some(:text) { margins[column].set_above(view) }
  if column + 1 < columns { column + 1 } else { 0 }
}

// The streams of the text groups.
type Streams {
  groups: [TextGroup],  // those that haven't begun
  left_in_group: Size = 0,
  decoder: Decoder = Decoder.new([]),
  model: text_coding.Model? = none,
}

inline fn Streams.read_tile(edit self, margin: Margin, edit tile: Tile) {
  proved require @left() is some(count) and count > 0
  claim if succeeds { (old self).left() is some(count) and @left() == count - 1 }
  claim (old self).place().read_text(margin) == if succeeds { (tile, @place()) } else { none }

  proof unfold @left()
  if @left_in_group == 0 {
    (@decoder, @left_in_group) = (Decoder.new(@groups[0].stream), @groups[0].size)
    @groups = @groups[1..]
    @model = none
    @model = text_coding.Model.new()
  }

  edit model = @model else panic("a group has begun")
  model.decode_tile(edit @decoder, margin, edit tile)
  @left_in_group -= 1
  if @left_in_group == 0 { @decoder.check_at_end() }
}

// The text tiles that are still to be copied. `owners` says which one each slot has.
type Sources {
  uses: List<Use>,
  tiles: List<Tile> = [],
  free_slots: List<Size> = [],
  owners: ProofOnly<List<Size?>> = proof_only([]),
}
  claim @owners.size == @tiles.size
  claim every slot in @free_slots { slot < @tiles.size and @owners[slot] is none }
  claim every j in 0..@free_slots.size {
    every i in 0..j { @free_slots[i] != @free_slots[j] }
  }

data Use { copies_left: Size = 0, slot: Size = 0 }

fn Sources.new(layout: Layout) -> Sources {
  claim result.are_ready(layout, [])

  var uses = List.filled(layout.choices.size, Use {}), count = 0
  for index, choice in layout.choices {
    invariant every source in 0..uses.size {
      uses[source].copies_left + copies_of(source, layout, index) == copies_of(source, layout, 0)
    }

    if choice is :repeated(source) {
      count += Int(uses[source].copies_left == 0)
      uses[source].copies_left += 1
    }
  }

  var sources = Sources { uses }
  sources.tiles.reserve(count)
  sources
}

inline fn Sources.keep(edit self, index: Size, tile: Tile) {
  proved require index < @uses.size
  claim @follow(old self, index) and @uses[index].copies_left == (old @uses)[index].copies_left
  claim if @uses[index].copies_left > 0 { @kept(index) == tile }

  if @uses[index].copies_left == 0 { return }
  slot = @free_slots.pop() else @tiles.size
  if slot == @tiles.size {
    @tiles.push(tile)
    @owners = proof_only(@owners + [index])
  } else {
    @tiles[slot] = tile
    @owners = proof_only(@owners.with_item_at(slot, index))
  }

  @uses[index].slot = slot
}

inline fn Sources.copy_to(edit self, edit tile: Tile, source: Size) {
  proved require @kept(source) is not none and @uses[source].copies_left > 0
  claim (old self).kept(source) == tile
  claim @follow(old self, source)
    and @uses[source].copies_left == (old @uses)[source].copies_left - 1
  claim if @uses[source].copies_left > 0 { @kept(source) == tile }

  edit use = @uses[source]
  tile = @tiles[use.slot]
  use.copies_left -= 1
  if use.copies_left == 0 {
    @free_slots.push(use.slot)
    @owners = proof_only(@owners.with_item_at(use.slot, none))
  }
}
