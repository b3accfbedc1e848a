// What the exact tiles' part of a file means. None of this runs. Each function returns none if that
// part is damaged.
part of exact_tiles

pub spec data Group { stream: [u8], size: Int }
pub spec data Parts { choices: [Choice], groups: [Group], rest: [u8] }

pub spec fn parts_in(bytes: [u8], grid: Grid, group_size: Size) -> Parts? {
  opaque

  require group_size > 0

  (stream, after) = try split_off(bytes)
  choices = try layout_coding.choices_in(stream, grid)
  count = choices.count_of(:text)
  (groups, rest) = try groups_in(after, count, even_share(count, group_size))
  Parts { choices, groups, rest }
}

// The groups are as even as they can be.
spec fn even_share(count: Int, group_size: Int) -> Int {
  opaque

  require group_size > 0
  claim result > 0

  if count <= 0 { 1 } else { count.ceil_div(count.ceil_div(group_size)) }
}

spec fn groups_in(bytes: [u8], count: Int, size: Int) -> ([Group], [u8])? {
  require size > 0
  decreases max(count, 0)

  if count <= 0 { return ([], bytes) }
  (stream, after) = try split_off(bytes)
  (later, rest) = try groups_in(after, count - min(size, count), size)
  ([Group { stream, size: min(size, count) }] + later, rest)
}

// A stream has its size before it.
spec fn split_off(bytes: [u8]) -> ([u8], [u8])? {
  start = leb128.end(bytes, 0)
  end = start + Int(leb128.first(bytes))
  if 0 < start <= end <= bytes.size { (bytes[start..end], bytes[end..]) } else { none }
}

// The whole picture, with its photographs blank.
pub spec fn tiles_in(choices: [Choice], groups: [Group], grid: Grid) -> [Tile]? {
  claim if result is some(all) {
    all.size >= choices.size and every index, choice in choices {
      if choice is :flat(color) { all[index] == [color; tile_area] }
    }
  }

  Place { groups, begun: none }.read_rest(choices, grid.columns(), [])
}

// How far the text has been read. `groups` are those that haven't begun.
spec data Place { groups: [Group], begun: Begun? }
spec data Begun { left: Int, predictor: Predictor, at: Reading }

spec fn Place.read_rest(self, choices: [Choice], columns: Int, done: [Tile]) -> [Tile]? {
  require columns > 0
  claim if result is some(all) { all.size >= choices.size and done.is_prefix_of(all) }
  claim if result is some(all) {
    every index in done.size..choices.size {
      if choices[index] is :flat(color) { all[index] == [color; tile_area] }
    }
  }

  decreases max(choices.size - done.size, 0)

  if done.size >= choices.size { return done }
  (tile, place) = try @read_next(choices[done.size], columns, done)
  place.read_rest(choices, columns, done + [tile])
}

spec fn Place.read_next(self, choice: Choice, columns: Int, done: [Tile]) -> (Tile, Place)? {
  require columns > 0

  match choice {
    :flat(color) => ([color; tile_area], self)
    :photo => (blank_tile, self)
    :repeated(source) => (try done.get(source), self)
    :text => @read_text(margin_of(done, columns, done.size))
  }
}

spec fn margin_of(tiles: [Tile], columns: Int, index: Int) -> Margin {
  require columns > 0, 0 <= index <= tiles.size

  Margin.of(left_of(tiles, columns, index), above_of(tiles, columns, index))
}

spec fn left_of(tiles: [Tile], columns: Int, index: Int) -> Tile {
  require columns > 0, 0 <= index <= tiles.size

  if index % columns > 0 { tiles[index - 1] } else { blank_tile }
}

spec fn above_of(tiles: [Tile], columns: Int, index: Int) -> Tile {
  require columns > 0, index < tiles.size + columns

  if index >= columns { tiles[index - columns] } else { blank_tile }
}

spec fn Place.read_text(self, margin: Margin) -> (Tile, Place)? {
  opaque

  (begun, groups) = if @begun is some(begun) {
    (begun, @groups)
  } else {
    (Begun.at_start(try @groups.first()), @groups[1..])
  }

  (tile, predictor, at) = try begun.predictor.read_tile(margin, begun.at)
  if begun.left > 1 {
    return (tile, Place { groups, begun: Begun { left: begun.left - 1, predictor, at } })
  }

  if at.is_at_end() { (tile, Place { groups, begun: none }) } else { none }
}

spec fn Begun.at_start(group: Group) -> Begun {
  Begun { left: group.size, predictor: Predictor.new(), at: Reading.start(group.stream) }
}

pub spec fn groups_of(groups: [TextGroup]) -> [Group] {
  groups.map(group => Group { stream: group.stream, size: group.size })
}

// ## Why what's encoded is read back

// The rest of a group is the tiles at these indexes.
spec fn reads_as(
  predictor: Predictor,
  at: Reading,
  tiles: [Tile],
  columns: Int,
  indexes: [Size],
) -> Bool {
  require columns > 0

  index = indexes.first() else return at.is_at_end()
  index < tiles.size
    and predictor.read_tile(margin_of(tiles, columns, index), at) is some((tile, taught, after))
    and tile == tiles[index]
    and reads_as(taught, after, tiles, columns, indexes[1..])
}

spec fn stream_has(stream: [u8], tiles: [Tile], columns: Int, indexes: [Size]) -> Bool {
  require columns > 0

  reads_as(Predictor.new(), Reading.start(stream), tiles, columns, indexes)
}

spec fn groups_have(groups: [Group], tiles: [Tile], columns: Int, indexes: [Size]) -> Bool {
  require columns > 0

  group = groups.first() else return indexes.is_empty()
  0 < group.size <= indexes.size
    and stream_has(group.stream, tiles, columns, indexes[..group.size])
    and groups_have(groups[1..], tiles, columns, indexes[group.size..])
}

spec fn Place.has(self, tiles: [Tile], columns: Int, indexes: [Size]) -> Bool {
  require columns > 0

  begun = @begun else return groups_have(@groups, tiles, columns, indexes)
  0 < begun.left <= indexes.size
    and reads_as(begun.predictor, begun.at, tiles, columns, indexes[..begun.left])
    and groups_have(@groups, tiles, columns, indexes[begun.left..])
}

proof fn text_reads_back(place: Place, tiles: [Tile], columns: Int, index: Size, later: [Size]) {
  require columns > 0, index < tiles.size, place.has(tiles, columns, [index] + later)
  claim place.read_text(margin_of(tiles, columns, index)) is some((tile, next))
    and tile == tiles[index]
    and next.has(tiles, columns, later)

  left = if place.begun is some(begun) { begun.left } else { place.groups[0].size }
  prove ([index] + later)[..left][1..] == later[..left - 1]
  prove ([index] + later)[left..] == later[left - 1..]
}

proof fn tiles_read_back(place: Place, sorted: Sorted, index: Size) {
  spec (choices, columns, tiles) =
    (sorted.layout.choices, sorted.grid.columns(), sorted.exact_tiles())

  require index <= choices.size, place.has(tiles, columns, sorted.layout.indexes_from(index, :text))

  claim place.read_rest(choices, columns, tiles[..index]) == tiles

  decreases choices.size - index

  if index == choices.size { return }
  if choices[index] is :text {
    text_reads_back(place, tiles, columns, index, sorted.layout.indexes_from(index + 1, :text))
  }

  if place.read_next(choices[index], columns, tiles[..index]) is some((_, next)) {
    tiles_read_back(next, sorted, index + 1)
  }
}

spec fn prefixed(stream: [u8]) -> [u8] { leb128.encoding(stream.size) + stream }

// Each stream has the next `size` of the indexes.
spec fn streams_have(
  streams: [List<u8>],
  size: Int,
  tiles: [Tile],
  columns: Int,
  indexes: [Size],
) -> Bool {
  require size > 0, columns > 0

  stream = streams.first() else return indexes.is_empty()
  0 < indexes.size
    and stream.size < 1 << 56
    and stream_has(stream, tiles, columns, indexes[..min(size, indexes.size)])
    and streams_have(streams[1..], size, tiles, columns, indexes[min(size, indexes.size)..])
}

proof fn groups_read_back(
  streams: [List<u8>],
  size: Int,
  tiles: [Tile],
  columns: Int,
  indexes: [Size],
  more: [u8],
) {
  require size > 0, columns > 0, streams_have(streams, size, tiles, columns, indexes)
  claim groups_in(streams.flat_map(stream => prefixed(stream)) + more, indexes.size, size)
      is some((groups, rest))
    and rest == more
    and groups_have(groups, tiles, columns, indexes)

  if streams.is_empty() { return }
  later = streams[1..].flat_map(stream => prefixed(stream)) + more
  prove streams.flat_map(stream => prefixed(stream)) + more == prefixed(streams[0]) + later
  groups_read_back(streams[1..], size, tiles, columns, indexes[min(size, indexes.size)..], more)
}

proof fn chunks_join(
  streams: [List<u8>],
  size: Int,
  tiles: [Tile],
  columns: Int,
  indexes: [Size],
  first: Int,
) {
  require size > 0, columns > 0, 0 <= first <= streams.size
  require (streams.size - 1) * size < indexes.size <= streams.size * size
  require every i, stream in streams {
    stream.size < 1 << 56 and stream_has(stream, tiles, columns, chunk_of(indexes, i, size))
  }

  claim streams_have(
    streams[first..],
    size,
    tiles,
    columns,
    indexes[min(first * size, indexes.size)..],
  )
  decreases streams.size - first

  if first == streams.size { return }
  chunks_join(streams, size, tiles, columns, indexes, first + 1)
}

spec fn chunk_of(indexes: [Size], number: Int, size: Int) -> [Size] {
  require number >= 0, size > 0

  indexes[min(number * size, indexes.size)..min(number * size + size, indexes.size)]
}

proof fn all_reads_back(
  sorted: Sorted,
  group_size: Size,
  layout_stream: List<u8>,
  streams: [List<u8>],
  rest: [u8],
) {
  spec (tiles, columns, indexes) =
    (sorted.exact_tiles(), sorted.grid.columns(), sorted.layout.indexes_from(0, :text))
  spec later = streams.flat_map(stream => prefixed(stream)) + rest

  require group_size > 0, layout_stream.size < 1 << 56
  require layout_coding.choices_in(layout_stream, sorted.grid) == sorted.layout.choices
  require streams_have(streams, even_share(indexes.size, group_size), tiles, columns, indexes)

  claim holds(prefixed(layout_stream) + later, sorted, group_size, rest)

  size = even_share(indexes.size, group_size)
  groups_read_back(streams, size, tiles, columns, indexes, rest)
  if groups_in(later, indexes.size, size) is some((groups, _)) {
    tiles_read_back(Place { groups, begun: none }, sorted, 0)
  }
}

// ## Where the decoding has got to

// The text tiles and their copies in a stretch of the picture.
pub spec fn text_between(layout: Layout, tiles: [Tile], first: Int, end: Size) -> [Tile] {
  require 0 <= first <= end <= layout.choices.size <= tiles.size
  decreases end - first

  if end == first { return [] }
  earlier = text_between(layout, tiles, first, end - 1)
  if layout.shows_text(end - 1) { earlier + [tiles[end - 1]] } else { earlier }
}

pub proof fn text_only_grows(layout: Layout, tiles: [Tile], first: Int, middle: Size, end: Size) {
  require 0 <= first <= middle <= end <= layout.choices.size <= tiles.size
  claim text_between(layout, tiles, first, middle)
    .is_prefix_of(text_between(layout, tiles, first, end))
  decreases end - middle

  if middle < end { text_only_grows(layout, tiles, first, middle, end - 1) }
}

// The picture that it will have read by the end.
pub spec fn TextReader.whole(self, layout: Layout) -> [Tile]? {
  claim if result is some(all) { all.size >= layout.choices.size and @done.is_prefix_of(all) }

  if @margins.is_empty() {
    none
  } else {
    @streams.place().read_rest(layout.choices, @margins.size, @done)
  }
}

pub spec fn TextReader.is_ready(self, layout: Layout) -> Bool {
  @done.size <= layout.choices.size
    and @streams.left() == text_left(layout, @done.size)
    and are_ready(@margins, @column, layout, @done)
    and @sources.are_ready(layout, @done)
    and every index, tile in @done {
      if layout.choices[index] is :photo { tile == blank_tile }
    }
}

// How many tiles are still to be read from the streams, or none if they're in disarray.
spec fn Streams.left(self) -> Int? {
  opaque

  if @left_in_group > 0 and @model is none { return none }
  if any group in @groups { group.size == 0 } { return none }
  @left_in_group + @groups.sum(group => group.size)
}

spec fn text_left(layout: Layout, first: Int) -> Int {
  opaque

  require 0 <= first <= layout.choices.size
  claim result >= 0

  layout.choices[first..].count_of(:text)
}

proof fn text_is_counted(layout: Layout, index: Size) {
  require index < layout.choices.size
  claim text_left(layout, index)
    == Int(layout.choices[index] is :text) + text_left(layout, index + 1)
}

spec fn Streams.place(self) -> Place {
  groups = groups_of(@groups)
  if @left_in_group == 0 { return Place { groups, begun: none } }
  model = @model else return Place { groups, begun: none }
  Place {
    groups,
    begun: Begun { left: @left_in_group, predictor: model.predictor, at: @decoder.place() },
  }
}

// Each column's next tile has its margin, if it's text.
spec fn are_ready(margins: [Margin], column: Int, layout: Layout, done: [Tile]) -> Bool {
  opaque

  columns = margins.size
  columns > 0
    and column == done.size % columns
    and margins[0].has_left(blank_tile)
    and (layout.choices.get(done.size) is not some(:text)
      or margins[column].has_left(left_of(done, columns, done.size)))
    and every other, margin in margins {
      index = done.size + other - column + if other < column { columns } else { 0 }
      if layout.choices.get(index) is some(:text) {
        margin.has_above(above_of(done, columns, index))
      }
    }
}

// How many copies of a tile there are from `first` on.
spec fn copies_of(source: Int, layout: Layout, first: Int) -> Int {
  claim result >= 0
  decreases max(layout.choices.size - first, 0)

  choice = layout.choices.get(first) else return 0
  Int(choice is :repeated(other) and other == source) + copies_of(source, layout, first + 1)
}

spec fn Sources.kept(self, source: Int) -> Tile? {
  slot = (try @uses.get(source)).slot
  if @owners.get(slot) is some(some(owner)) and owner == source { @tiles.get(slot) } else { none }
}

// Each text tile is kept from when it's decoded until its last copy.
spec fn Sources.are_ready(self, layout: Layout, done: [Tile]) -> Bool {
  opaque

  @uses.size == layout.choices.size and every source, choice in layout.choices {
    if choice is :text {
      @uses[source].copies_left == copies_of(source, layout, done.size)
        and (source >= done.size or @uses[source].copies_left == 0 or @kept(source) == done[source])
    }
  }
}

// No other tile is lost or miscounted.
spec fn Sources.follow(self, before: Sources, changed: Int) -> Bool {
  @uses.size == before.uses.size and every source in 0..@uses.size {
    if source != changed {
      @uses[source] == before.uses[source]
        and (before.kept(source) is none or @kept(source) == before.kept(source))
    }
  }
}

proof fn sources_move_on(
  before: Sources,
  after: Sources,
  layout: Layout,
  done: [Tile],
  tile: Tile,
) {
  spec index = done.size
  spec source = layout.original(index)

  require index < layout.choices.size, before.are_ready(layout, done)
  require if layout.shows_text(index) {
    after.follow(before, source)
      and after.uses[source].copies_left == before.uses[source].copies_left - Int(source != index)
      and (after.uses[source].copies_left == 0 or after.kept(source) == (done + [tile])[source])
  } else {
    after == before
  }

  claim after.are_ready(layout, done + [tile])
}
