// Sorts a picture's tiles into flat, text, repeated and photographic ones, a band at a time. Only
// the pixels that have to be stored are kept.
import ./examine { Look }
import ./layout { Choice, Layout }
import ./picture { Grid, Tile, View, tile_area }

// Tiles with the same fingerprint are very likely the same.
data Fingerprint { look: Look, hash: u64 }

// Some tiles that have been examined. Any core can do that, in any order.
pub type Band { pub readonly tiles: List<Tile>, fingerprints: List<Fingerprint> }
  where fingerprints.size == tiles.size
  claim every i, tile in @tiles { examine.is_fair(@fingerprints[i].look, tile) }

// `first` is the number of the first tile.
pub fn Band.of(grid: Grid, first: Size, take tiles: List<Tile>) -> Band {
  claim result.tiles == old tiles

  fingerprints = List.filled_by(tiles.size, i => {
    look = examine.look_of(tiles[i], grid.visible(first + i))
    Fingerprint { look, hash: if look is :flat { 0 } else { hash_of(tiles[i]) } }
  })

  Band { tiles, fingerprints }
}

pub type Sorted {
  pub readonly grid: Grid,
  pub readonly layout: Layout = Layout.new(),
  pub readonly text: List<Tile> = [],
  pub readonly photos: List<Tile> = [],
  places: List<Size> = [],  // where each text or photographic tile is in its list
  first_seen: Map<Fingerprint, Size> = Map(),
}
  claim @places.size == @layout.choices.size

  // A tile with few colors is never given up as a photograph.
  claim every tile in @photos { examine.has_many_colors(tile) }

pub fn Sorted.new(grid: Grid) -> Sorted {
  var sorted = Sorted { grid }

  // Room that isn't used takes no memory, and lists that grew would be copied.
  sorted.text.reserve(grid.tile_count())
  sorted.photos.reserve(grid.tile_count())
  sorted
}

// The pixels that a tile shows.
pub inline fn Sorted.view(self, index: Size) -> View {
  original = @layout.original(index)
  match @layout.choices[original] {
    :flat(color) => :flat(color)
    :text => :exact(@text[@places[original]])
    :photo => :photo(@photos[@places[original]])
    :repeated(_) => panic("a source is never a copy")
  }
}

// The tile at `index` has these pixels. So a fill or a copy has changed none.
spec fn Sorted.shows(self, index: Int, tile: Tile) -> Bool {
  0 <= index < @layout.choices.size and match @layout.choices[index] {
    :flat(color) => every pixel in tile { pixel == color }
    :repeated(source) => @stores(source, tile)
    :text | :photo => @stores(index, tile)
  }
}

spec fn Sorted.stores(self, index: Int, tile: Tile) -> Bool {
  0 <= index < @layout.choices.size and index < @places.size and match @layout.choices[index] {
    :text => @places[index] < @text.size and @text[@places[index]] == tile
    :photo => @places[index] < @photos.size and @photos[@places[index]] == tile
    :flat(_) | :repeated(_) => false
  }
}

pub simd fn Sorted.add(edit self, band: Band) {
  claim @layout.choices.size == (old @layout).choices.size + band.tiles.size
  claim every i, tile in band.tiles { @shows((old @layout).choices.size + i, tile) }
  claim every index: Int, tile: Tile {
    if (old self).shows(index, tile) { @shows(index, tile) }
  }

  for i, tile in band.tiles { @add_tile(tile, band.fingerprints[i]) }
}

inline fn Sorted.add_tile(edit self, tile: Tile, fingerprint: Fingerprint) {
  proved require examine.is_fair(fingerprint.look, tile)
  claim @layout.choices.size == (old @layout).choices.size + 1
  claim @shows((old @layout).choices.size, tile)
  claim every index: Int, earlier: Tile {
    if (old self).shows(index, earlier) { @shows(index, earlier) }
  }

  if fingerprint.look is :flat { return @push(:flat(tile[0]), 0) }
  source = @first_seen.get_or_insert(fingerprint, @layout.choices.size)
  if @layout.can_copy(source) and @view(source).shows(tile) {
    @push(:repeated(source), 0)
  } else if fingerprint.look is :text {
    @push(:text, @text.size)
    @text.push(tile)
  } else {
    @push(:photo, @photos.size)
    @photos.push(tile)
  }
}

inline fn Sorted.push(edit self, choice: Choice, place: Size) {
  proved require if choice is :repeated(source) { @layout.can_copy(source) }

  @layout.push(choice)
  @places.push(place)
}

simd fn hash_of(tile: Tile) -> u64 {
  var lanes = [u32(1); 32]
  for start in 0..tile_area by 32 {
    for k in 0..32 {
      lanes[k] = ((lanes[k] ^ tile[start + k]) *% 0x9e37_79b1).rotate_left(15)
    }
  }

  var hash = u64(0)
  for lane in lanes {
    hash = ((hash ^ u64(lane)) *% 0x9e37_79b9_7f4a_7c15).rotate_left(29)
  }

  hash
}
