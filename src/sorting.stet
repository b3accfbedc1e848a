// Sorts a picture's tiles into flat, text, repeated and photographic ones, a band at a time. Only
// the pixels that have to be stored are kept.
import ./examine { Look }
import ./layout { Choice, Layout }
import ./picture { Grid, Tile, View, blank_tile, tile_area }
import ./png/collector { Collector, Part }
import ./regions { Rectangles }

// Tiles with the same fingerprint are very likely the same.
data Fingerprint { look: Look, hash: u64 }

// Some tiles that have been examined. Any core can do that, in any order. `first` is the number of
// the first.
pub type Band {
  pub readonly first: Size,
  pub readonly tiles: List<Tile>,
  fingerprints: List<Fingerprint>,
} where fingerprints.size == tiles.size
  claim every i, tile in @tiles { examine.is_fair(@fingerprints[i].look, tile) }

pub Band is Part {
  fn first(self) -> Size { @first }
  fn count(self) -> Size { @tiles.size }
}

// A picture that's being sorted. `tiles` are all that it has been given, and `looks` is how each
// looked, for claims to speak of.
pub type Sorter {
  pub readonly grid: Grid,
  pub readonly tiles: ProofOnly<List<Tile>> = proof_only([]),
  pub readonly looks: ProofOnly<List<Look>> = proof_only([]),
  pub readonly layout: Layout = Layout.new(),
  pub readonly text: List<Tile> = [],
  pub readonly photos: List<Tile> = [],
  pub readonly is_kept: List<Bool>,  // for each tile of the grid
  pub readonly is_in_photo_rectangle: List<Bool>,  // for each too
  places: List<Size> = [],  // where each text or photographic tile is in its list
  sources: Map<Fingerprint, Size> = Map(),  // the tile that another like it may copy
}
  claim @places.size == @layout.choices.size == @tiles.size == @looks.size
  claim every index, choice in @layout.choices { is_faithful(choice, index, @tiles) }
  claim every index, choice in @layout.choices {
    if choice is :text { @text.get(@places[index]) == @tiles[index] }
  }
  claim every index, choice in @layout.choices {
    if choice is :photo { @photos.get(@places[index]) == @tiles[index] }
  }

  // A tile with few colors is never given up as a photograph.
  claim every tile in @photos { examine.has_many_colors(tile) }

  // Nor is a kept tile, and it's never a copy of one.
  claim every index in 0..@layout.choices.size {
    if @is_kept.get(index) == true { @layout.is_exact(index) }
  }

  // Text is only given up inside a --photo. Elsewhere it's never a copy of a photograph either.
  claim every index, look in @looks {
    if look is :text and @is_in_photo_rectangle.get(index) != true { @layout.is_exact(index) }
  }

  // Inside one, a tile is only stored as text if it's kept or has few colors.
  claim every index, choice in @layout.choices {
    if choice is :text and @is_in_photo_rectangle.get(index) == true {
      @is_kept.get(index) == true or examine.fits_small_palette(@tiles[index])
    }
  }
  claim every method {
    @is_kept == old @is_kept
      and @is_in_photo_rectangle == old @is_in_photo_rectangle
      and @grid == old @grid
  }

// A whole picture, with one choice for each tile of its grid.
pub type Sorted = Sorter where it.layout.choices.size == it.grid.tile_count()

// A fill or a copy changes no pixel, and a tile with few colors is never given up as a photograph.
// Nor is it a copy of one, since it would then have the same pixels.
pub spec fn is_faithful(choice: Choice, index: Int, tiles: [Tile]) -> Bool {
  0 <= index < tiles.size and match choice {
    :flat(color) => every pixel in tiles[index] { pixel == color }
    :text => true
    :repeated(source) => source < index and tiles[source] == tiles[index]
    :photo => examine.has_many_colors(tiles[index])
  }
}

pub fn Sorter.new(grid: Grid, rectangles: Rectangles) -> Sorter {
  claim result.grid == grid and result.tiles.is_empty()
  claim regions.marks_keep_rectangles(result.is_kept, grid, rectangles)
  claim regions.marks_photo_rectangles(result.is_in_photo_rectangle, grid, rectangles)

  var sorter = Sorter {
    grid,
    is_kept: regions.kept_tiles(grid, rectangles),
    is_in_photo_rectangle: regions.tiles_in_photo_rectangles(grid, rectangles),
  }

  // Room that isn't used takes no memory, and lists that grew would be copied.
  sorter.text.reserve(grid.tile_count())
  sorter.photos.reserve(grid.tile_count())
  sorter
}

// The picture with its photographs blank. A tile with few colors is as it was given.
pub spec fn Sorter.exact_tiles(self) -> [Tile] {
  opaque

  claim result.size == @tiles.size
  claim every index, tile in @tiles { result[index] == tile or examine.has_many_colors(tile) }
  claim every index, choice in @layout.choices {
    result[index] == match choice {
      :flat(color) => [color; tile_area]
      :text => @tiles[index]
      :repeated(source) => result[source]
      :photo => blank_tile
    }
  }

  claim every index, tile in @tiles {
    result[index] == if @is_photo(index) { blank_tile } else { tile }
  }

  range_list(0, @tiles.size).map(index => if @is_photo(index) { blank_tile } else { @tiles[index] })
}

// The tile is a photograph, or a copy of one.
spec fn Sorter.is_photo(self, index: Int) -> Bool {
  @layout.choices.get(
    if @layout.choices.get(index) is some(:repeated(source)) { source } else { index }
  ) is some(:photo)
}

// The pixels that a tile shows.
pub inline fn Sorter.view(self, index: Size) -> View {
  claim result.shows(@tiles[index]) and result.exact_pixels() == @exact_tiles()[index]

  original = @layout.original(index)
  match @layout.choices[original] {
    :flat(color) => :flat(color)
    :text => :exact(@text[@places[original]])
    :photo => :photo(@photos[@places[original]])
    :repeated(_) => panic("a source is never a copy")
  }
}

pub Sorter is Collector {
  fn prepare(grid: Grid, first: Size, take tiles: List<Tile>) -> Band {
    claim result.tiles == old tiles

    fingerprints = List.filled_by(tiles.size, i => {
      look = examine.look_of(tiles[i], grid.visible(first + i))
      Fingerprint { look, hash: if look is :flat { 0 } else { hash_of(tiles[i]) } }
    })

    Band { first, tiles, fingerprints }
  }

  fn count(self) -> Size { @layout.choices.size }
  fn wanted(self) -> Size { @grid.tile_count() }

  fn add(edit self, take band: Band) {
    claim @tiles == old @tiles + band.tiles

    @add_band(band)
  }
}

simd fn Sorter.add_band(edit self, band: Band) {
  proved require band.first == @tiles.size
  claim @tiles == old @tiles + band.tiles and @grid == old @grid

  for i, tile in band.tiles { @add_tile(tile, band.fingerprints[i]) }
}

inline fn Sorter.add_tile(edit self, tile: Tile, fingerprint: Fingerprint) {
  proved require examine.is_fair(fingerprint.look, tile)
  claim @tiles == old @tiles + [tile] and @looks == old @looks + [fingerprint.look]

  choice = @choice_for(tile, fingerprint)
  @places.push(if choice is :text { @text.size } else { @photos.size })
  if choice is :text { @text.push(tile) }
  if choice is :photo { @photos.push(tile) }
  @layout.push(choice)
  @tiles = proof_only(@tiles + [tile])
  @looks = proof_only(@looks + [fingerprint.look])
}

inline fn Sorter.choice_for(edit self, tile: Tile, fingerprint: Fingerprint) -> Choice {
  if fingerprint.look is :flat { return :flat(tile[0]) }
  index = @layout.choices.size
  source = @sources.get_or_insert(fingerprint, index)
  if @layout.can_copy(source) and @view(source).shows(tile) {
    if @layout.is_exact(source) or not @must_be_exact(index, tile, fingerprint.look) {
      return :repeated(source)
    }

    // This tile can't copy a photograph, so it takes that one's place for later copies.
    @sources[fingerprint] = index
  }

  if @must_be_exact(index, tile, fingerprint.look) { :text } else { :photo }
}

// A --photo gives up text, but never a tile that's kept or has few colors.
inline fn Sorter.must_be_exact(self, index: Size, tile: Tile, look: Look) -> Bool {
  @is_kept[index]
    or (look is :text and (not @is_in_photo_rectangle[index] or examine.has_few_colors(tile)))
}

simd fn hash_of(tile: Tile) -> u64 {
  var lanes = [u32(1); 32]
  for start in 0..tile_area by 32 {
    for k in 0..32 {
      lanes[k] = ((lanes[k] ^ tile[start + k]) *% 0x9e37_79b1).rotate_left(15)
    }
  }

  var hash = u64(0)
  for lane in lanes {
    hash = ((hash ^ u64(lane)) *% 0x9e37_79b9_7f4a_7c15).rotate_left(29)
  }

  hash
}
