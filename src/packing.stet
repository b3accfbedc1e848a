// Packs a picture into a file of limited size, and opens such a file. The file has:
//
//   5 bytes  "SHOT" and the format's version, which is 2 if edged tiles were raised, or else 1
//   8 bytes  the width and the height, highest byte first
//   1 byte   the quality of the photographs, apart from edged tiles that were raised
//   …        the exact tiles (exact_tiles.stet)
//   …        the photographic tiles (photo_tiles.stet), apart from those whose quality is 0
//   4 bytes  a CRC-32 of all that, highest byte first
import crc
import cursor
import parallel
import ./coder { Damaged }
import ./exact_tiles { TextGroup }
import ./fitting { Fitter }
import ./examine
import ./layout { Layout }
import ./photo_coding { Quality }
import ./photo_tiles { Group, Place }
import ./picture { Grid, Side, Tile }
import ./raising { Raised, Shares }
import ./regions { Rectangle, Rectangles }
import ./sorting { Sorted }

const magic: [u8; 4] = ['S', 'H', 'O', 'T']

pub table Version | byte: u8 {
  one_quality     | 1
  raised_edges    | 2
}

// Where each field of the header begins, counted from the start of the file.
pub const version_at = 4
const width_at = 5
const height_at = 9
pub const quality_at = 13

pub const signature_size = version_at + 1
const header_size = quality_at + 1
pub const checksum_size = 4
const frame_size = header_size + checksum_size

const text_group_size = exact_tiles.default_group_size

// `quality` is that of the photographs, apart from edged tiles that were raised.
pub data Packed { file: List<u8>, quality: Quality, edged: Raised?, exact_size: Size }

// The exact tiles alone need `exact_size` bytes, with the header and the checksum.
pub data OverLimit { exact_size: Size }

pub spec fn is_over_limit(sorted: Sorted, limit: Int) -> Bool {
  frame_size + exact_tiles.encode(sorted).size > limit
}

// The file has the picture's size, its choices and its exact tiles. This spells out the positions,
// so that a slip in the constants above can't change what's claimed.
pub spec fn is_file_of(file: [u8], sorted: Sorted) -> Bool {
  file.size >= frame_size
    and big_endian(file[5..9]) == sorted.grid.width
    and big_endian(file[9..13]) == sorted.grid.height
    and exact_tiles.parts_in(file[14..file.size - 4], sorted.grid, text_group_size) is some(parts)
    and parts.choices == sorted.layout.choices
    and exact_tiles.tiles_in(parts.choices, parts.groups, sorted.grid) == sorted.exact_tiles()
}

// Whatever the limit, the choices and every tile but the photographs come back from the file. And a
// tile with few colors is never one of those.
pub proof fn exact_tiles_come_back(sorted: Sorted, limit: Int) {
  claim if pack(sorted, limit) returns packed {
    if open(packed.file) returns contents {
      contents.grid == sorted.grid
        and contents.layout == sorted.layout
        and contents.exact_tiles() is some(tiles)
        and every index, tile in sorted.tiles {
          if sorted.layout.is_exact(index) {
            tiles[index] == tile
          } else {
            examine.has_many_colors(tile)
          }
        }
    }
  }
}

// Whatever the limit, the tile of each pixel in a kept rectangle comes back from the file.
pub proof fn kept_pixels_come_back(
  sorted: Sorted,
  rectangles: Rectangles,
  limit: Int,
  rectangle: Rectangle,
  x: Int,
  y: Int,
) {
  spec index = regions.tile_at(sorted.grid, x, y)

  require regions.marks_keep_rectangles(sorted.is_kept, sorted.grid, rectangles)
  require rectangles.keep.has(rectangle), rectangle.covers(sorted.grid, x, y)

  claim if pack(sorted, limit) returns packed {
    if open(packed.file) returns contents {
      contents.layout.is_exact(index)
        and contents.exact_tiles() is some(tiles)
        and tiles[index] == sorted.tiles[index]
    }
  }
}

// Whatever the limit, a tile that looks like text comes back, unless one --photo covers all of it.
pub proof fn text_outside_comes_back(
  sorted: Sorted,
  rectangles: Rectangles,
  limit: Int,
  index: Size,
) {
  require regions.marks_photo_rectangles(sorted.is_in_photo_rectangle, sorted.grid, rectangles)
  require sorted.looks.get(index) is some(:text)
  require every rectangle in rectangles.photo { not rectangle.covers_tile(sorted.grid, index) }

  claim if pack(sorted, limit) returns packed {
    if open(packed.file) returns contents {
      contents.layout.is_exact(index)
        and contents.exact_tiles() is some(tiles)
        and tiles[index] == sorted.tiles[index]
    }
  }
}

pub fn pack(sorted: Sorted, limit: Int) -> Packed fails OverLimit {
  claim if succeeds {
    result.file.size <= limit and is_file_of(result.file, sorted)
  }

  // Photographs never cause a refusal.
  claim fails == is_over_limit(sorted, limit)

  // Raising edged tiles turns no photograph gray, and leaves no edged tile below the one quality.
  claim if succeeds {
    any Fitter.fit(_, room) returned even {
      room == limit - result.exact_size
        and raising.is_fair(result.quality, result.edged, even.quality, room)
    }
  }

  (exact, fitter) = parallel.both_complete(
    () => exact_tiles.encode(sorted),
    () => Fitter.new(photo_tiles.spectra_of(sorted.photos), max(limit, 0)),
  )
  exact_size = frame_size + exact.size
  if exact_size > limit { fail OverLimit { exact_size } }

  photos = raising.share(fitter, sorted.photos, limit - exact_size)
  file = framed(sorted.grid, exact, photos)
  Packed { file, quality: photos.quality, edged: photos.edged, exact_size }
}

fn framed(grid: Grid, exact: [u8], photos: Shares) -> List<u8> {
  claim result.size == frame_size + exact.size + photos.bytes.size
  claim big_endian(result[width_at..height_at]) == grid.width
    and big_endian(result[height_at..quality_at]) == grid.height
  claim result[header_size..result.size - checksum_size] == exact + photos.bytes

  version: Version = if photos.edged is none { :one_quality } else { :raised_edges }
  var file = magic.list()
  file.push(version.byte)
  file.put_be32(u32(grid.width))
  file.put_be32(u32(grid.height))
  file.push(u8(photos.quality))
  file.extend(exact)
  file.extend(photos.bytes)
  file.put_be32(crc.crc32(0, file))
  file
}

pub table Problem | message: Str {
  not_packed      | "it isn't a file that this version of sharpshot packed"
  damaged         | "the packed file is damaged"
  too_large       | "the picture is too large"
}

// A file whose layout has been decoded, and whose tiles haven't.
pub type Contents {
  pub readonly grid: Grid,
  pub readonly quality: Quality,
  pub readonly layout: Layout,
  pub readonly text_streams: List<TextGroup>,
  pub readonly photo_groups: List<Group>,
  photo_places: List<Place?>,  // for each photograph
  photos_before: List<Size>,   // for each tile
}
  claim @layout.choices.size == @grid.tile_count()
  claim exact_tiles.cover(@text_streams, @layout.choices.count_of(:text))

// The picture with its photographs blank, unless its text is damaged.
pub spec fn Contents.exact_tiles(self) -> [Tile]? {
  exact_tiles.tiles_in(@layout.choices, exact_tiles.groups_of(@text_streams), @grid)
}

// Returns none unless the first `signature_size` bytes are those of a packed file.
pub fn version_of(file: [u8]) -> Version? {
  if not file.starts_with(magic) { return none }
  byte = try file.get(version_at)
  Version.all.first_where(version => version.byte == byte)
}

// The format's groups of photographs have the default size, and only tests choose another.
pub fn open(file: [u8], photo_group_size: Size = photo_tiles.default_group_size) -> Contents
    fails Problem {
  require photo_group_size > 0

  // No file can crash it or hang it.
  claim never panics except [coder.ran_on_forever]
  claim terminates
  claim if succeeds { not result.grid.is_too_large() }
  claim every sorted: Sorted {
    if succeeds and is_file_of(file, sorted) {
      result.grid == sorted.grid
        and result.layout == sorted.layout
        and result.exact_tiles() == sorted.exact_tiles()
    }
  }

  // No memory is taken for the tiles of a picture that's too large.
  claim before exact_tiles.read(_, grid, _) { not grid.is_too_large() }

  version = version_of(file) else fail Problem.not_packed
  if file.size < frame_size { fail Problem.damaged }
  end = file.size - checksum_size
  if file.load_be32(end) != crc.crc32(0, file[..end]) { fail Problem.damaged }
  read(file[..end], version, photo_group_size) catch e {
    fail if e is Problem(problem) { problem } else { :damaged }
  }
}

// `bytes` is the whole file but its checksum.
fn read(bytes: [u8], version: Version, photo_group_size: Size) -> Contents {
  require bytes.size >= header_size, photo_group_size > 0
  claim if succeeds {
    result.grid.width == big_endian(bytes[width_at..height_at])
      and result.grid.height == big_endian(bytes[height_at..quality_at])
      and exact_tiles.parts_in(bytes[header_size..], result.grid, text_group_size) is some(parts)
      and parts.choices == result.layout.choices
      and parts.groups == exact_tiles.groups_of(result.text_streams)
  }

  width = Side.of(bytes.load_be32(width_at)) else fail Damaged {}
  height = Side.of(bytes.load_be32(height_at)) else fail Damaged {}
  quality = Quality.of(bytes[quality_at]) else fail Damaged {}
  grid = Grid { width, height }
  if grid.is_too_large() { fail Problem.too_large }

  var input = cursor.new(bytes[header_size..])
  (layout, text_streams) = exact_tiles.read(edit input, grid)
  var photo_count: Size = 0, photos_before = List<Size>.filled(layout.choices.size, 0)
  for index, choice in layout.choices {
    photos_before[index] = photo_count
    photo_count += Int(choice is :photo)
  }

  has_edged = version is :raised_edges
  photos = photo_tiles.read(edit input, photo_count, quality, has_edged, photo_group_size)
  if not input.is_at_end() { fail Damaged {} }
  Contents {
    grid,
    quality,
    layout,
    text_streams,
    photo_groups: photos.groups,
    photo_places: photos.places,
    photos_before,
  }
}

// Where a tile's pixels are among the photographs, unless it's exact or they were left out.
pub inline fn Contents.photo_place_of(self, index: Size) -> Place? {
  if @layout.is_exact(index) { return none }
  @photo_places[@photos_before[@layout.original(index)]]
}

pub fn Contents.decode_photos(self, group: Size) -> List<Tile> fails Damaged {
  require group < @photo_groups.size
  claim never panics except [coder.ran_on_forever]
  claim terminates

  @photo_groups[group].decode()
}
