import ./plain/packing as plain
import ./plain/picture as whole { Picture }
import ./samples {
  Patches, desktop, exact_size, no_limit, pack_with_room, pixels_of, screenshot, sort_tiles, unpack,
  with_checksum, without_checksum, worst_error,
}

fn every_kind() -> Picture {
  screenshot([:white, :words, :photo, :photo, :words, :glass, :speckles], 0x35)
}

test "the limit is kept, and only photographs pay for it" (patches: Patches, cut: u8, spare: u16) {
  image = screenshot(patches, cut)
  limit = exact_size(sort_tiles(image)) + spare % 1000
  packed = pack(sort_tiles(image), limit)
  expect packed.file.size <= limit

  (unpacked, layout) = (unpack(packed.file), sort_tiles(image).layout)
  expect unpacked.layout == layout and unpacked.quality == packed.quality
  expect unpacked.image.grid == image.grid
  for index, tile in image.tiles {
    if Set.of(tile).size <= 16 or layout.is_exact(index) {
      expect unpacked.image.tiles[index] == tile
    }

    if layout.choices[index] is :repeated(source) {
      expect source < index
      (a, b) = (image.grid.visible(index), image.grid.visible(source))
      for y in 0..min(a.height, b.height) {
        for at in 16 * y..16 * y + min(a.width, b.width) {
          expect unpacked.image.tiles[index][at] == unpacked.image.tiles[source][at]
        }
      }
    }
  }
}

test "it's refused one byte below what the exact tiles need, and not at that size" (
  patches: Patches,
) {
  image = screenshot(patches)
  needed = exact_size(sort_tiles(image))
  expect pack(sort_tiles(image), needed).file.size == needed
  expect pack(sort_tiles(image), needed - 1) fails OverLimit { exact_size: needed }
  expect pack(sort_tiles(image), 0) fails OverLimit { exact_size: needed }
}

test "the quality is lowered no further than it has to be" {
  image = every_kind()
  best = pack(sort_tiles(image), no_limit)
  expect best.quality == 100
  expect worst_error(unpack(best.file).image.tiles[3], image.tiles[3]) <= 4
  expect pack(sort_tiles(image), best.file.size).quality == 100

  room = each(0, 10, 40, 100, 200)
  packed = pack_with_room(image, room)
  spectra = photo_tiles.spectra_of(sort_tiles(image).photos)
  expect photo_tiles.encode(spectra, packed.quality + 1).size > room
  expect (packed.quality > 0) == (room >= 40)
}

test "the largest limit there is can be given" {
  expect pack(sort_tiles(every_kind()), Int.max_value()).quality == 100
}

test "a file that's cut short, extended or changed is refused" {
  file = pack(sort_tiles(every_kind()), no_limit).file
  expect unpack("\u{89}PNG") fails :not_packed
  expect unpack(file + [0]) fails :damaged
  for at in signature_size..file.size {
    var changed = copy file
    changed[at] ^= 0x10
    expect unpack(changed) fails :damaged
    expect unpack(file[..at]) fails :damaged
  }
}

// The second tile is edged, and the one below it is a copy.
fn some_edged() -> Picture {
  samples.drawn(80, 32, (x, y) => match x / 16 {
    0 => samples.lettering(x, y)
    1 => samples.photograph(x, y % 16) ^ if x == 20 and y % 16 == 4 { 0x80 } else { 0 }
    else => samples.photograph(x, y)
  })
}

// One is of each version.
const sample_files: [List<u8>; 2] = ([
  pack(sort_tiles(every_kind()), no_limit).file,
  pack_with_room(some_edged(), 90).file,
]) catch _ {
  panic("they fit")
}

expect sample_files[0].starts_with("SHOT\u{1}") and sample_files[1].starts_with("SHOT\u{2}")

test "a copy of an edged tile isn't counted, and comes back as its source does" {
  packed = pack_with_room(some_edged(), 90)
  tiles = unpack(packed.file).image.tiles
  expect packed.edged?.count == 1 and tiles[6] == tiles[1]
}

// A panic fails this test, and a refusal doesn't.
test "damage behind a correct checksum can't crash unpacking" (position: u16, byte: u8) {
  var body = without_checksum(sample_files[each(0, 1)])
  body[signature_size + position % (body.size - signature_size)] = byte
  image = unpack(with_checksum(body)).image catch _ { return }
  expect image.grid == Grid { width: body.load_be32(width_at), height: body.load_be32(height_at) }
}

const version1_file: [u8] = embed "../test/golden/version1.shot"
const version1_picture: [u8] = embed "../test/golden/version1.png"

// A round trip would still pass after a change to a model or a constant that broke people's files.
test "a file that's already been packed still unpacks to the same pixels" {
  expect unpack(version1_file).image == samples.read_png(version1_picture)
}

const version2_file: [u8] = embed "../test/golden/version2.shot"
const version2_picture: [u8] = embed "../test/golden/version2.png"

test "so does one whose edged tiles were raised" {
  expect version2_file.starts_with("SHOT\u{2}")
  expect unpack(version2_file).image == samples.read_png(version2_picture)
}

fn expect_same_as_plain(image: Picture, room: Int) {
  limit = exact_size(sort_tiles(image)) + room
  file = pack(sort_tiles(image), limit).file
  expect file == plain.pack(image, limit).file
  expect pixels_of(unpack(file).image) == pixels_of(plain.unpack(file).image)
}

test "generated desktops pack and unpack as in the plain version" (
  width: u8,
  height: u8,
  seed: u16,
  room: u16,
) {
  expect_same_as_plain(desktop(width % 100 + 1, height % 70 + 1, seed), room % 3000)
}

test "kept pixels come back at any limit that's accepted, packed as in the plain version" (
  patches: Patches,
  cut: u8,
  drawn: [[u8; 4]; 2],
  room: u8,
) {
  image = screenshot(patches, cut)
  keep = drawn.map(numbers => {
    [x, y, across, down] = numbers
    Rectangle { x: x % 48, y: y % 64, width: across % 30 + 1, height: down % 30 + 1 }
  })

  rectangles = Rectangles { keep }
  sorted = sort_tiles(image, rectangles)
  limit = exact_size(sorted) + room
  file = pack(sorted, limit).file
  expect file == plain.pack(image, limit, rectangles).file

  (pixels, width) = (pixels_of(unpack(file).image), image.grid.width)
  for at, pixel in pixels_of(image) {
    if keep.any(r => 0 <= at % width - r.x < r.width and 0 <= at / width - r.y < r.height) {
      expect pixels[at] == pixel
    }
  }
}

test "a --photo harms no tile that's outside, kept or of few colors, as in the plain version" (
  patches: Patches,
  cut: u8,
  drawn: [[u8; 4]; 3],
  kept_pixel: [u8; 2],
  room: u8,
) {
  image = screenshot(patches, cut)
  keep: List<Rectangle> = [
    Rectangle { x: kept_pixel[0] % 48, y: kept_pixel[1] % 64, width: 1, height: 1 },
  ]
  photo = drawn.map(numbers => {
    [x, y, across, down] = numbers
    Rectangle { x: x % 5 * 8, y: y % 5 * 8, width: across % 48 + 8, height: down % 48 + 8 }
  })

  rectangles = Rectangles { keep, photo }
  (usual, sorted) = (sort_tiles(image, Rectangles { keep }), sort_tiles(image, rectangles))
  limit = exact_size(sorted) + room
  file = pack(sorted, limit).file
  expect file.size <= limit and file == plain.pack(image, limit, rectangles).file

  back = unpack(file).image
  for index, tile in image.tiles {
    is_owed = sorted.is_kept[index]
      or Set.of(tile).size <= 16
      or (usual.layout.is_exact(index) and not sorted.is_in_photo_rectangle[index])
    if is_owed { expect back.tiles[index] == tile }
  }
}

test "several groups of edged tiles and of the rest pack and unpack as in the plain version" {
  set_time_limit(120s)
  image = samples.drawn(16 * 33, 16 * 24, (x, y) => {
    samples.photograph(x, y) ^ if x % 48 == 4 and y % 16 == 4 { 0x80 } else { 0 }
  })

  (room, is_rest_gray) = each((1000, true), (4500, false))
  packed = pack_with_room(image, room)
  expect packed.edged?.count == 11 * 24
  expect (packed.quality == 0) == is_rest_gray
  expect_same_as_plain(image, room)
}

test "smoothed fonts and a photograph pack and unpack as in the plain version" {
  expect_same_as_plain(samples.read_png(samples.desktop_png), each(0, 300, 1500, 100_000))
}

test "damage behind a correct checksum does what it does in the plain version" (
  position: u16,
  byte: u8,
) {
  var body = without_checksum(sample_files[each(0, 1)])
  body[position % body.size] = byte
  file = with_checksum(body)
  expected = plain.unpack(file).image catch _ {
    expect unpack(file) fails _
    return
  }

  expect pixels_of(unpack(file).image) == pixels_of(expected)
}

// Zeros decode as black tiles, thousands to a byte.
fn zeros_file(width: u32, height: u32) -> List<u8> {
  var body = concat(["SHOT\u{1}", width.be_bytes(), height.be_bytes(), [0]])
  cursor.put_length_prefixed(edit body, List.filled(100_000, u8(0)))
  with_checksum(body)
}

test "a small file that describes a vast picture is refused before it's decoded" {
  (width, height) = each((32_768, 32_769), (1_048_577, 1), (1, 67_108_865), (2_147_483_647, 9999))
  expect open(zeros_file(u32(width), u32(height))) fails :too_large
}
