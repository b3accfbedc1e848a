import ./plain/fitting as plain
import ./plain/transform as plain_transform
import ./samples { drawn, photograph, tile_of }

fn fit_photos(tiles: [Spectrum], room: Room) -> Photos { Fitter.new(tiles.list(), room).fit(room) }

fn spectra(count: Int) -> List<Spectrum> {
  List.filled_by(count, i => transform.spectrum_of(tile_of((x, y) => photograph(16 * i + x, y))))
}

test "wherever the search starts, it ends on a quality that fits where the next doesn't" (
  start: Quality,
  room: u16,
) {
  tiles = spectra(3)

  // A sample steers the search again after its first try, so this goes with one and without.
  var fitter = Fitter { spectra: copy tiles, sample: each([], sample_of(tiles)) }
  found = fitter.search_from(Search { ..Search.above(0, 100), next: start }, room % 600)
    else Photos { quality: 0, bytes: [] }
  expect found.bytes == photo_tiles.encode(tiles, found.quality) and found.bytes.size <= room % 600
  expect found.quality == 100 or photo_tiles.encode(tiles, found.quality + 1).size > room % 600
}

test "with many tiles, a sample leads to the quality that lowering it step by step would" {
  tiles = spectra(140)
  room = photo_tiles.encode(tiles, 96).size
  expect List
    .filled_by(4, i => 100 - i)
    .all(quality => photo_tiles.encode(tiles, quality).size > room)
  expect fit_photos(tiles, room).quality == 96
}

expect fit_photos([], 0) == Photos { quality: 100, bytes: [] }

test "whatever was measured beforehand, it ends where the plain version does" (
  room: u16,
  spare: u16,
  count: u8,
) {
  tiles = List.filled_by(count % 12, i => tile_of((x, y) => photograph(16 * i + x, y)))
  found = Fitter.new(tiles.map(transform.spectrum_of), Int(room % 1000) + spare).fit(room % 1000)
  expected = plain.fit_photos(tiles.map(plain_transform.spectrum_of), room % 1000)
  expect found.quality == expected.quality and found.bytes == expected.bytes
}

test "between two qualities, it finds one that fits where the next doesn't, or none" (
  floor: Quality,
  ceiling: Quality,
  room: u8,
) {
  tiles = spectra(3)
  var reached = floor
  if Fitter.new(copy tiles, room).improve_on(floor, ceiling, room) is some(found) {
    expect floor < found.quality <= ceiling
    expect found.bytes == photo_tiles.encode(tiles, found.quality) and found.bytes.size <= room
    reached = found.quality
  }

  expect reached >= ceiling or photo_tiles.encode(tiles, reached + 1).size > room
}

// Faint grain on one level. Where that's halfway between two steps, the averages jump about, so the
// size rises and falls with the quality.
fn grainy_spectra(level: u8, count: Int) -> List<Spectrum> {
  List.filled_by(count, i => transform.spectrum_of(tile_of((x, y) => {
    samples.gray(level % 247 + samples.noise(16 * i + x, y) % 9)
  })))
}

fn expect_gray_only_without_room(tiles: [Spectrum], ceiling: Quality) {
  smallest = List.filled_by(ceiling, i => photo_tiles.encode(tiles, i + 1).size).min() else return
  for room in [smallest - 1, smallest, smallest + 1] {
    found = Fitter.new(tiles.list(), room).improve_on(0, ceiling, room)
    expect (found is none) == (room < smallest)
    photos = found else continue
    expect photos.bytes == photo_tiles.encode(tiles, photos.quality) and photos.bytes.size <= room
    expect photos.quality == ceiling or photo_tiles.encode(tiles, photos.quality + 1).size > room
  }
}

test "photographs are left gray just when no quality fits" (
  level: u8,
  count: u8,
  ceiling: Quality,
) {
  expect_gray_only_without_room(grainy_spectra(level, 1 + count % 12), ceiling)
}

test "that holds for several groups too" {
  set_time_limit(120s)
  expect_gray_only_without_room(grainy_spectra(each(28, 105, 200), 600), each(60, 100))
}

test "a measure is the real size, or else is between that and what's enough" {
  tiles = photo_tiles.spectra_of(
    drawn(64, 64, (x, y) => if y < 32 { samples.noise(x, y) } else { photograph(x, y) }).tiles
  )
  size = photo_tiles.encode(tiles, 90, group_size: 8).size
  enough = each(0, size / 10, size - 1, size, Int.max_value())
  found = measure(tiles, 90, enough, group_size: 8)
  expect if found.is_whole { found.size == size } else { enough < found.size <= size }
  expect enough > size / 10 or not found.is_whole
}

// Smooth tiles that repeat are so predictable that signs are much of their size.
test "the least size is never above the real one, and never falls as the quality rises" {
  tile = each(
    tile_of((x, _) => samples.gray(if x % 8 < 4 { 0 } else { 255 })),
    tile_of((x, _) => samples.gray(160 - x % 8 * 8)),
    tile_of(samples.noise),
    tile_of(photograph),
  )

  tiles = List.filled(300, transform.spectrum_of(tile))
  for quality in 1..=100 {
    expect least_size(tiles, quality - 1) <= least_size(tiles, quality)
    expect least_size(tiles, quality) <= photo_tiles.encode(tiles, quality).size
  }
}
