import cursor
import ./photo_encoding
import ./plain/packing as plain
import ./plain/picture as whole { Picture }
import ./samples {
  drawn, gray, lettering, pack_with_room, photograph, pixels_of, png_of, sort_tiles, unpack,
  with_checksum, without_checksum,
}

// It has two groups of photographs, and its last band copies text and a photograph from its first.
const tall: Picture = drawn(16 * 17, 16 * 18, (x, y) => {
  if x < 16 { lettering(x, y % (16 * 17)) } else { photograph(x, y % (16 * 17)) }
})

test "a strip may need photographs from several groups, on any number of cores" {
  file = packing.pack(sort_tiles(tall), 10_000).file
  expect packing.open(file).photo_groups.size == 2
  expect pixels_of(unpack(file, workers: each(1, 3)).image) == pixels_of(plain.unpack(file).image)
}

const narrow: Picture = drawn(32, 16 * 6, (x, y) => {
  if x < 16 { lettering(x, y % 32) } else { photograph(x, y % 64) }
})

const narrow_file: List<u8> = packing.pack(sort_tiles(narrow), 1000).file catch _ {
  panic("it fits")
}

const narrow_unpacked: Picture = plain.unpack(narrow_file).image catch _ { panic("it's whole") }

test "the cores may take turns in any order" {
  expect simulate(() => unpack(narrow_file, workers: 3)).image == narrow_unpacked
}

// It has stretches of text, of photographs, of both and of neither, so each stage gets its turn to
// run ahead. Its last bands copy its first.
const striped: Picture = drawn(32, 16 * 12, (x, y) => match (y / 16, x / 16) {
  (0, 0) | (10, 1) => photograph(x % 16, y % 16)
  (0, 1) | (11, _) => lettering(x % 16, y % 16)
  (1..=3, _) | (8, 0) => gray(Int(x % 16 == y / 16) + x / 16 * 2)
  (4..=5, _) | (8..=9, 1) => photograph(x, y)
  else => gray(y / 16)
})

const striped_quality: u8 = 20

// Its file as far as the photographs, which is the header and the exact tiles.
fn striped_start() -> List<u8> { without_checksum(pack_with_room(striped, 0).file) }

// The file as it would be if a group had `size` photographs. The group `spoiled` has a spare byte.
fn striped_file(size: Size, spoiled: Int? = none) -> List<u8> {
  var file = striped_start()
  file[packing.quality_at] = striped_quality
  spectra = photo_tiles.spectra_of(sort_tiles(striped).photos)
  for group, part in spectra.chunks(size).list() {
    spare = List.filled(Int(spoiled == group), u8(0))
    cursor.put_length_prefixed(edit file, photo_encoding.encode(part, striped_quality) + spare)
  }

  with_checksum(file)
}

const in_pairs: List<u8> = striped_file(2) catch _ { panic("it fits") }

const striped_unpacked: Picture = plain.unpack(
  striped_file(photo_tiles.default_group_size)
).image catch _ {
  panic("it's whole")
}

// With these, cores keep having to wait and be woken.
const tight_limits = [
  Limits { strip_tiles: 1, max_text_tiles_waiting: 0, max_groups_ahead: 0, max_strips_waiting: 1 },
  Limits { strip_tiles: 1, max_text_tiles_waiting: 2, max_groups_ahead: 1, max_strips_waiting: 2 },
  Limits { strip_tiles: 1, max_groups_ahead: 0, max_strips_waiting: 1 },
  Limits { strip_tiles: 4, max_text_tiles_waiting: 1 },
]

test "it ends with the same pixels when every stage has to wait for the next" {
  set_time_limit(120s)
  (limits, workers, write_time) = (each(tight_limits), each(1, 3), each(none, 1ms))
  contents = packing.open(in_pairs, photo_group_size: 2)
  expect contents.photo_groups.size == 4
  png = simulate(only: [], () => png_of(contents, workers, limits, write_time))
  expect pixels_of(samples.read_png(png)) == pixels_of(striped_unpacked)
}

// The same, but the first photograph and the last are marked as edged, so that their group is
// needed before all the others and after them.
fn edged_file(size: Size, rest_quality: u8) -> List<u8> {
  var file = striped_start()
  file[packing.version_at] = packing.Version.raised_edges.byte
  file[packing.quality_at] = rest_quality
  spectra = photo_tiles.spectra_of(sort_tiles(striped).photos)
  last = spectra.size - 1
  marks = photo_tiles.encode_marks(List.filled_by(spectra.size, i => i == 0 or i == last))
  edged = photo_tiles.encode([spectra[0], spectra[last]], 60, size)
  file.extend(photo_tiles.edged_part(60, marks, edged))
  file.extend(photo_tiles.encode(spectra[1..last], rest_quality, size))
  with_checksum(file)
}

test "it ends with the same pixels when edged tiles have groups of their own" {
  set_time_limit(120s)
  (limits, rest_quality) = (each(tight_limits), each(0, striped_quality))
  expected = plain.unpack(edged_file(photo_tiles.default_group_size, rest_quality)).image
  file = edged_file(2, rest_quality)
  contents = packing.open(file, photo_group_size: 2)
  png = simulate(only: [], () => png_of(contents, 3, limits))
  expect pixels_of(samples.read_png(png)) == pixels_of(expected)
}

fn with_spoiled_text(file: [u8]) -> List<u8> {
  var spoiled = without_checksum(file)
  end = striped_start().size
  spoiled[end - 20..end].fill(0)
  with_checksum(spoiled)
}

const spoiled_files: [List<u8>; 3] = ([
  striped_file(2, 0),
  striped_file(2, 3),
  with_spoiled_text(in_pairs),
]) catch _ {
  panic("it fits")
}

test "damage wakes and stops every core, whatever it's waiting for" {
  set_time_limit(120s)
  (limits, workers, write_time) = (each(tight_limits), each(1, 3), each(none, 1ms))
  contents = packing.open(spoiled_files[each(0..3)], photo_group_size: 2)
  expect simulate(only: [], () => png_of(contents, workers, limits, write_time)) fails Damaged {}
}

// Nothing takes text away after that, so the whole picture's would pile up.
test "no more text is decoded once another core has found damage" {
  contents = packing.open(in_pairs, photo_group_size: 2)
  with Board = Progress.new(contents, tight_limits[0]) {
    Board.give_up()
    work(contents, decodes_text: true)
    expect Board.add_text.calls.size <= 1
  }
}
