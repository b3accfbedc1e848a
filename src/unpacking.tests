import ./plain/packing as plain
import ./plain/picture as whole { Picture }
import ./samples { drawn, lettering, photograph, pixels_of, sort_tiles, unpack }

// It has two groups of photographs, and its last band copies text and a photograph from its first.
const tall: Picture = drawn(16 * 17, 16 * 18, (x, y) => {
  if x < 16 { lettering(x, y % (16 * 17)) } else { photograph(x, y % (16 * 17)) }
})

test "a strip may need photographs from several groups, on any number of cores" {
  file = packing.pack(sort_tiles(tall), 10_000).file
  expect packing.open(file).photo_streams.size == 2
  expect pixels_of(unpack(file, workers: each(1, 3)).image) == pixels_of(plain.unpack(file).image)
}

const narrow: Picture = drawn(32, 16 * 6, (x, y) => {
  if x < 16 { lettering(x, y % 32) } else { photograph(x, y % 64) }
})

const narrow_file: List<u8> = packing.pack(sort_tiles(narrow), 1000).file catch _ {
  panic("it fits")
}

const narrow_unpacked: Picture = plain.unpack(narrow_file).image catch _ { panic("it's whole") }

test "the cores may take turns in any order" {
  expect simulate(() => unpack(narrow_file, workers: 3)).image == narrow_unpacked
}
