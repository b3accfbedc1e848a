import ./regions { Rectangle }
import ./samples { Patches, gray, screenshot, sort_tiles }

test "each kind of tile, where a flat one is never a copy" {
  layout = sort_tiles(screenshot([
    :white,
    :words,
    :photo,
    :white,
    :photo,
    :words,
    :words,
    :speckles,
    :glass,
  ])).layout
  expect layout.choices == [
    :flat(gray(255)),
    :text,
    :photo,
    :flat(gray(255)),
    :repeated(2),
    :repeated(1),
    :repeated(1),
    :text,
    :photo,
  ]

  expect List.filled_by(9, i => i).filter(i => not layout.is_exact(i)) == [2, 4, 8]
  expect layout.indexes_of(:photo) == [2, 8]
}

test "a tile that differs in one bit isn't a copy" {
  var image = screenshot([:words, :words])
  image.tiles[1][each(0, 100, 255)] ^= 0x0100_0000
  expect sort_tiles(image).layout.choices == [:text, :text]
}

test "every repeat is found, and refers to the first such tile" (patches: Patches) {
  image = screenshot(patches)
  for index, choice in sort_tiles(image).layout.choices {
    first = image.tiles.find(image.tiles[index]) else panic("it's there")
    is_repeat = first < index and Set.of(image.tiles[index]).size > 1
    expect (choice is :repeated(_)) == is_repeat
    expect not is_repeat or choice == :repeated(first)
  }
}

// Keeps one pixel of each of these tiles, in rows of three.
fn choices_keeping(patches: [samples.Patch], kept: [Int]) -> List<Choice> {
  keep = kept.map(i => Rectangle { x: i % 3 * 16, y: i / 3 * 16, width: 1, height: 1 })
  sort_tiles(screenshot(patches), Rectangles { keep }).layout.choices
}

test "keeping a tile only changes it if it would have been photographic" {
  expect choices_keeping([:white, :words, :photo, :words, :glass, :static], [0, 1, 2, 3, 5])
    == [:flat(gray(255)), :text, :text, :repeated(1), :photo, :text]
}

test "a kept tile never copies a photograph, and later tiles copy the kept one" {
  same = List.filled(6, samples.Patch.photo)
  expect choices_keeping(same, [2, 4])
    == [:photo, :repeated(0), :text, :repeated(2), :repeated(2), :repeated(2)]
  expect choices_keeping(same[..3], [0]) == [:text, :repeated(0), :repeated(0)]
}

// Gives each of the `inside` tiles a --photo, and keeps one pixel of each that's `kept`.
fn choices_with_photo(patches: [samples.Patch], inside: [Int], kept: [Int] = []) -> List<Choice> {
  keep = kept.map(i => Rectangle { x: i % 3 * 16, y: i / 3 * 16, width: 1, height: 1 })
  photo = inside.map(i => Rectangle { x: i % 3 * 16, y: i / 3 * 16, width: 16, height: 16 })
  sort_tiles(screenshot(patches), Rectangles { keep, photo }).layout.choices
}

test "a --photo only changes a tile that would have been text, and isn't kept" {
  patches: List<samples.Patch> = [:white, :words, :photo, :words, :more_words, :photo]
  expect choices_with_photo(patches, [0, 1, 2, 3, 4, 5], kept: [4])
    == [:flat(gray(255)), :photo, :photo, :repeated(1), :text, :repeated(2)]
}

test "a --photo gives up text with 17 colors, but not with 16" {
  (colors, choice) = each((2, Choice.text), (16, Choice.text), (17, Choice.photo))
  image = samples.drawn(16, 16, (x, y) => gray(if y == 4 and x + 1 < colors { x } else { 255 }))
  rectangles = Rectangles { photo: [Rectangle { x: 0, y: 0, width: 16, height: 16 }] }
  expect sort_tiles(image).layout.choices == [:text]
  expect sort_tiles(image, rectangles).layout.choices == [choice]
}

test "text that's outside or kept never copies what was given up, and later tiles copy that text" {
  same = List.filled(6, samples.Patch.words)
  expected: List<Choice> = [:photo, :repeated(0), :text, :repeated(2), :repeated(2), :repeated(2)]
  expect choices_with_photo(same, [0, 1, 4]) == expected
  expect choices_with_photo(same, [0, 1, 2, 3, 4, 5], kept: [2]) == expected
}

test "a photograph outside still copies one that's inside, whether or not that's kept" {
  expect choices_with_photo([:photo, :photo], [0]) == [:photo, :repeated(0)]
  expect choices_with_photo([:photo, :photo], [0], kept: [0]) == [:text, :repeated(0)]
}
