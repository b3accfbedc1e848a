import ./samples { Patches, gray, screenshot, sort_tiles }

test "each kind of tile, where a flat one is never a copy" {
  layout = sort_tiles(screenshot([
    :white,
    :words,
    :photo,
    :white,
    :photo,
    :words,
    :words,
    :speckles,
    :glass,
  ])).layout
  expect layout.choices == [
    :flat(gray(255)),
    :text,
    :photo,
    :flat(gray(255)),
    :repeated(2),
    :repeated(1),
    :repeated(1),
    :text,
    :photo,
  ]

  expect List.filled_by(9, i => i).filter(i => not layout.is_exact(i)) == [2, 4, 8]
  expect layout.indexes_of(:photo) == [2, 8]
}

test "a tile that differs in one bit isn't a copy" {
  var image = screenshot([:words, :words])
  image.tiles[1][each(0, 100, 255)] ^= 0x0100_0000
  expect sort_tiles(image).layout.choices == [:text, :text]
}

test "every repeat is found, and refers to the first such tile" (patches: Patches) {
  image = screenshot(patches)
  for index, choice in sort_tiles(image).layout.choices {
    first = image.tiles.find(image.tiles[index]) else panic("it's there")
    is_repeat = first < index and Set.of(image.tiles[index]).size > 1
    expect (choice is :repeated(_)) == is_repeat
    expect not is_repeat or choice == :repeated(first)
  }
}
