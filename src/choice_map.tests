import ./packing
import ./samples { Patches, read_png, screenshot, sort_tiles }

// Reads a color as a person would, by its strongest channel.
fn hue(color: Color) -> Str {
  if red(color) == green(color) == blue(color) { return "gray" }
  if red(color) > max(green(color), blue(color)) { return "orange" }
  if green(color) > blue(color) { "green" } else { "blue" }
}

test "every pixel is tinted by the choice that's in the packed file" (patches: Patches, cut: u8) {
  image = screenshot(patches, cut)
  packed = packing.pack(sort_tiles(image), 1 << 30)
  map = read_png(draw(sort_tiles(image)))
  expect map.grid == image.grid
  for index, choice in packing.open(packed.file).layout.choices {
    expected = match choice {
      :flat(_) => "gray"
      :text => "blue"
      :repeated(_) => "green"
      :photo => "orange"
    }

    expect map.tiles[index].all(pixel => hue(pixel) == expected)
    for i, pixel in image.tiles[index] {
      expect map.tiles[index][i] == palette[Int(tint_of(choice)) * 4 + green(pixel) / 64]
    }
  }
}
