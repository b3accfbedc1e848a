import ./packing
import ./samples { Patches, read_png, screenshot, sort_tiles }

// Reads a color as a person would, by its strongest channel.
fn hue(color: Color) -> Str {
  if red(color) == green(color) == blue(color) { return "gray" }
  if red(color) > max(green(color), blue(color)) { return "orange" }
  if green(color) > blue(color) { "green" } else { "blue" }
}

fn green_over_white(color: Color) -> Int {
  opacity = F64(alpha(color)) / 255.0
  (opacity * F64(green(color)) + (1.0 - opacity) * 255.0).round().to_int_clamped(0, 255)
}

test "every pixel is tinted by the choice that's in the packed file" (patches: Patches, cut: u8) {
  image = screenshot(patches, cut)
  packed = packing.pack(sort_tiles(image), samples.no_limit)
  map = read_png(draw(sort_tiles(image)))
  expect map.grid == image.grid
  for index, choice in packing.open(packed.file).layout.choices {
    expected = match choice {
      :flat(_) => "gray"
      :text => "blue"
      :repeated(_) => "green"
      :photo => "orange"
    }

    expect map.tiles[index].all(pixel => hue(pixel) == expected)
    for i, pixel in image.tiles[index] {
      expect map.tiles[index][i] == palette[Int(tint_of(choice)) * 4 + green_over_white(pixel) / 64]
    }
  }
}

fn map_of(color_at: pure fn(Int, Int) -> Color) -> List<Color> {
  samples.pixels_of(read_png(draw(sort_tiles(samples.drawn(16, 16, color_at)))))
}

const light_blue = rgba(157, 181, 233)

test "what was erased isn't on the map, though it still comes back" {
  erased = samples.drawn(16, 16, (x, y) => if x == y { 0 } else { rgba(255, 255, 255, 0) })
  sorted = sort_tiles(erased)
  expect read_png(draw(sorted)).tiles == [[light_blue; 256]]
  expect samples.unpack(packing.pack(sorted, 1_000_000).file).image == erased
  expect Set.of(map_of((x, y) => rgba(u8(x), u8(16 * y), 0, 0))).size == 1
}

test "black words on clear black are on the map" {
  expect map_of((x, y) => rgba(0, 0, 0, if x == y { 255 } else { 0 }))
    == List.filled_by(256, i => if i % 16 == i / 16 { rgba(10, 70, 200) } else { light_blue })
}

expect map_of((_, _) => rgba(0, 0, 0, 160)) == map_of((_, _) => samples.gray(95))

test "at every level and opacity, a pixel is shaded as it would look over white" {
  image = samples.drawn(256, 256, (x, y) => rgba(u8(y), u8(x), u8(255 - x), u8(y)))
  map = samples.pixels_of(read_png(draw(sort_tiles(image))))
  for i, pixel in samples.pixels_of(image) {
    expect palette.find(map[i]).map(place => place % 4) == green_over_white(pixel) / 64
  }
}
