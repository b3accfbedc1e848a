import ./samples { drawn, pixels_of }

test "rows come back as they went in, whatever the size" {
  width = each(1, 15, 16, 17, 40)
  height = each(1, 16, 33)
  image = drawn(width, height, (x, y) => u32(y * width + x))
  expect pixels_of(image) == List.filled_by(width * height, i => u32(i))
}

test "a tile that overhangs the picture repeats its last column and row" {
  image = drawn(18, 17, (x, y) => u32(100 * y + x))
  expect image.grid.visible(0) == Visible {}
  expect image.grid.visible(3) == Visible { width: 2, height: 1 }
  for i, pixel in image.tiles[3] {
    expect pixel == if i % 16 == 0 { 1616 } else { 1617 }
  }
}

expect rgba(1, 2, 3, 4) == 0x04030201
expect [red(0x04030201), green(0x04030201), blue(0x04030201), alpha(0x04030201)] == [1, 2, 3, 4]

test "the largest pictures that are allowed" {
  (width, height) = each((32_768, 32_768), (1_048_576, 1024), (16, 67_108_864))
  expect not Grid { width, height }.is_too_large()
  expect Grid { width: width + 1, height }.is_too_large()
  expect Grid { width, height: height + 1 }.is_too_large()
}
