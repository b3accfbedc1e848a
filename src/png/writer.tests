import ../samples { drawn, read_png, write_png }

test "a picture reads back as it was written" (width: u8, height: u8, seed: u32) {
  image = drawn(width % 40 + 1, height % 40 + 1, (x, y) => seed *% u32(x / 3 + 7 * y))
  expect read_png(write_png(image)) == image
}

test "an indexed picture reads back in its palette's colors" {
  palette: [Color; 3] = [0xff102030, 0xff405060, 0xff708090]
  grid = Grid { width: each(1, 20, 301), height: 3 }
  pixels = List.filled_by(3 * 200, i => {
    (x, y) = (i % 200 * 2, i / 200)
    u8((x + y) % 3 * 16 + (x + y + 1) % 3)
  })

  file = file_of(indexed_head(grid, palette), [indexed_strip_of(grid, 3, pixels, 200)])
  expect read_png(file) == drawn(grid.width, 3, (x, y) => palette[(x + y) % 3])
}
