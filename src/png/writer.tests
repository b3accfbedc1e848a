import ../samples { drawn, read_png }

test "a picture reads back as it was written" (width: u8, height: u8, seed: u32) {
  image = drawn(width % 40 + 1, height % 40 + 1, (x, y) => seed *% u32(x / 3 + 7 * y))
  expect read_png(write_png(image)) == image
}

test "an indexed picture reads back in its palette's colors" {
  palette: [Color; 3] = [0xff102030, 0xff405060, 0xff708090]
  file = write_indexed_png(Grid { width: 20, height: 3 }, palette, (y, edit row) => {
    for x, edit index in row { index = u8((x + y) % 3) }
  })

  expect read_png(file) == drawn(20, 3, (x, y) => palette[(x + y) % 3])
}
