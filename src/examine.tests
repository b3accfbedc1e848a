import ./plain/examine as plain
import ./samples { drawn, gray, lettering, noise, photograph, tile_of }

fn look(color_at: pure fn(Int, Int) -> Color) -> Look { look_of(tile_of(color_at), Visible {}) }

test "a tile is flat only if every pixel is the same" {
  var tile = [gray(9); tile_area]
  expect look_of(tile, Visible {}) == :flat
  tile[each(0, 1, 255)] ^= each(0x1, 0x0100_0000)
  expect look_of(tile, Visible {}) == :text
}

test "grain is exact with 16 colors, and a photograph with 17" {
  expect look((x, y) => gray(Int(noise(x, y) % 16))) == :text
  expect look((x, y) => gray(if x + y == 30 { 16 } else { Int(noise(x, y) % 16) })) == :photo
}

test "colors are counted as a Set counts them" (seed: u8, levels: u8) {
  tile = tile_of((x, y) => noise(x + seed, y) % (u32(levels) % 20 + 1) *% 0x4000_0001)
  expect has_few_colors(tile) == (Set.of(tile).size <= 16)
}

test "smoothed text is text, on a plain background or on a gradient that runs either way" {
  expect Set.of(tile_of(lettering)).size > 32
  expect look(lettering) == :text
  expect look((x, y) => if lettering(x, y) == gray(255) { gray(230 + y) } else { lettering(x, y) })
    == :text
  expect look((x, y) => if lettering(x, y) == gray(255) { gray(230 + x) } else { lettering(x, y) })
    == :text
}

test "the tip of a letter in the corner of a gradient is text" {
  expect look((x, y) => if x == 15 and y == 15 {
    gray(255)
  } else if x == 15 and y == 14 {
    gray(200)
  } else {
    gray(60 + y)
  }) == :text
}

// Older desktops draw a pressed button like this.
test "smoothed text on a stipple is text" {
  expect look((x, y) => if lettering(x, y) == gray(255) and (x + y) % 2 == 0 {
    gray(208)
  } else {
    lettering(x, y)
  }) == :text
}

test "photographs are photographs, even with doubled pixels" {
  expect look(photograph) == :photo
  expect look(noise) == :photo
  expect look((x, y) => noise(x / 2, y / 2)) == :photo
}

test "padding doesn't make a photograph look drawn" {
  (width, height) = each((16, 2), (2, 16), (5, 5))
  image = drawn(width, height, noise)
  expect look_of(image.tiles[0], image.grid.visible(0)) == :photo
}

test "any part of any tile looks as it does to the plain version" (
  seed: u16,
  visible: Visible,
  kept: u32,
  run: u8,
  ink: u8,
) {
  tile = tile_of((x, y) => if noise(x / (run % 4 + 1), y / (run / 64 + 1) + seed) % 256 < ink {
    noise(x + seed, y) & kept
  } else {
    gray(run % 2 * ((x + y) % 2))
  })

  expect look_of(tile, visible).name == plain.look_of(tile, visible).name
}

test "a step of 64 in any channel is an edge, wherever it is, and one of 63 isn't" {
  (shift, step, is_across) = (each(0, 8, 16, 24), each(-64, -63, 63, 64), each(true, false))
  for start in 1..tile_side {
    tile = tile_of((x, y) => {
      u32(if (if is_across { x } else { y }) < start { 100 } else { 100 + step }) << shift
    })

    expect is_edged(tile) == (step.abs() == 64)
  }
}

test "the end of a row isn't beside the start of the next, and a diagonal doesn't count" {
  expect not is_edged(tile_of((x, _) => gray(16 * x)))
  expect not is_edged(tile_of((x, y) => gray(40 * min(x + y, 6))))
}

test "any part of any tile is edged just if it is to the plain version" (
  visible: Visible,
  spot: u8,
  change: u32,
) {
  image = drawn(visible.width, visible.height, (x, y) => {
    photograph(x, y) ^ if y * tile_side + x == spot { change & 0x7f7f_7f7f } else { 0 }
  })

  expect is_edged(image.tiles[0]) == plain.is_edged(image.tiles[0], visible)
}
