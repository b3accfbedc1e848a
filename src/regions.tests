expect Rectangle.parse("40,900,600,32") == Rectangle { x: 40, y: 900, width: 600, height: 32 }

expect Rectangle.parse("007,0,999999999,000000001")
  == Rectangle { x: 7, y: 0, width: 999_999_999, height: 1 }

test "each of the four numbers has one to nine digits, and nothing else" {
  var numbers: List<Text> = ["1", "2", "3", "4"]
  numbers[each(0..4)] =
    each("", "1000000000", "0000000001", "-1", "+1", " 1", "1 ", "1.0", "1_0", "0x1", "1K", "١")
  expect Rectangle.parse(numbers.join(",")) is none
}

test "a rectangle has just four numbers, and isn't empty" {
  expect Rectangle.parse(each("", "1,2,3", "1,2,3,4,", "1,2,3,4,5", "1,2,0,4", "1,2,3,00")) is none
}

test "a tile is kept just if one of its pixels is in the picture and in a rectangle" (
  width: u8,
  height: u8,
  drawn: List<[u8; 4]>,
) {
  grid = Grid { width: width % 70 + 1, height: height % 70 + 1 }
  rectangles = drawn.first_items(3).map(numbers => {
    [x, y, across, down] = numbers
    Rectangle { x: x % 80, y: y % 80, width: across % 50 + 1, height: down % 50 + 1 }
  })

  var expected = List.filled(grid.tile_count(), false)
  for rectangle in rectangles {
    var has_pixel = false
    for y in rectangle.y..rectangle.y + rectangle.height {
      for x in rectangle.x..rectangle.x + rectangle.width {
        if x >= grid.width or y >= grid.height { continue }
        expected[y / 16 * grid.columns() + x / 16] = true
        has_pixel = true
      }
    }

    expect rectangle.is_outside(grid) == not has_pixel
  }

  expect kept_tiles(grid, Rectangles { keep: rectangles }) == expected
}

test "a tile is inside a --photo just if that one has every pixel that it has in the picture" (
  width: u8,
  height: u8,
  drawn: List<[u8; 4]>,
) {
  grid = Grid { width: width % 70 + 1, height: height % 70 + 1 }
  rectangles = drawn.first_items(3).map(numbers => {
    [x, y, across, down] = numbers
    Rectangle { x: x % 80, y: y % 80, width: across % 80 + 1, height: down % 80 + 1 }
  })

  var expected = List.filled(grid.tile_count(), false)
  for r in rectangles {
    var has_all = List.filled(grid.tile_count(), true)
    for y in 0..grid.height {
      for x in 0..grid.width {
        if 0 <= x - r.x < r.width and 0 <= y - r.y < r.height { continue }
        has_all[y / 16 * grid.columns() + x / 16] = false
      }
    }

    for index, edit mark in expected { mark = mark or has_all[index] }
  }

  expect tiles_in_photo_rectangles(grid, Rectangles { photo: rectangles }) == expected
}

// The tiles inside a --photo, in a picture of 3 by 2 whose last column and row are cut short.
fn inside(text: Str) -> List<Int> {
  rectangle = Rectangle.parse(text) else panic("it's a rectangle")
  grid = Grid { width: 40, height: 20 }
  marks = tiles_in_photo_rectangles(grid, Rectangles { photo: [rectangle] })
  List.filled_by(6, i => Int(i)).filter(i => marks[i])
}

test "a tile that misses one row or column of pixels isn't inside, and padding doesn't count" {
  expect inside("16,0,16,16") == [1] and inside("32,16,8,4") == [5]
  expect inside("016,0,999999999,999999999") == [1, 2, 4, 5]
  expect inside(each("17,0,15,16", "16,1,16,15", "16,0,15,16", "16,0,16,15")) == []
  expect inside(each("32,16,7,4", "32,16,8,3", "33,0,99,99", "3,0,4,20", "999999999,0,9,99")) == []
}
