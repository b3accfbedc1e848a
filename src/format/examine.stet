// The rules for edges that look drawn and for edged photographs, a pixel at a time. None of this
// runs.
part of examine

spec type Edge = compared | level | step | sharp

spec fn has_drawn_edges(tile: [Color], visible: Visible, stride: Int) -> Bool {
  require tile.size == tile_area, stride == 1 or stride == tile_side

  total = count_of(:compared, tile, visible, stride, tile_area)
  level = count_of(:level, tile, visible, stride, tile_area)
  sharp = count_of(:sharp, tile, visible, stride, tile_area)
  soft = count_of(:step, tile, visible, stride, tile_area) - sharp
  sharp > 0 and level > 0 and (2 * level >= total or (8 * level >= total and 2 * sharp >= soft))
}

spec fn count_of(edge: Edge, tile: [Color], visible: Visible, stride: Int, end: Int) -> Int {
  require tile.size == tile_area, stride == 1 or stride == tile_side
  claim result >= 0

  if end <= 0 { return 0 }
  count_of(edge, tile, visible, stride, end - 1) + Int(is_at(edge, tile, visible, stride, end - 1))
}

spec fn is_at(edge: Edge, tile: [Color], visible: Visible, stride: Int, at: Int) -> Bool {
  require tile.size == tile_area, stride == 1 or stride == tile_side

  match edge {
    :compared => is_followed(at, visible, stride, 3)
    :level => is_followed(at, visible, stride, 3)
      and tile[at] == tile[at + 2 * stride]
      and (tile[at] == tile[at + stride] or tile[at + stride] == tile[at + 3 * stride])
    :step => is_followed(at, visible, stride, 1) and tile[at] != tile[at + stride]
    :sharp => is_followed(at, visible, stride, 1) and differ_sharply(tile[at], tile[at + stride])
  }
}

// A visible pixel has `count` more after it on its line.
spec fn is_followed(at: Int, visible: Visible, stride: Int, count: Int) -> Bool {
  (across, down) = if stride == 1 { (count, 0) } else { (0, count) }
  at >= 0 and at % tile_side + across < visible.width and at / tile_side + down < visible.height
}

spec fn differ_sharply(a: Color, b: Color) -> Bool {
  (Int(picture.red(a)) - picture.red(b)).abs() >= 16
    or (Int(picture.green(a)) - picture.green(b)).abs() >= 16
    or (Int(picture.blue(a)) - picture.blue(b)).abs() >= 16
    or (Int(picture.alpha(a)) - picture.alpha(b)).abs() >= 16
}

// A pixel of the row makes an edge with the one to its right, or the one below it.
spec fn has_edge_in_row(tile: Tile, y: Int) -> Bool {
  require 0 <= y < tile_side

  any x in 0..tile_side {
    at = y * tile_side + x
    (x + 1 < tile_side and make_edge(tile[at], tile[at + 1]))
      or (y + 1 < tile_side and make_edge(tile[at], tile[at + tile_side]))
  }
}

spec fn make_edge(a: Color, b: Color) -> Bool {
  any channel in 0..4 {
    (Int(picture.channel_of(a, channel)) - picture.channel_of(b, channel)).abs() >= 64
  }
}

// The marks for a quarter of the tile add their number to the count.
proof fn marks_count(
  marks: u64,
  edge: Edge,
  tile: [Color],
  visible: Visible,
  stride: Int,
  quarter: Int,
) {
  require tile.size == tile_area, stride == 1 or stride == tile_side, 0 <= quarter < 4
  require every k in 0..64 {
    has_bit(marks, k) == is_at(edge, tile, visible, stride, 64 * quarter + k)
  }

  claim count_of(edge, tile, visible, stride, 64 * quarter + 64)
    == count_of(edge, tile, visible, stride, 64 * quarter) + marks.count_ones()

  prove every k in 0..65 {
    count_of(edge, tile, visible, stride, 64 * quarter + k)
      == count_of(edge, tile, visible, stride, 64 * quarter) + marks_below(marks, k)
  }

  all_marks(marks)
}

spec fn marks_below(marks: u64, end: Int) -> Int {
  require 0 <= end <= 64

  if end == 0 { 0 } else { marks_below(marks, end - 1) + Int(has_bit(marks, end - 1)) }
}

proof fn all_marks(marks: u64) { claim marks_below(marks, 64) == marks.count_ones() }
