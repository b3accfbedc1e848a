// Decides from a tile's colors and edges whether it's flat, text or a photograph.
part format/examine

import masks
import ./picture { Color, Line, Tile, Visible, tile_area, tile_side }

// A tile with no more colors than this is always kept exact.
pub const few_colors = 16

// Neighbors that differ by 16 or more in some channel make a sharp edge.
const sharp_bits: u32 = 0xf0f0_f0f0

pub type Look = flat | text | photo

// The tile has more than 16 different colors.
pub spec fn has_many_colors(tile: Tile) -> Bool {
  any colors: [Color] { are_many_colors_of(colors, tile) }
}

spec fn are_many_colors_of(colors: [Color], tile: Tile) -> Bool {
  colors.size > 16
    and colors.all_distinct(color => color)
    and every color in colors { tile.has(color) }
}

// The tile has 16 different colors or fewer.
pub spec fn fits_small_palette(tile: Tile) -> Bool {
  any palette: [Color; 16] {
    every pixel in tile { palette.has(pixel) }
  }
}

pub spec fn is_fair(look: Look, tile: Tile) -> Bool {
  (look is :flat) == (every pixel in tile { pixel == tile[0] })
    and (look is not :photo or has_many_colors(tile))
}

pub fn look_of(tile: Tile, visible: Visible) -> Look {
  claim is_fair(result, tile)

  if is_flat(tile) { return :flat }
  if looks_drawn(tile, visible) or has_few_colors(tile) { :text } else { :photo }
}

simd fn is_flat(tile: Tile) -> Bool { tile.all(pixel => pixel == tile[0]) }

pub simd fn has_few_colors(tile: Tile) -> Bool {
  claim if result { fits_small_palette(tile) } else { has_many_colors(tile) }

  // The unused places hold the first color, so that a search can compare all of them at once.
  var palette = [tile[0]; few_colors], used = 1
  for at, pixel in tile {
    invariant 1 <= used <= few_colors and palette[..used].all_distinct(color => color)
    invariant every color in palette { tile.has(color) }
    invariant palette[0] == tile[0] and every color in palette[used..] { color == tile[0] }
    invariant every seen in tile[..at] { palette[..used].has(seen) }

    if palette.has(pixel) { continue }
    if used == few_colors {
      prove are_many_colors_of(palette[..] + [pixel], tile)
      return false
    }

    palette[used] = pixel
    used += 1
  }

  true
}

// Smoothed text has many colors, but unlike a photograph it has sharp edges on a level background.
// One direction is enough, since a gradient behind the text is only level along the other.
simd fn looks_drawn(tile: Tile, visible: Visible) -> Bool {
  claim result == (has_drawn_edges(tile, visible, 1) or has_drawn_edges(tile, visible, tile_side))

  var padded: Padded = [0; tile_area + 2 * tile_side]
  for i in 0..tile_area { padded[i] = tile[i] }
  looks_drawn_along<1>(padded, visible) or looks_drawn_along<tile_side>(padded, visible)
}

type Padded = [Color; tile_area + 2 * tile_side]

// A bit for each pixel of a tile.
type Marks = [u64; 4]

// Each pixel is compared with the next three along a line, which are `stride` apart. It's `level`
// if it starts a run of three, or a stipple of two colors that alternate. A run of two isn't
// enough, since a photograph's pixels may have been doubled. Any step to the next pixel is soft or
// sharp. Padding is left out, since it would look level.
inline fn looks_drawn_along<stride>(tile: Padded, visible: Visible) -> Bool {
  require stride == 1 or stride == tile_side
  spec pixels = tile[..tile_area]
  claim result == has_drawn_edges(pixels, visible, stride)

  (has_next, has_next_three) = (followed_by<stride>(visible, 1), followed_by<stride>(visible, 3))
  var same_as_next: Marks = [0; 4], same_as_second = [u64(0); 5], total = 0, level = 0
  for q in 0..4 {
    same_as_next[q] = same_as<stride>(tile, q, 1)
    same_as_second[q] = same_as<stride>(tile, q, 2)
  }

  for q in 0..4 {
    invariant level == count_of(:level, pixels, visible, stride, 64 * q)

    next_alternates = (same_as_second[q] >> stride) | (same_as_second[q + 1] <<% (64 - stride))
    is_level = has_next_three[q] & same_as_second[q] & (same_as_next[q] | next_alternates)
    prove every k in 0..64 {
      has_bit(next_alternates, k)
        == (64 * q + k + stride < tile_area
          and tile[64 * q + k + stride] == tile[64 * q + k + 3 * stride])
    }

    proof marks_count(has_next_three[q], :compared, pixels, visible, stride, q)
    proof marks_count(is_level, :level, pixels, visible, stride, q)
    total += has_next_three[q].count_ones()
    level += is_level.count_ones()
  }

  if level == 0 or 8 * level < total { return false }

  var sharp = 0, steps = 0
  for q in 0..4 {
    invariant sharp == count_of(:sharp, pixels, visible, stride, 64 * q)
    invariant steps == count_of(:step, pixels, visible, stride, 64 * q)

    (is_sharp, is_step) = (has_next[q] & sharp_in<stride>(tile, q), has_next[q] & ~same_as_next[q])
    proof marks_count(is_sharp, :sharp, pixels, visible, stride, q)
    proof marks_count(is_step, :step, pixels, visible, stride, q)
    sharp += is_sharp.count_ones()
    steps += is_step.count_ones()
  }

  is_mostly_background = 2 * level >= total
  sharp > 0 and (is_mostly_background or 2 * sharp >= steps - sharp)
}

// The pixels in a quarter of the tile that have a sharp step to the next along their line.
inline fn sharp_in<stride>(tile: Padded, quarter: Int) -> u64 {
  require 0 <= quarter < 4, stride == 1 or stride == tile_side
  claim every k in 0..64 {
    has_bit(result, k) == differ_sharply(tile[64 * quarter + k], tile[64 * quarter + k + stride])
  }

  var marks = u64(0)
  for line in 0..4 {
    invariant every k in 0..64 {
      has_bit(marks, k)
        == (k < tile_side * line
          and differ_sharply(tile[64 * quarter + k], tile[64 * quarter + k + stride]))
    }

    marks |= u64(sharp_steps<stride>(tile, 4 * quarter + line)) << (tile_side * line)
  }

  marks
}

// The pixels in a quarter of the tile that are the same as the one `count` further along their
// line.
inline fn same_as<stride>(tile: Padded, quarter: Int, count: Int) -> u64 {
  require 0 <= quarter < 4, 1 <= count <= 2, stride == 1 or stride == tile_side
  claim every k in 0..64 {
    has_bit(result, k) == (tile[64 * quarter + k] == tile[64 * quarter + k + count * stride])
  }

  var marks = u64(0)
  for line in 0..4 {
    invariant every k in 0..64 {
      has_bit(marks, k)
        == (k < tile_side * line
          and tile[64 * quarter + k] == tile[64 * quarter + k + count * stride])
    }

    start = (4 * quarter + line) * tile_side
    same = masks.bitmask_x16(x => tile[start + x] == tile[start + x + count * stride])
    marks |= u64(same) << (tile_side * line)
  }

  marks
}

// The visible pixels that have `count` more after them on their line.
inline fn followed_by<stride>(visible: Visible, count: Size) -> Marks {
  claim every q in 0..4 {
    every k in 0..64 {
      has_bit(result[q], k) == is_followed(64 * q + k, visible, stride, count)
    }
  }

  width = max(visible.width - if stride == 1 { count } else { 0 }, 0)
  height = visible.height - if stride == 1 { 0 } else { count }
  columns = ((u64(1) << width) - 1) * 0x0001_0001_0001_0001
  var marks: Marks = [0; 4]
  for q in 0..4 {
    lines = (height - 4 * q).clamp(0, 4)
    marks[q] = if lines == 0 { 0 } else { columns >> (tile_side * (4 - lines)) }
  }

  marks
}

inline fn sharp_steps<stride>(tile: Padded, y: Int) -> u16 {
  require 0 <= y < tile_side, stride == 1 or stride == tile_side
  claim every x in 0..tile_side {
    has_bit(u64(result), x)
      == differ_sharply(tile[y * tile_side + x], tile[y * tile_side + x + stride])
  }

  var from = [Color(0); tile_side], to = [Color(0); tile_side], steps = [u8(0); 4 * tile_side]
  for x in 0..tile_side { from[x] = tile[y * tile_side + x] }
  for x in 0..tile_side { to[x] = tile[y * tile_side + x + stride] }
  (a, b) = (picture.bytes_of(from), picture.bytes_of(to))
  for k in 0..4 * tile_side { steps[k] = max(a[k], b[k]) - min(a[k], b[k]) }
  words = picture.colors_of(steps)
  masks.bitmask_x16(x => (words[x] & sharp_bits) != 0)
}

// Neighbors that differ by this much in some channel make a photograph edged.
const edge_step = 64

// Whether a photographic tile may have words on it. Padding repeats the picture's last column and
// row, so it never adds an edge.
pub simd fn is_edged(tile: Tile) -> Bool {
  claim result == any y in 0..tile_side { has_edge_in_row(tile, y) }

  for y in 0..tile_side {
    line = picture.line_of(tile, y)
    var to_right = copy line
    for x in 0..tile_side - 1 { to_right[x] = line[x + 1] }
    below = picture.line_of(tile, min(y + 1, tile_side - 1))

    prove has_edge_in_row(tile, y) == (has_edge(line, to_right) or has_edge(line, below))
    if has_edge(line, to_right) or has_edge(line, below) { return true }
  }

  false
}

inline fn has_edge(from: Line, to: Line) -> Bool {
  claim result == any x in 0..tile_side { make_edge(from[x], to[x]) }

  (a, b) = (picture.bytes_of(from), picture.bytes_of(to))
  masks.bitmask_x64(k => max(a[k], b[k]) - min(a[k], b[k]) >= edge_step) != 0
}
