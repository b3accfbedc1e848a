// What a band of filtered rows stands for, a byte at a time. None of this runs.
part of wavefront

// The rows begin at `start`, and `above` is the pixels of the row before them.
spec data Band { bytes: [u8], start: Int, row_size: Int, step: Int, above: [Color] }

spec fn Band.filter(self, y: Int) -> u8 { @bytes.get(@start + y * @row_size) else 0 }

spec fn Band.filtered(self, y: Int, x: Int, channel: Int) -> u8 {
  if x < 0 {
    0
  } else {
    @bytes.get(@start + y * @row_size + 1 + @step * x + channel) else 0
  }
}

// A channel of a pixel, as the standard defines it.
spec fn Band.sample(self, y: Int, x: Int, channel: Int) -> u8 {
  opaque

  claim if x < 0 { result == 0 }
  decreases max(y + 1, 0) + max(x + 1, 0)

  if x < 0 { return 0 }
  if y < 0 { return channel_of(@above.get(x) else 0, channel) }
  (left, up, corner) =
    (@sample(y, x - 1, channel), @sample(y - 1, x, channel), @sample(y - 1, x - 1, channel))
  @filtered(y, x, channel) +% standard.prediction(@filter(y), left, up, corner)
}

spec fn Band.has_pixel(self, y: Int, x: Int, color: Color) -> Bool {
  every channel in 0..4 {
    channel >= @step or channel_of(color, channel) == @sample(y, x, channel)
  }
}

// The tile has the band's pixels as far as `width`, and then repeats each row's last. RGB is
// opaque.
spec fn Band.has_tile(self, column: Int, width: Int, tile: Tile) -> Bool {
  every y in 0..tile_side {
    every x in 0..tile_side {
      color = tile[y * tile_side + x]
      @has_pixel(y, min(column * tile_side + x, width - 1), color)
        and (@step == 4 or picture.alpha(color) == 255)
    }
  }
}

// ## Where the code has got to

// Byte k of a vector has the masks for this filter.
spec fn Front.has_filter(self, k: masks.Lane64, filter: u8) -> Bool {
  filter <= 4
    and @uses_left[k] == 255 * Int(filter is 1 | 3 | 4)
    and @uses_above[k] == 255 * Int(filter >= 2)
    and @uses_corner[k] == 255 * Int(filter == 4)
    and @uses_average[k] == 255 * Int(filter == 3)
    and (@has_average or filter != 3)
}

spec fn Front.has_filters(self, band: Band) -> Bool {
  every k in 0..64 { @has_filter(k, band.filter(k / 4)) }
}

// Row y has its pixel at `x - y` in its lane, where `rows_up` is 0, or else the one above that.
spec fn Band.has_lanes(self, lanes: LineBytes, x: Int, rows_up: Int) -> Bool {
  every k in 0..64 {
    k % 4 >= @step or lanes[k] == @sample(k / 4 - rows_up, x - k / 4, k % 4)
  }
}

// The first row's next pixel is at x.
spec fn Front.is_at(self, band: Band, x: Int) -> Bool {
  @has_filters(band) and band.has_lanes(@pixels, x - 1, 0) and band.has_lanes(@corners, x - 1, 1)
}

// These are the inputs of the turns from x on.
spec fn Band.has_inputs(self, bytes: [u8], stride: Int, above: [Color], x: Int) -> Bool {
  (every turn, color in above { @has_pixel(-1, x + turn, color) }) and every y in 0..tile_side {
    every turn in 0..above.size {
      every channel in 0..@step {
        (bytes.get(y * stride + @step * (turn + tile_side - y) + channel) else 0)
          == @filtered(y, x + turn - y, channel)
      }
    }
  }
}

// The scratch rows begin at `left`. Each has its pixels from `first` up to `end`, less its lag.
spec fn Band.has_scratch(self, scratch: [Color], left: Int, end: Int) -> Bool {
  scratch.size == tile_side * scratch_width and end <= scratch_width and every y in 0..tile_side {
    every at in 0..end - y {
      left + at < 0 or @has_pixel(y, left + at, scratch[y * scratch_width + at])
    }
  }
}

spec fn Band.has_filtered(self, lanes: LineBytes, x: Int) -> Bool {
  every k in 0..64 {
    k % 4 >= @step or lanes[k] == @filtered(k / 4, x - k / 4, k % 4)
  }
}

spec fn is_cut(color: Color, from: Color, step: Int) -> Bool {
  (every channel in 0..4 {
    channel >= step or channel_of(color, channel) == channel_of(from, channel)
  }) and (step == 4 or picture.alpha(color) == 255)
}

proof fn top_row(band: Band) {
  claim every x, color in band.above { band.has_pixel(-1, x, color) }
}

proof fn padding_repeats(
  band: Band,
  column: Int,
  padded_width: Int,
  width: Int,
  uncut: Tile,
  tile: Tile,
) {
  spec visible = min(width - column * tile_side, tile_side)

  require 0 <= column * tile_side < width, (column + 1) * tile_side <= padded_width
  require band.has_tile(column, padded_width, uncut)
  require every y in 0..tile_side {
    every x in 0..tile_side {
      tile[y * tile_side + x] == uncut[y * tile_side + min(x, visible - 1)]
    }
  }

  claim band.has_tile(column, width, tile)

  prove every y in 0..tile_side {
    every x in 0..tile_side {
      band.has_pixel(
        y,
        column * tile_side + min(x, visible - 1),
        uncut[y * tile_side + min(x, visible - 1)],
      )
    }
  }
}
