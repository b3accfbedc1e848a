// What the PNG standard says of row filters, in its own terms. None of this runs.

// What a filter predicts for a byte, from those to its left, above it, and in the corner between.
pub spec fn prediction(filter: u8, left: u8, up: u8, corner: u8) -> u8 {
  match filter {
    1 => left
    2 => up
    3 => u8((Int(left) + up) / 2)
    4 => paeth(left, up, corner)
    else => 0
  }
}

pub spec fn paeth(left: u8, up: u8, corner: u8) -> u8 {
  estimate = Int(left) + up - corner
  (to_left, to_up, to_corner) =
    ((estimate - left).abs(), (estimate - up).abs(), (estimate - corner).abs())
  if to_left <= to_up and to_left <= to_corner {
    left
  } else if to_up <= to_corner {
    up
  } else {
    corner
  }
}

// The first `count` bytes of `row` are what `filtered` stands for. A pixel has `step` bytes.
pub spec fn is_unfiltered(
  row: [u8],
  filtered: [u8],
  above: [u8],
  filter: u8,
  step: Int,
  count: Int,
) -> Bool {
  count <= row.size and row.size == filtered.size == above.size and every i in 0..count {
    row[i]
      == filtered[i]
        +% prediction(filter, row.get(i - step) else 0, above[i], above.get(i - step) else 0)
  }
}
