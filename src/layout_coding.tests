type Step = flat(Color) | white | text | photo | repeat(u8)

fn grid_of(columns: Int, rows: Int) -> Grid { Grid { width: 16 * columns, height: 16 * rows } }

test "any layout comes back" (steps: List<Step>, narrow: u8) {
  columns = Int(narrow % 4) + 1
  var layout = Layout.new()
  for step in steps {
    layout.push(match step {
      :flat(color) => :flat(color)
      :white => :flat(0xffff_ffff)
      :photo => :photo
      :repeat(source) if layout.can_copy(source % 8) => :repeated(source % 8)
      :text | :repeat(_) => :text
    })
  }

  for _ in 0..columns - steps.size % columns { layout.push(:photo) }
  grid = grid_of(columns, layout.choices.size / columns)
  expect decode(grid, encode(grid, layout)) == layout
}

// Writes two tiles as an encoder would that didn't keep the rules.
fn forged(first: Choice, second: Choice) -> List<u8> {
  var encoder = Encoder.new(), model = Model {}
  near = Neighbors { index: 0, left: :text, above: :text, likely_sources: [0; 3] }
  _ = model.code_choice(edit encoder, near, first)
  next = Neighbors { index: 1, left: first, above: first, likely_sources: [0; 3] }
  _ = model.code_choice(edit encoder, next, second)
  encoder.finish()
}

test "a copy of a tile that isn't decoded yet, or that's flat, is refused" {
  grid = grid_of(2, 1)
  expect decode(grid, forged(:text, :repeated(0))).choices == [:text, :repeated(0)]
  expect decode(grid, forged(:repeated(0), :text)) fails Damaged {}
  expect decode(grid, forged(:text, :repeated(1))) fails Damaged {}
  expect decode(grid, forged(:flat(7), :repeated(0))) fails Damaged {}
}

test "a huge size with a short stream is refused" {
  expect decode(Grid { width: (1 << 31) - 1, height: (1 << 31) - 1 }, [
    9, 9, 9, 9, 9,
  ]) fails Damaged {}
}
