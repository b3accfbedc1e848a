// Stores the layout: each tile's kind, a flat tile's color and a copy's source. Each is predicted
// from the tiles to the left and above.
part format/layout_coding

import ./coder {
  ByteModel, Coder, Damaged, Decoder, Encoder, NumberModel, Odds, Reading, even_odds, read_bit,
}
import ./layout { Choice, Layout }
import ./picture { Color, Grid }

pub fn encode(grid: Grid, layout: Layout) -> List<u8> {
  proved require layout.choices.size == grid.tile_count()
  claim choices_in(result, grid) == layout.choices

  var encoder = Encoder.new(), model = Model {}
  for index, choice in layout.choices {
    invariant every stream: List<u8> {
      if encoder.follows(stream) {
        choices_in(stream, grid)
          == model.read_rest(grid, layout.choices[..index], encoder.reading(stream))
      }
    }

    _ = model.code_choice(edit encoder, neighbors_of(grid, layout, index), choice) catch _ {
      panic("a Layout's sources are earlier tiles")
    }
  }

  encoder.finish()
}

// The layout grows as it's read, so a size that the stream doesn't back up takes no memory.
pub fn decode(grid: Grid, stream: [u8]) -> Layout fails Damaged {
  claim if succeeds { result.choices.size == grid.tile_count() }
  claim choices_in(stream, grid) == if succeeds { result.choices } else { none }

  var decoder = Decoder.new(stream), model = Model {}, layout = Layout.new()
  for index in 0..grid.tile_count() {
    invariant layout.choices.size == index and decoder.follows(stream)
    invariant choices_in(stream, grid)
      == model.read_rest(grid, layout.choices, decoder.reading(stream))

    choice = model.code_choice(edit decoder, neighbors_of(grid, layout, index), :text)
    decoder.check_not_past_end()
    if choice is :repeated(source) and not layout.can_copy(source) { fail Damaged {} }
    layout.push(choice)
  }

  decoder.check_at_end()
  layout
}

data Neighbors { index: Size, left: Choice, above: Choice, likely_sources: [Size; 3] }

// At the picture's edges, the previous tile stands in for a missing neighbor.
fn neighbors_of(grid: Grid, layout: Layout, index: Size) -> Neighbors {
  proved require index <= layout.choices.size and index < grid.tile_count()
  claim result == neighbors_after(grid, layout.choices[..index])

  if index == 0 {
    return Neighbors { index, left: :text, above: :text, likely_sources: [0; 3] }
  }

  left = index - 1
  above = if index >= grid.columns() { index - grid.columns() } else { left }

  // A repeated stretch goes on with the tile after its last source, and a line goes on unchanged.
  after_left = layout.original(min(layout.original(left) + 1, left))
  Neighbors {
    index,
    left: layout.choices[left],
    above: layout.choices[above],
    likely_sources: [after_left, layout.original(left), layout.original(above)],
  }
}

table kind_number(choice: Choice) -> Int {
  :flat(_)     => 0
  :text        => 1
  :repeated(_) => 2
  :photo       => 3
}

type Model {
  kinds: [[Odds; 3]; 16] = [[even_odds; 3]; 16],  // by the neighbors' kinds
  is_likely_color: [Odds; 2] = [even_odds; 2],
  channels: [ByteModel; 4] = [ByteModel.new(); 4],
  last_color: Color = 0,
  is_likely_source: [[Odds; 3]; 16] = [[even_odds; 3]; 16],
  distance: NumberModel = NumberModel.new(),
}

fn Model.code_choice(edit self, edit coder: any Coder, near: Neighbors, choice: Choice) -> Choice {
  proved require if choice is :repeated(source) { source <= near.index }
  claim if coder.is_writing() { succeeds and result == choice }
  claim every stream: List<u8> {
    if coder.follows(stream) {
      (old coder).follows(stream)
        and (old self).read_choice(near, (old coder).reading(stream))
          == if succeeds { (result, self, coder.reading(stream)) } else { none }
    }
  }

  context = 4 * kind_number(near.left) + kind_number(near.above)
  if coder.code_bit(edit @kinds[context][0], choice is :flat(_)) {
    @last_color = @code_color(edit coder, near, if choice is :flat(color) { color } else { 0 })
    return :flat(@last_color)
  }

  if coder.code_bit(edit @kinds[context][1], choice is :text) { return :text }
  if coder.code_bit(edit @kinds[context][2], choice is :photo) { return :photo }

  source = if choice is :repeated(source) { source } else { 0 }
  for i, likely in near.likely_sources {
    invariant every stream: List<u8> {
      if coder.follows(stream) {
        (old coder).follows(stream)
          and (old self).read_choice(near, (old coder).reading(stream))
            == @read_source(near, context, i, coder.reading(stream))
      }
    }

    if coder.code_bit(edit @is_likely_source[context][i], source == likely) {
      return :repeated(likely)
    }
  }

  distance = @distance.code(edit coder, near.index - source)
  :repeated(Size.of(near.index - distance) else fail Damaged {})
}

fn Model.code_color(edit self, edit coder: any Coder, near: Neighbors, color: Color) -> Color {
  claim if coder.is_writing() { result == color }
  claim every stream: List<u8> {
    if coder.follows(stream) {
      (old coder).follows(stream)
        and (old self).read_color(near, (old coder).reading(stream))
          == (result, self, coder.reading(stream))
    }
  }

  if near.above is :flat(above) and above != @last_color {
    if coder.code_bit(edit @is_likely_color[0], color == above) { return above }
  }

  if coder.code_bit(edit @is_likely_color[1], color == @last_color) { return @last_color }
  var bytes = color.le_bytes()
  for i, edit byte in bytes {
    invariant if coder.is_writing() { bytes == color.le_bytes() }
    invariant every stream: List<u8> {
      if coder.follows(stream) {
        (old coder).follows(stream)
          and (old self).read_color(near, (old coder).reading(stream))
            == @read_channels(bytes[..i], coder.reading(stream))
      }
    }

    byte = @channels[i].code(edit coder, byte)
  }

  bytes.load_le32(0)
}
