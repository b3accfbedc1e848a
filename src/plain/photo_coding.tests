// Rounds a photograph's frequencies to whole steps, which is where quality is lost, and codes them.
import masks
import ./coder { Coder, Damaged, Decoder, Encoder, NumberModel, Odds, even_odds }
import ./transform { Block, Spectrum, block_area, max_coefficient }

pub const best_quality = 100

// At 0, photographs are left out of the file.
pub type Quality = Int where 0 <= it <= best_quality

// The size of a step, in a Block's eighths. A block's average gets finer steps than its detail, so
// that the worst photographs are blurred but still have their colors.
data Steps { average: Step, detail: Step }

type Step = Int where 16 <= it <= max_coefficient

fn steps_at(quality: Quality) -> Steps {
  Steps { average: step_at(quality, 18.0), detail: step_at(quality, 12.0) }
}

// A step doubles each time the quality falls by `doubling`.
fn step_at(quality: Quality, doubling: F64) -> Step {
  (16.0 * F64(2.0).pow(F64(best_quality - quality) / doubling)).to_int() else panic("it's small")
}

// A Block, counted in steps.
type Levels = [i16; block_area]

// Detail is rounded up only from two thirds of a step, since a zero is much cheaper than a one.
fn rounded(block: Block, steps: Steps) -> Levels {
  per_step = i32((1 << 16) / steps.detail)
  var levels = [i16(0); block_area]
  for i, coefficient in block {
    size = i16((i32(coefficient.abs()) * per_step + (1 << 16) / 3) >> 16)
    levels[i] = if coefficient < 0 { -size } else { size }
  }

  levels[0] = i16((Int(block[0]) + steps.average / 2).floor_div(steps.average))
  levels
}

fn restored(levels: Levels, steps: Steps) -> Block {
  var block = [i16(0); block_area]
  for i, level in levels {
    block[i] = i16.of(Int(level) * if i == 0 { steps.average } else { steps.detail })
      else fail Damaged {}
  }

  block
}

// What has been learned from the tiles so far.
pub type Model {
  steps: Steps,
  is_opaque: Odds = even_odds,
  planes: [PlaneModel; 4] = [PlaneModel {}; 4],
}

const brightness = 0
const blueness = 1
const redness = 2
const opacity = 3

pub fn Model.new(quality: Quality) -> Model { Model { steps: steps_at(quality) } }

pub fn Model.encode_tile(edit self, edit encoder: Encoder, spectrum: Spectrum) {
  for block in spectrum.brightness { @encode_block(edit encoder, brightness, block) }
  @encode_block(edit encoder, blueness, spectrum.blueness)
  @encode_block(edit encoder, redness, spectrum.redness)
  _ = encoder.code_bit(edit @is_opaque, spectrum.opacity is none)
  if spectrum.opacity is some(blocks) {
    for block in blocks { @encode_block(edit encoder, opacity, block) }
  }
}

pub fn Model.decode_tile(edit self, edit decoder: Decoder) -> Spectrum fails Damaged {
  var spectrum = Spectrum {
    brightness: @decode_quarters(edit decoder, brightness),
    blueness: @decode_block(edit decoder, blueness),
    redness: @decode_block(edit decoder, redness),
    opacity: none,
  }

  if not decoder.code_bit(edit @is_opaque, false) {
    spectrum.opacity = Box.of(@decode_quarters(edit decoder, opacity))
  }

  spectrum
}

fn Model.encode_block(edit self, edit encoder: Encoder, plane: Int, block: Block) {
  var levels = rounded(block, @steps)
  @planes[plane].code_levels(edit encoder, edit levels) catch _ {
    panic("rounded levels are in range")
  }
}

fn Model.decode_block(edit self, edit decoder: Decoder, plane: Int) -> Block {
  var levels = [i16(0); block_area]
  @planes[plane].code_levels(edit decoder, edit levels)
  restored(levels, @steps)
}

fn Model.decode_quarters(edit self, edit decoder: Decoder, plane: Int) -> [Block; 4] {
  var blocks = [[i16(0); block_area]; 4]
  for edit block in blocks { block = @decode_block(edit decoder, plane) }
  blocks
}

// How large the last few levels were, from 0 to `busiest`, says much about the next.
const busiest = 7

type PlaneModel {
  last_average: i16 = 0,
  last_count: u8 = 0,
  average_change: NumberModel = NumberModel.new(),
  count: [NumberModel; 7] = [NumberModel.new(); 7],  // by the bit width of the last one
  is_zero: [[Odds; busiest + 1]; 7] = [[even_odds; busiest + 1]; 7],  // by the position's bit width
  size: [NumberModel; busiest + 1] = [NumberModel.new(); busiest + 1],
}

// Codes the change in the average, how many levels of detail come before the trailing zeros, and
// then those levels. A decoder starts with zeros.
fn PlaneModel.code_levels(edit self, edit coder: any Coder, edit levels: Levels) {
  change = Int(levels[0]) - @last_average
  change_size = @average_change.code(edit coder, change.abs())
  signed = if change_size == 0 { 0 } else { code_sign(edit coder, change_size, change < 0) }
  @last_average = i16.of(@last_average + signed) else fail Damaged {}
  levels[0] = @last_average

  nonzero = masks.bitmask_x64(i => levels[i] != 0)
  count = @count[u64(@last_count).bit_width()].code(edit coder, (nonzero >> 1).bit_width())
  if count >= block_area { fail Damaged {} }
  @last_count = u8(count)

  var recent: Size = count / 2
  for i in 1..=count {
    busy = min(u64(recent).bit_width(), busiest)
    level = Int(levels[i])
    recent /= 2
    if i < count and coder.code_bit(edit @is_zero[u64(i).bit_width()][busy], level == 0) {
      continue
    }

    size = 1 + @size[busy].code(edit coder, max(level.abs() - 1, 0))
    levels[i] = i16.of(code_sign(edit coder, size, level < 0)) else fail Damaged {}
    recent += 4 * size
  }
}

// Signs can't be predicted, so their odds are always even.
fn code_sign(edit coder: any Coder, size: Int, is_negative: Bool) -> Int {
  var odds = even_odds
  if coder.code_bit(edit odds, is_negative) { -size } else { size }
}
