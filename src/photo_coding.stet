// Rounds a photograph's frequencies to whole steps, which is where quality is lost, and codes them.
//
// A block has the change in its average, how many levels of detail come before the trailing zeros,
// and then those levels. photo_encoding.stet writes that, and this module reads it.
import ./coder { Damaged, Decoder, NumberModel, Odds, even_odds }
import ./picture { Tile }
import ./transform { ColorWaves, Position, Waves, max_coefficient }

pub const best_quality = 100

// At 0, photographs are left out of the file.
pub type Quality = Int where 0 <= it <= best_quality

// The size of a step, in a Block's eighths. A block's average gets finer steps than its detail, so
// that the worst photographs are blurred but still have their colors.
pub data Steps { average: Step, detail: Step }

pub type Step = Int where 16 <= it <= max_coefficient

pub fn steps_at(quality: Quality) -> Steps { steps_by_quality[quality] }

const steps_by_quality: List<Steps> = List.filled_by(best_quality + 1, quality => {
  Steps { average: step_at(quality, 18.0), detail: step_at(quality, 12.0) }
})

// A step doubles each time the quality falls by `doubling`.
fn step_at(quality: Quality, doubling: F64) -> Step {
  (16.0 * F64(2.0).pow(F64(best_quality - quality) / doubling)).to_int() else panic("it's small")
}

// Each plane learns its own odds.
pub type Plane = Int where 0 <= it < 4

pub const brightness = 0
pub const blueness = 1
pub const redness = 2
pub const opacity = 3

// How large the last few levels were, from 0 to `busiest`, says much about the next.
pub const busiest = 7

pub inline fn busyness(recent: u32) -> Int { min(recent.bit_width(), busiest) }

// What has been learned from the tiles so far.
pub type Model {
  steps: Steps,
  is_opaque: Odds = even_odds,
  planes: [PlaneModel; 4] = [PlaneModel {}; 4],
}

pub fn Model.new(quality: Quality) -> Model { Model { steps: steps_at(quality) } }

pub simd fn Model.decode_tile(edit self, edit decoder: Decoder, edit tile: Tile) fails Damaged {
  var waves: ColorWaves = [Waves.new(); 6]
  for i, edit block in waves {
    @planes[max(i - 3, brightness)].decode(edit decoder, @steps, edit block)
  }

  transform.paint(waves, edit tile)
  if not decoder.code_bit(edit @is_opaque, false) {
    var quarters = [Waves.new(); 4]
    for edit block in quarters { @planes[opacity].decode(edit decoder, @steps, edit block) }
    transform.paint_opacity(quarters, edit tile)
  }
}

type PlaneModel {
  last_average: i16 = 0,
  last_count: Position = 0,
  average_change: NumberModel = NumberModel.new(),
  count: [NumberModel; 7] = [NumberModel.new(); 7],  // by the bit width of the last one
  is_zero: [[Odds; busiest + 1]; 7] = [[even_odds; busiest + 1]; 7],  // by the position's bit width
  size: [NumberModel; busiest + 1] = [NumberModel.new(); busiest + 1],
}

simd fn PlaneModel.decode(edit self, edit shared: Decoder, steps: Steps, edit waves: Waves)
    fails Damaged {
  var decoder = shared  // A local copy stays in registers.
  change = @average_change.code(edit decoder, 0)
  if change != 0 {
    @last_average = i16.of(@last_average + decoder.read_sign(change)) else fail Damaged {}
  }

  waves.add(0, i16.of(Int(@last_average) * steps.average) else fail Damaged {})
  count = Position.of(@count[@last_count.bit_width()].code(edit decoder, 0)) else fail Damaged {}
  @last_count = count

  var recent = u32(count / 2)
  for i in 1..=count {
    busy = busyness(recent)
    recent /= 2
    if i < count and decoder.code_bit(edit @is_zero[i.bit_width()][busy], false) { continue }
    size = u16.of(1 + @size[busy].code(edit decoder, 0)) else fail Damaged {}
    waves.add(i, i16.of(decoder.read_sign(size) * steps.detail) else fail Damaged {})
    recent += 4 * u32(size)
  }

  shared = decoder
}
