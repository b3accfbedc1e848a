// Writes what photo_coding.stet reads. The bits are close to random, so a branch on each would
// often be mispredicted. Instead they're listed with the help of tables, and then coded together.
import masks
import ./coder { Decision, Encoder, OddsTable, clear_bit, even_odds, plus_sign, set_bit }
import ./photo_coding { Plane, Quality, Steps, blueness, brightness, busyness, opacity, redness }
import ./transform { Block, Position, Spectrum, block_area }

// The slots of the odds. A number's has 16 for how many digits follow, and then 16 for the digits.
const number_slots = 32
const sign_slot = 0  // in any plane
const opaque_slot = 1
const average_slots = number_slots
const count_slots = average_slots + number_slots
const size_slots = count_slots + 7 * number_slots
const zero_slots = size_slots + 8 * number_slots
const plane_slots = zero_slots + 7 * 8

// A number's decisions, for slots that start at 0.
fn decisions_for(number: Size) -> List<Decision> {
  count = (number + 1).bit_width() - 1
  var decisions = List.filled_by(count + 1, i => u16(4 * i + Int(i < count)))
  for shift in reverse 0..count {
    decisions.push(u16(4 * (number_slots / 2 + shift) + (((number + 1) >> shift) & 1)))
  }

  decisions
}

// A level's decisions in the first plane, where its position has a bit width of 0.
fn decisions_for_level(level: Int, busy: Int) -> List<Decision> {
  is_zero = u16(4 * (zero_slots + busy) + Int(level == 0))
  if level == 0 { return [is_zero] }
  size = decisions_for(level.abs() - 1)
    .map(decision => { decision + u16(4 * (size_slots + number_slots * busy)) })

  [is_zero] + size + [sign_of(level < 0)]
}

// Up to 15 decisions, and in the last place, how many there are.
type Spelling = [Decision; 16]

fn spelling_of(decisions: [Decision]) -> Spelling {
  var spelling: Spelling = [0; 16]
  spelling[..decisions.size].copy_from(decisions)
  spelling[15] = u16(decisions.size)
  spelling
}

const spelled_numbers = 255

const number_spellings: [Spelling; spelled_numbers] =
  spellings_by(number => spelling_of(decisions_for(number)))

// These are by level, from `-spelled_size` up, and then by how busy it is.
const spelled_size = 63

const level_spellings: [Spelling; 8 * (2 * spelled_size + 1)] =
  spellings_by(i => spelling_of(decisions_for_level(i / 8 - spelled_size, i % 8)))

// What moves a level's spelling to its plane, and to its position's bit width.
const level_offsets: [Spelling; 4 * block_area] = spellings_by(i => {
  var offsets: Spelling = [u16(4 * plane_slots * (i / block_area)); 16]
  offsets[0] += u16(4 * 8 * (i % block_area).bit_width())
  offsets
})

fn spellings_by<n>(spelling_at: fn(Int) -> Spelling) -> [Spelling; n] {
  var spellings = [[u16(0); 16]; n]
  for i, edit spelling in spellings { spelling = spelling_at(i) }
  spellings
}

// No level is above 512, so `recent` stays below 4,096.
const busynesses: List<u8> = List.filled_by(1 << 13, recent => u8(busyness(u32(recent))))

// The list is coded once it has `batch_size` decisions, and a tile adds fewer than 32 for each
// level.
const batch_size = 4096
const list_size = batch_size + 10 * block_area * 32

// Detail is rounded up only from two thirds of a step, since a zero is much cheaper than a one.
const rounds_up: u16 = (1 << 16) - (1 << 16) / 3

type Lister {
  steps: Steps,
  per_detail_step: u16,
  least_detail: u16,  // that isn't rounded to zero
  last_averages: [i16; 4] = [0; 4],
  last_counts: [Position; 4] = [0; 4],
  size: Size = 0,
}

fn Lister.new(quality: Quality) -> Lister {
  steps = photo_coding.steps_at(quality)
  per_detail_step = u16((1 << 16) / steps.detail)
  Lister { steps, per_detail_step, least_detail: rounds_up.ceil_div(per_detail_step) }
}

// Has a bit for each level of detail that isn't rounded to zero.
inline fn Lister.details_in(self, block: Block) -> u64 {
  masks.bitmask_x64(i => block[i].abs() >= @least_detail) >> 1
}

// Each level of detail has a sign, which takes a whole bit. There are no fewer at a higher quality.
pub simd fn count_signs(spectra: [Spectrum], quality: Quality) -> Int {
  lister = Lister.new(quality)
  var count = 0
  for spectrum in spectra {
    for block in spectrum.brightness { count += lister.details_in(block).count_ones() }
    count += lister.details_in(spectrum.blueness).count_ones()
    count += lister.details_in(spectrum.redness).count_ones()
    if spectrum.opacity is some(blocks) {
      for block in blocks { count += lister.details_in(block).count_ones() }
    }
  }

  count
}

pub fn encode(spectra: [Spectrum], quality: Quality) -> List<u8> {
  encode_up_to(spectra, quality, Int.max_value()).0
}

// It may stop once the stream is longer than `enough`. Returns the stream, and whether it's whole.
pub simd fn encode_up_to(spectra: [Spectrum], quality: Quality, enough: Int) -> (List<u8>, Bool) {
  var lister = Lister.new(quality)
  var encoder = Encoder.new(), odds: OddsTable = [even_odds; 1 << 14]
  var list: DecisionList = [0; list_size]
  for spectrum in spectra {
    if encoder.size() > enough { return (encoder.finish(), false) }
    for block in spectrum.brightness { lister.add_block(edit list, brightness, block) }
    lister.add_block(edit list, blueness, spectrum.blueness)
    lister.add_block(edit list, redness, spectrum.redness)
    list[lister.size] = 4 * opaque_slot + if spectrum.opacity is none { set_bit } else { clear_bit }
    lister.size += 1
    if spectrum.opacity is some(blocks) {
      for block in blocks { lister.add_block(edit list, opacity, block) }
    }

    if lister.size >= batch_size {
      encoder.code_all(edit odds, list[..replace(edit lister.size, 0)])
    }
  }

  encoder.code_all(edit odds, list[..lister.size])
  (encoder.finish(), true)
}

type DecisionList = [Decision; list_size]

simd fn Lister.add_block(edit self, edit list: DecisionList, plane: Plane, block: Block) {
  first = plane * plane_slots
  average = i16((i32(block[0]) + i32(@steps.average / 2)).floor_div(i32(@steps.average)))
  change = Int(average) - replace(edit @last_averages[plane], average)
  var end = add_number(edit list, @size, first + average_slots, change.abs())
  list[end] = sign_of(change < 0)
  end += Int(change != 0)

  count = @details_in(block).bit_width()
  last_count = replace(edit @last_counts[plane], count)
  end = add_number(
    edit list,
    end,
    first + count_slots + number_slots * last_count.bit_width(),
    count,
  )
  if count == 0 {
    @size = end
    return
  }

  var sizes = [u16(0); block_area], levels = [i16(0); block_area]
  for i in 0..block_area {
    scaled = u32(block[i].abs()) * u32(@per_detail_step)
    sizes[i] = u16(scaled >> 16) +% u16(block[i].abs() *% @per_detail_step >= rounds_up)
    levels[i] = 8
      *% (if block[i] < 0 {
        spelled_size -% i16.wrap(sizes[i])
      } else {
        spelled_size +% i16.wrap(sizes[i])
      })
  }

  var recent = u16(count / 2), last_start = end
  busy_table = busynesses[..1 << 13]
  for i in 1..=count {
    last_start = end
    busy = busy_table[recent]
    edit out = list[end..end + 16]
    if level_spellings.get(Int(levels[i]) + busy) is some(spelling) {
      for k in 0..16 {
        out[k] = spelling[k] +% level_offsets[plane * block_area + i][k]
      }

      end += spelling[15]
    } else {
      for k, decision in decisions_for_level(Int(levels[i]) / 8 - spelled_size, busy) {
        list[end] = decision + level_offsets[plane * block_area + i][min(k, 1)]
        end += 1
      }
    }

    recent = recent / 2 +% 4 *% sizes[i]
  }

  // The last level is known not to be zero, so that goes unsaid.
  var last: [Decision; 32] = [0; 32]
  for k in 0..32 { last[k] = list[last_start + 1 + k] }
  for k in 0..32 { list[last_start + k] = last[k] }
  @size = end - 1
}

inline fn sign_of(is_negative: Bool) -> Decision { 4 * sign_slot + plus_sign + u16(is_negative) }

type Slot = Int where 0 <= it < 4 * plane_slots

// Lists a number's decisions at `at`, and returns where they end.
inline fn add_number(edit list: DecisionList, at: Size, first: Slot, number: Size) -> Size {
  if number < spelled_numbers {
    edit out = list[at..at + 16]
    for k in 0..16 { out[k] = number_spellings[number][k] +% u16(4 * first) }
  } else {
    for k, decision in decisions_for(number) { list[at + k] = decision + u16(4 * first) }
  }

  at + 2 * (number + 1).bit_width() - 1
}
