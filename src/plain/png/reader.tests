// Reads a PNG of any color type, interlaced or not, with up to 8 bits a sample.
import ../../picture { Color, Grid, Side, rgba }
import ../picture as whole { Picture }
import ../../png/chunks { Chunk }
import ./filters
import ./inflate

pub table Problem | message: Str {
  not_png         | "it isn't a PNG"
  damaged         | "the PNG is damaged"
  too_deep        | "the PNG has 16 bits a sample, and only 8 can be kept exactly"
}

table ColorType | number: u8 | samples: Size {
  gray          | 0          | 1
  rgb           | 2          | 3
  indexed       | 3          | 1
  gray_alpha    | 4          | 2
  rgb_alpha     | 6          | 4
}

type Depth = Int where 1 <= it <= 8
data Header { grid: Grid, depth: Depth, color_type: ColorType, is_interlaced: Bool }

// A pass holds every `x_step`th pixel from `left`, of every `y_step`th row from `top`.
data Pass { left: Size, top: Size, x_step: Size, y_step: Size }

const only_pass = [Pass { left: 0, top: 0, x_step: 1, y_step: 1 }]

const interlaced_passes = [
  Pass { left: 0, top: 0, x_step: 8, y_step: 8 },
  Pass { left: 4, top: 0, x_step: 8, y_step: 8 },
  Pass { left: 0, top: 4, x_step: 4, y_step: 8 },
  Pass { left: 2, top: 0, x_step: 4, y_step: 4 },
  Pass { left: 0, top: 2, x_step: 2, y_step: 4 },
  Pass { left: 1, top: 0, x_step: 2, y_step: 2 },
  Pass { left: 0, top: 1, x_step: 1, y_step: 2 },
]

// Where a pass is in the decompressed data. `row_size` counts the filter byte.
data Stretch { pass: Pass, width: Size, row_size: Size, start: Size, end: Size }

// How samples become colors: by a palette if a pixel has just one. An RGB file may name one color
// that stands for a transparent pixel.
data Colors { palette: List<Color> = [], transparent: Color? = none }

pub fn read_png(file: [u8]) -> Picture fails Problem {
  rest = file.strip_prefix(chunks.signature) else fail Problem.not_png
  parts = chunks.split(rest) else fail Problem.damaged
  header = read_header(body_of(parts, "IHDR"))
  colors = read_colors(header, body_of(parts, "PLTE"), body_of(parts, "tRNS"))
  stretches = stretches_of(header)
  size = stretches.last()?.end else panic("the first pass always has a pixel")
  var samples = inflate.inflate(body_of(parts, "IDAT"), size) catch _ { fail Problem.damaged }

  step = (header.depth * header.color_type.samples).ceil_div(8)
  for stretch in stretches {
    rows_are_valid =
      filters.unfilter(edit samples[stretch.start..stretch.end], stretch.row_size, step)
    if not rows_are_valid { fail Problem.damaged }
  }

  Picture.from_rows(header.grid, (y, edit row) => {
    for stretch in stretches {
      pass = stretch.pass
      if y % pass.y_step != pass.top { continue }
      line = samples[stretch.start..].chunk(y / pass.y_step, stretch.row_size)[1..]
      if pass.x_step == 1 {
        convert(header, colors, line, edit row)
      } else {
        var sparse = List.filled(stretch.width, Color(0))
        convert(header, colors, line, edit sparse)
        for i, color in sparse { row[pass.left + i * pass.x_step] = color }
      }
    }
  })
}

// Joins the bodies of all the chunks that have this name.
fn body_of(parts: [Chunk], name: Str) -> List<u8> {
  var body = List<u8>()
  for part in parts {
    if part.name == name.bytes { body.extend(part.body) }
  }

  body
}

fn read_header(body: [u8]) -> Header {
  if body.size != 13 { fail Problem.damaged }
  [depth, type_number, 0, 0, interlace] = body[8..] else fail Problem.damaged
  width = Side.of(body.load_be32(0)) else fail Problem.damaged
  height = Side.of(body.load_be32(4)) else fail Problem.damaged
  color_type =
    ColorType.all.first_where(known => known.number == type_number) else fail Problem.damaged
  if depth == 16 { fail Problem.too_deep }
  is_valid_depth = depth == 8 or (color_type.samples == 1 and depth is 1 | 2 | 4)
  if not is_valid_depth or interlace > 1 { fail Problem.damaged }
  Header { grid: Grid { width, height }, depth, color_type, is_interlaced: interlace == 1 }
}

fn read_colors(header: Header, palette: [u8], transparency: [u8]) -> Colors {
  match header.color_type {
    :gray => {
      white = (1 << header.depth) - 1
      Colors {
        palette: List.filled_by(white + 1, sample => {
          level = u8(sample * 255 / white)
          rgba(level, level, level, if transparency.be16(0) == u16(sample) { 0 } else { 255 })
        }),
      }
    }
    :indexed => Colors {
      palette: List.filled_by(palette.size / 3, i => {
        rgba(palette[3 * i], palette[3 * i + 1], palette[3 * i + 2], transparency.get(i) else 255)
      }),
    }
    :rgb if transparency is [0, red, 0, green, 0, blue] => Colors {
      transparent: rgba(red, green, blue),
    }
    :rgb | :gray_alpha | :rgb_alpha => Colors {}
  }
}

// Leaves out any pass that has no pixels, as the file does.
fn stretches_of(header: Header) -> List<Stretch> {
  var stretches = List<Stretch>(), start: Size = 0
  for pass in if header.is_interlaced { interlaced_passes[..] } else { only_pass[..] } {
    width = (header.grid.width - pass.left).ceil_div(pass.x_step)
    height = (header.grid.height - pass.top).ceil_div(pass.y_step)
    if width <= 0 or height <= 0 { continue }
    row_size = 1 + (width * header.depth * header.color_type.samples).ceil_div(8)
    end = Size.of(i128(row_size) * height + start) else fail Problem.damaged
    stretches.push(Stretch { pass, width, row_size, start, end })
    start = end
  }

  stretches
}

fn convert(header: Header, colors: Colors, line: [u8], edit row: [Color]) {
  match header.color_type {
    :rgb_alpha => for x, edit pixel in row { pixel = line.load_le32(4 * x) }
    :gray_alpha => for x, edit pixel in row {
      pixel = rgba(line[2 * x], line[2 * x], line[2 * x], line[2 * x + 1])
    }
    :rgb => for x, edit pixel in row {
      pixel = rgba(line[3 * x], line[3 * x + 1], line[3 * x + 2])
      if colors.transparent == pixel { pixel &= 0x00ff_ffff }
    }
    :gray | :indexed => for x, edit pixel in row {
      bit = x * header.depth
      sample = (Int(line[bit / 8]) >> (8 - header.depth - bit % 8)) & ((1 << header.depth) - 1)
      pixel = colors.palette.get(sample) else fail Problem.damaged
    }
  }
}
