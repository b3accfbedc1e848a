// Reads a PNG of any color type, interlaced or not, with up to 8 bits a sample.
import parallel
import ../picture { Color, Grid, Side, Tile, rgba }
import ./chunks { Chunk }
import ./collector { Collector, Part }
import ./expander
import ./filters
import ./inflate
import ./pipeline { Rows, Sizes }
import ./scanner

pub table Problem | message: Str {
  not_png         | "it isn't a PNG"
  damaged         | "the PNG is damaged"
  too_deep        | "the PNG has 16 bits a sample, and only 8 can be kept exactly"
  too_large       | "the picture is too large"
}

table ColorType | number: u8 | samples: Size {
  gray          | 0          | 1
  rgb           | 2          | 3
  indexed       | 3          | 1
  gray_alpha    | 4          | 2
  rgb_alpha     | 6          | 4
}

type Depth = Int where 1 <= it <= 8
data Header { grid: Grid, depth: Depth, color_type: ColorType, is_interlaced: Bool }

// A pass holds every `x_step`th pixel from `left`, of every `y_step`th row from `top`.
data Pass { left: Size, top: Size, x_step: Size, y_step: Size }

const only_pass = [Pass { left: 0, top: 0, x_step: 1, y_step: 1 }]

const interlaced_passes = [
  Pass { left: 0, top: 0, x_step: 8, y_step: 8 },
  Pass { left: 4, top: 0, x_step: 8, y_step: 8 },
  Pass { left: 0, top: 4, x_step: 4, y_step: 8 },
  Pass { left: 2, top: 0, x_step: 4, y_step: 4 },
  Pass { left: 0, top: 2, x_step: 2, y_step: 4 },
  Pass { left: 1, top: 0, x_step: 2, y_step: 2 },
  Pass { left: 0, top: 1, x_step: 1, y_step: 2 },
]

// Where a pass is in the decompressed data. `row_size` counts the filter byte.
data Stretch { pass: Pass, width: Size, row_size: Size, start: Size, end: Size }

// How samples become colors: by a palette if a pixel has just one. An RGB file may name one color
// that stands for a transparent pixel.
data Colors { palette: List<Color> = [], transparent: Color? = none }

// A PNG whose header has been read. Its stream is followed by `scanner.padding` bytes.
pub type Png { header: Header, colors: Colors, stream: List<u8> }

pub fn open(take file: List<u8>) -> Png fails Problem {
  claim if succeeds { not result.grid().is_too_large() }

  rest = file.strip_prefix(chunks.signature) else fail Problem.not_png
  parts = chunks.split(rest) else fail Problem.damaged
  header = read_header(body_of(parts, "IHDR"))
  colors = read_colors(header, body_of(parts, "PLTE"), body_of(parts, "tRNS"))

  // The stream's parts are joined where they are, since they're nearly all of the file.
  spans = parts.map(part => (part.name == "IDAT".bytes, part.body.size))
  var stream = file, from = chunks.signature.size, size = 0
  for (is_wanted, body_size) in spans {
    if is_wanted {
      stream.copy_items(from + 8, size, body_size)
      size += body_size
    }

    from += body_size + 12
  }

  stream.truncate(size)
  stream.grow_by(scanner.padding, 0)
  png = Png { header, colors, stream }

  // Callers may set memory aside for the picture, so the stream has to be able to fill it.
  _ = inflate.start(png.stream, png.inflated_size()) catch _ { fail Problem.damaged }
  if header.grid.is_too_large() { fail Problem.too_large }
  png
}

pub fn Png.grid(self) -> Grid { @header.grid }

fn Png.inflated_size(self) -> Size {
  (stretches_of(@header).last()?.end else panic("the first pass always has a pixel"))
    - expander.lead
}

// Adds all the picture's tiles to `total`, which starts empty.
pub fn Png.read<T: Collector>(take self, take total: T, sizes: Sizes = Sizes {}) -> T
    fails Problem {
  proved require total.count() == 0 and total.wanted() == @grid().tile_count()
  claim if succeeds { result.count() == result.wanted() }

  (header, colors) = (@header, @colors)
  if header.depth == 8 and header.color_type is :rgb | :rgb_alpha and not header.is_interlaced {
    rows = Rows {
      grid: header.grid,
      step: header.color_type.samples,
      transparent: colors.transparent,
    }

    return pipeline.read(@stream, rows, sizes, total) catch _ { fail Problem.damaged }
  }

  samples = @unfiltered_samples()
  var sum = total, top: Size = 0
  while top < header.grid.rows() {
    count = min(bands_at_once, header.grid.rows() - top)
    add_bands(edit sum, header, colors, samples, top, count)
    top += count
  }

  sum
}

fn add_bands<T: Collector>(
  edit total: T,
  header: Header,
  colors: Colors,
  samples: [u8],
  top: Size,
  count: Size,
) {
  proved require total.count() == top * header.grid.columns()
  claim total.wanted() == (old total).wanted()
  claim if succeeds {
    total.count() == (old total).count() + count * header.grid.columns()
  }

  (first, columns) = (total.count(), header.grid.columns())
  bands = parallel.filled_by(count, i => {
    T.prepare(header.grid, first + i * columns, band_of(header, colors, samples, top + i))
  })

  prove every i, band in bands {
    band.first() == first + i * columns and band.count() == columns
  }

  for i, band in take bands {
    invariant total.count() == first + i * columns and total.wanted() == (old total).wanted()

    total.add(band)
  }
}

const bands_at_once = 32

fn Png.unfiltered_samples(self) -> List<u8> {
  var samples = inflate.inflate(@stream, @inflated_size()) catch _ { fail Problem.damaged }
  step = (@header.depth * @header.color_type.samples).ceil_div(8)
  for stretch in stretches_of(@header) {
    rows_are_valid =
      filters.unfilter(edit samples[stretch.start..stretch.end], stretch.row_size, step)
    if not rows_are_valid { fail Problem.damaged }
  }

  samples
}

fn band_of(header: Header, colors: Colors, samples: [u8], number: Size) -> List<Tile> {
  claim if succeeds { result.size == header.grid.columns() }

  stretches = stretches_of(header)
  header.grid.band_from_rows(number, (y, edit row) => {
    for stretch in stretches {
      pass = stretch.pass
      if y % pass.y_step != pass.top { continue }
      line = samples[stretch.start..].chunk(y / pass.y_step, stretch.row_size)[1..]
      if pass.x_step == 1 {
        convert(header, colors, line, edit row)
      } else {
        var sparse = List.filled(stretch.width, Color(0))
        convert(header, colors, line, edit sparse)
        for i, color in sparse { row[pass.left + i * pass.x_step] = color }
      }
    }
  })
}

// Joins the bodies of all the chunks that have this name.
fn body_of(parts: [Chunk], name: Str) -> List<u8> {
  var body = List<u8>()
  for part in parts {
    if part.name == name.bytes { body.extend(part.body) }
  }

  body
}

fn read_header(body: [u8]) -> Header {
  if body.size != 13 { fail Problem.damaged }
  [depth, type_number, 0, 0, interlace] = body[8..] else fail Problem.damaged
  width = Side.of(body.load_be32(0)) else fail Problem.damaged
  height = Side.of(body.load_be32(4)) else fail Problem.damaged
  color_type =
    ColorType.all.first_where(known => known.number == type_number) else fail Problem.damaged
  if depth == 16 { fail Problem.too_deep }
  is_valid_depth = depth == 8 or (color_type.samples == 1 and depth is 1 | 2 | 4)
  if not is_valid_depth or interlace > 1 { fail Problem.damaged }
  Header { grid: Grid { width, height }, depth, color_type, is_interlaced: interlace == 1 }
}

fn read_colors(header: Header, palette: [u8], transparency: [u8]) -> Colors {
  match header.color_type {
    :gray => {
      white = (1 << header.depth) - 1
      Colors {
        palette: List.filled_by(white + 1, sample => {
          level = u8(sample * 255 / white)
          rgba(level, level, level, if transparency.be16(0) == u16(sample) { 0 } else { 255 })
        }),
      }
    }
    :indexed => Colors {
      palette: List.filled_by(palette.size / 3, i => {
        rgba(palette[3 * i], palette[3 * i + 1], palette[3 * i + 2], transparency.get(i) else 255)
      }),
    }
    :rgb if transparency is [0, red, 0, green, 0, blue] => Colors {
      transparent: rgba(red, green, blue),
    }
    :rgb | :gray_alpha | :rgb_alpha => Colors {}
  }
}

// Leaves out any pass that has no pixels, as the file does.
fn stretches_of(header: Header) -> List<Stretch> {
  var stretches = List<Stretch>(), start: Size = expander.lead
  for pass in if header.is_interlaced { interlaced_passes[..] } else { only_pass[..] } {
    width = (header.grid.width - pass.left).ceil_div(pass.x_step)
    height = (header.grid.height - pass.top).ceil_div(pass.y_step)
    if width <= 0 or height <= 0 { continue }
    row_size = 1 + (width * header.depth * header.color_type.samples).ceil_div(8)
    end = Size.of(i128(row_size) * height + start) else fail Problem.damaged
    stretches.push(Stretch { pass, width, row_size, start, end })
    start = end
  }

  stretches
}

simd fn convert(header: Header, colors: Colors, line: [u8], edit row: [Color]) {
  match header.color_type {
    :rgb_alpha => for x, edit pixel in row { pixel = line.load_le32(4 * x) }
    :gray_alpha => for x, edit pixel in row {
      pixel = rgba(line[2 * x], line[2 * x], line[2 * x], line[2 * x + 1])
    }
    :rgb => for x, edit pixel in row {
      pixel = rgba(line[3 * x], line[3 * x + 1], line[3 * x + 2])
      if colors.transparent == pixel { pixel &= 0x00ff_ffff }
    }
    :gray | :indexed => for x, edit pixel in row {
      bit = x * header.depth
      sample = (Int(line[bit / 8]) >> (8 - header.depth - bit % 8)) & ((1 << header.depth) - 1)
      pixel = colors.palette.get(sample) else fail Problem.damaged
    }
  }
}
