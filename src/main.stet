// The sharpshot command. Only this module touches files, and the rest work on bytes.
//
// A run reports the first of these faults that it has:
//
//   1. a malformed argument
//   2. an output that is the input, or the other output
//   3. a packed file that would replace a PNG, or a picture that would replace a packed file
//   4. an input that's unreadable, damaged or too large, or a rectangle that's outside it
//   5. exact tiles over the limit
//   6. an output that can't be written, the packed file before the map
part outputs

import cli
import cores
import file_changes
import file_details
import io
import parallel
import settings
import system
import ./choice_map
import ./coder { Damaged }
import ./layout { Choice }
import ./packing { Contents, OverLimit, Packed }
import ./picture { Grid }
import ./png/chunks
import ./png/reader
import ./regions { Rectangle, Rectangles }
import ./sorting { Sorted, Sorter }
import ./unpacking { Board, Progress }

// Packs a screenshot under a byte limit, keeping its text exact.
type Command =
  // pack a PNG, and draw a map
  | pack(screenshot: cli.File, packed: cli.File, map: cli.File, PackOptions)
  | unpack(packed: cli.File, picture: cli.File)  // turn a packed file back into a PNG

data PackOptions {
  limit: Text,               // the most that the packed file may take, such as 250000, 250K or 1MiB
  keep: List<cli.AnyText>,   // keep this rectangle of pixels exact, where 0,0 is the top left
  photo: List<cli.AnyText>,  // store smoothed text in this rectangle roughly, as a photograph
}

Command is cli.Cli

PackOptions is cli.Cli {
  limit as "-l --limit SIZE", keep as "--keep X,Y,WIDTH,HEIGHT", photo as "--photo X,Y,WIDTH,HEIGHT"
}

table Outcome  | exit_code: u8 {
  over_limit   | 1
  bad_input    | 2
  write_failed | 3
}

data Failure { outcome: Outcome, message: Text }

// Only these two write files, and each says that it leaves its input alone.
claim never uses files except [files.read, pack_file, unpack_file]

fn main() -> u8 {
  cores.use_huge_pages()  // A run is so short that page faults are a good part of it.
  command = cli.read<Command>("sharpshot") catch e { return cli.report(e) }
  run(command) catch failure {
    return io.report(
      failure.outcome.exit_code,
      "sharpshot: {system.unquoted_line(failure.message)}",
    )
  }

  0
}

fn run(command: Command) {
  match command {
    :pack(screenshot, packed, map, options) => {
      limit = parse_limit(options.limit)
      rectangles = Rectangles {
        keep: options.keep.map(argument => parse_rectangle("--keep", argument.text())),
        photo: options.photo.map(argument => parse_rectangle("--photo", argument.text())),
      }

      pack_file(screenshot, packed, map, limit, rectangles)
    }
    :unpack(packed, picture) => unpack_file(packed, picture)
  }
}

fn pack_file(
  screenshot: cli.File,
  output: cli.File,
  map: cli.File,
  limit: Int,
  rectangles: Rectangles,
) {
  // Nothing is written unless the screenshot was packed.
  claim before io.save(_, _) { pack_and_draw returned _ }
  claim never uses files except [files.read, io.save]

  // The screenshot is never overwritten.
  claim before io.save(path, _) { are_apart(screenshot.path(), path) }

  // The first file that's saved is the packed one.
  claim before io.save(_, bytes) { io.save.calls.size > 0 or bytes.size <= limit }

  // It never replaces a PNG.
  claim before io.save(path, _) { io.save.calls.size > 0 or holds_png(path) returned false }

  // The file and the map are made from the one sorting, and each goes to its own path.
  claim pack_and_draw.calls.size <= 1
  claim before io.save(path, bytes) {
    any pack_and_draw(sorted, _) returned made {
      (any sort_tiles(_, given) returned found { given == rectangles and identical(found, sorted) })
        and if io.save.calls.size == 0 {
          path == output.path() and bytes == made.0.file
        } else {
          path == map.path() and bytes == made.1
        }
    }
  }

  (packed_output, map_output) = check_pack_outputs(screenshot, output, map)
  sorted: Sorted = sort_tiles(read_file(screenshot), rectangles) catch reader.Problem(problem) {
    fail bad_input("{screenshot.text()}: {problem.message}")
  }

  (packed, map_png) = pack_and_draw(sorted, limit) catch e { fail over_limit(e, limit) }
  packed_output.save(packed.file)
  map_output.save(map_png)
  io.print_error(summary(sorted.layout.choices, packed, limit))
}

// Returns the map's PNG too.
fn pack_and_draw(sorted: Sorted, limit: Int) -> (Packed, List<u8>) fails OverLimit {
  claim if succeeds {
    result.0.file.size <= limit and packing.is_file_of(result.0.file, sorted)
  }

  claim if succeeds { result.1 == choice_map.draw(sorted) }
  claim fails == packing.is_over_limit(sorted, limit)

  parallel.both_complete(() => packing.pack(sorted, limit), () => choice_map.draw(sorted))
}

fn sort_tiles(take file: List<u8>, rectangles: Rectangles) -> Sorter {
  // There's one choice for each tile of the grid, and it's faithful to the tile in that place.
  claim if succeeds {
    result.layout.choices.size == result.tiles.size == result.grid.tile_count()
      and every index, choice in result.layout.choices {
        sorting.is_faithful(choice, index, result.tiles)
      }
  }

  // The tiles are read into a sorter that has them marked as each kind of rectangle says.
  claim before reader.Png.read<Sorter>(_, empty, _) {
    regions.marks_keep_rectangles(empty.is_kept, empty.grid, rectangles)
      and regions.marks_photo_rectangles(empty.is_in_photo_rectangle, empty.grid, rectangles)
  }

  png = reader.open(file)
  grid = png.grid()
  require_in_picture("--keep", rectangles.keep, grid)
  require_in_picture("--photo", rectangles.photo, grid)
  sorter = Sorter.new(grid, rectangles)
  png.read(sorter)
}

fn require_in_picture(option: Str, rectangles: [Rectangle], grid: Grid) {
  if rectangles.first_where(rectangle => rectangle.is_outside(grid)) is some(outside) {
    fail bad_input(
      "{option} {outside} is outside the picture, which is {grid.width} by {grid.height}"
    )
  }
}

fn unpack_file(packed: cli.File, picture: cli.File) {
  // The packed file is never overwritten.
  claim before io.save(path, _) { are_apart(packed.path(), path) }
  claim before file_changes.save_by_writer(path, _, _) { are_apart(packed.path(), path) }

  // Nor is any other.
  claim before io.save(path, _) { holds_packed(path) returned false }
  claim before file_changes.save_by_writer(path, _, _) { holds_packed(path) returned false }
  claim never uses files except [
    files.read,
    io.save,
    file_changes.save_by_writer,
    file_changes.Writer.add,
    file_changes.Writer.sync,
  ]

  output = check_unpack_output(packed, picture)
  file = read_file(packed)
  contents = packing.open(file) catch problem {
    fail bad_input("{packed.text()}: {problem.message}")
  }

  with Board = Progress.new(contents) {
    cores.each(1 + min(cores.count(), max_workers), core => if core == 0 {
      output.save_picture(contents) catch io.Error(error) {
        // Damage comes first, and some is only found by unpacking the rest.
        unpacking.pass_on(contents, _ => {})
        fail error
      }
    } else {
      unpacking.work(contents, decodes_text: core == 1)
    })
  } catch e {
    fail match e {
      Damaged(_) => bad_input("{packed.text()}: {packing.Problem.damaged.message}")
      io.Error(error) => write_failed(error)
    }
  }
}

// The text keeps no more cores than this busy.
const max_workers = 16

fn parse_limit(text: Str) -> Int {
  settings.SizeBase.decimal.parse_size(text)
    else fail bad_input("--limit needs a size, such as 250000, 250K or 1MiB")
}

fn parse_rectangle(option: Str, text: Str) -> Rectangle {
  Rectangle.parse(text) else fail bad_input("{option} needs a rectangle, such as 40,900,600,32")
}

fn summary(choices: [Choice], packed: Packed, limit: Int) -> Text {
  photo_count = choices.count(choice => choice is :photo)
  tiles = [
    "{choices.count(choice => choice is :flat(_))} flat",
    "{choices.count(choice => choice is :text)} text",
    "{choices.count(choice => choice is :repeated(_))} repeated",
    "{photo_count} photographic",
  ]

  loss = if photo_count == 0 {
    "every pixel is exact"
  } else if packed.quality == 0 {
    "there's no room for the photographs, so they will come back gray"
  } else {
    "photographs are at quality {packed.quality} of 100"
  }

  raised = if packed.edged is some(edged) {
    "\nedged tiles: {edged.count} at quality {edged.quality} of 100, in {edged.size} bytes"
  } else {
    ""
  }

  "tiles: {tiles.join(", ")}\nbytes: {packed.file.size} of {limit}, with {packed.exact_size} for the exact tiles\n{loss}{raised}"
}

fn over_limit(refusal: OverLimit, limit: Int) -> Failure {
  Failure {
    outcome: :over_limit,
    message: "the exact tiles alone need {refusal.exact_size} bytes and the limit is {limit}, so nothing was written",
  }
}

fn bad_input(take message: Text) -> Failure { Failure { outcome: :bad_input, message } }

fn read_file(file: cli.File) -> List<u8> {
  io.read(file.path()) catch e { fail bad_input(e.unquoted()) }
}

fn write_failed(error: io.Error) -> Failure {
  Failure { outcome: :write_failed, message: error.unquoted() }
}
