// These tests run the real main on a simulated machine. Shared helpers come first, and then the
// tests by subject. A picture that only one subject needs is at the top of its section.
import codec
import server/scenarios {
  CommandResult, check_all_or_nothing, read_file_bytes, run_command, write_file,
}
import ./photo_tiles
import ./picture { Color, blue, green, red, rgba }
import ./plain/picture as whole { Picture }
import ./samples { drawn, exact_size, ramp, screenshot }

fn page() -> Picture {
  screenshot([:white, :words, :photo, :white, :words, :speckles])
}

fn only_text() -> Picture { screenshot([:white, :words, :more_words], 0x23) }

// Runs a test's commands on a machine that has just this file.
fn with_file(name: Str, contents: [u8], scene: fn()) {
  scenarios.run(main, autostart: false, () => {
    write_file(name, contents)
    scene()
  })
}

fn with_screenshot(image: Picture, scene: fn()) {
  with_file("in.png", samples.write_png(image), scene)
}

fn saved(name: Str) -> List<u8> { read_file_bytes(name) else panic("{name} wasn't written") }

fn wrote_nothing() -> Bool {
  read_file_bytes("out") is none and read_file_bytes("map.png") is none
}

fn refusal(exit_code: u8, message: Str) -> CommandResult {
  CommandResult { exit_code, stderr: "sharpshot: {message}\n" }
}

const plenty = 1_000_000

data Outputs { summary: Text, file: List<u8>, map: List<u8> }

// Packs in.png to out and map.png, which has to succeed and keep the limit.
fn pack_with(limit: Int, options: Str = "") -> Outputs {
  packed = run_command("pack in.png out map.png --limit {limit} {options}")
  expect packed.exit_code == 0 and saved("out").size <= limit
  Outputs { summary: packed.stderr, file: saved("out"), map: saved("map.png") }
}

fn unpacked(name: Str) -> Picture {
  expect run_command("unpack {name} back.png") == CommandResult {}
  samples.read_png(saved("back.png"))
}

// ---- Packing under a limit ----

test "a screenshot without photographs comes back pixel for pixel" with scenarios {
  with_screenshot(only_text(), () => {
    packed = run_command("pack in.png out map.png --limit 2K")
    size = saved("out").size
    expect packed == CommandResult {
      stderr: "tiles: 1 flat, 2 text, 0 repeated, 0 photographic\nbytes: {size} of 2000, with {size} for the exact tiles\nevery pixel is exact\n",
    }

    expect run_command("unpack out back.png") == CommandResult {}
    expect samples.read_png(saved("back.png")) == only_text()
  })
}

test "photographs get what room is left, and the summary says how they fared" with scenarios {
  (room, ending) = each((1000, "at quality 100 of 100\n"), (0, "so they will come back gray\n"))
  limit = exact_size(samples.sort_tiles(page())) + room
  with_screenshot(page(), () => {
    packed = run_command("pack in.png out map.png --limit {limit}")
    expect packed.exit_code == 0 and packed.stderr.ends_with(ending)
    expect packed.stderr.starts_with("tiles: 2 flat, 2 text, 1 repeated, 1 photographic\n")
    expect saved("out").size <= limit
    expect saved("map.png") == choice_map.draw(samples.sort_tiles(page()))
    expect samples.unpack(saved("out")).layout == samples.sort_tiles(page()).layout
  })
}

test "if the exact tiles exceed the limit, it says so and writes nothing" with scenarios {
  needed = exact_size(samples.sort_tiles(page()))
  with_screenshot(page(), () => {
    write_file("old", "before")
    message = "the exact tiles alone need {needed} bytes and the limit is {needed - 1}, so nothing was written"
    expect run_command("pack in.png out map.png --limit {needed - 1}") == refusal(1, message)
    expect run_command("pack in.png old map.png --limit {needed - 1}") == refusal(1, message)
    expect read_file_bytes("map.png") is none
    expect read_file_bytes("out") is none and saved("old") == "before".bytes
  })
}

// ---- Gray photographs and edged tiles ----

// It takes fewer bytes at some middling qualities than at the lowest.
fn dark_grain(x: Int, y: Int) -> Color {
  n = (640 * y + x).pow(2) % 1_000_003
  rgba(u8(28 + n % 9), u8(28 + n / 9 % 9), u8(28 + n / 81 % 9))
}

test "a dark, grainy picture only comes back gray if there's no room" with scenarios {
  set_time_limit(120s)
  with_screenshot(drawn(640, 480, dark_grain), () => {
    for limit in [185, 400, 452, 33] {
      lines = pack_with(limit).summary.lines()
      expect lines[0] == "tiles: 0 flat, 0 text, 0 repeated, 1200 photographic"
      expect lines[2].starts_with(
        if limit == 33 { "there's no room" } else { "photographs are at" }
      )
      expect (packing.open(saved("out")).quality == 0) == (limit == 33)
    }
  })
}

// Only the first tile is edged. The third has a step of 63, and one further down differs from the
// tiles around it.
const spotted: Picture = drawn(
  256,
  256,
  (x, y) => ramp(x, y) | rgba(0, 0, match (x, y) {
    (8, 8) => 64
    (40, 8) => 63
    (64..=79, 64..=79) => 200
    else => 0
  }),
)

const spotted_tiles = "tiles: 0 flat, 0 text, 0 repeated, 256 photographic"

test "edged tiles are raised when room is tight, and a fourth line says so" with scenarios {
  with_screenshot(spotted, () => {
    lines = pack_with(500).summary.lines()
    (back, quality) = (unpacked("out"), samples.unpack(saved("out")).quality)
    expect 1 <= quality <= 31
    expect lines.size == 4 and lines[0] == spotted_tiles
    expect lines[2] == "photographs are at quality {quality} of 100"

    gray = pack_with(200)
    (gray_lines, gray_back) = (gray.summary.lines(), unpacked("out"))
    expect gray_lines[0] == spotted_tiles
      and gray_lines[2..] == [
        "there's no room for the photographs, so they will come back gray",
        "edged tiles: 1 at quality 60 of 100, in {gray.file.size - 33} bytes",
      ]

    expect lines[3] == gray_lines[3] and gray_back.tiles[0] == back.tiles[0]
    expect samples.worst_error(back.tiles[0][..8], spotted.tiles[0][..8]) < 16
    expect gray_back.tiles[1..].all(tile => tile == [samples.gray(128); 256])
  })
}

test "edged tiles aren't raised with plenty of room, or with none" with scenarios {
  with_screenshot(spotted, () => {
    expect run_command("pack in.png out map.png --limit 32").exit_code == 1 and wrote_nothing()
    lines = pack_with(33).summary.lines()
    expect lines[0] == spotted_tiles
    expect lines[2..] == ["there's no room for the photographs, so they will come back gray"]
    expect unpacked("out").tiles.all(tile => tile == [samples.gray(128); 256])

    roomy_lines = pack_with(800).summary.lines()
    expect roomy_lines[0] == spotted_tiles
    expect roomy_lines[2..] == ["photographs are at quality 62 of 100"]
    expect unpacked("out").grid == spotted.grid
    spectra = photo_tiles.spectra_of(spotted.tiles)
    expect saved("out")[29..].starts_with(photo_tiles.encode(spectra, 62))
  })
}

// ---- Either kind of rectangle ----

test "a malformed rectangle is refused before the screenshot is read" with scenarios {
  option = each("--keep", "--photo")
  with_file("in.png", "not a picture\n", () => {
    command = "pack in.png out map.png --limit 1M"
    for malformed in [
      "10,20,30",
      "0,0,16,16,16",
      "0,0,8,8 {option} 10,20,0,40",
      "0,0,16,16 {option} 16,16,32,0",
      "0,0,1000000000,16",
      "1000000000,0,16,16",
      "-1,0,8,8",
      "-x",
    ] {
      expect run_command("{command} {option} {malformed}")
        == refusal(2, "{option} needs a rectangle, such as 40,900,600,32")
    }

    for well_formed in ["007,0,999999999,999999999", "016,0,999999999,999999999"] {
      expect run_command("{command} {option} 0,0,1,1 {option} {well_formed}")
        == refusal(2, "in.png: it isn't a PNG")
    }

    expect wrote_nothing()
  })
}

test "a rectangle that's wholly outside is refused, with the picture's size" with scenarios {
  option = each("--keep", "--photo")
  (width, height, outside) = each(
    (256, 256, "256,0,1,1"),
    (256, 20, "0,20,8,8"),
    (60, 32, "60,0,1,1"),
    (60, 32, "0,32,16,16"),
  )

  with_screenshot(drawn(width, height, ramp), () => {
    expect run_command("pack in.png out map.png --limit 1M {option} 0,0,16,16 {option} {outside}")
      == refusal(2, "{option} {outside} is outside the picture, which is {width} by {height}")
    expect wrote_nothing()
  })
}

// ---- Rectangles given with --keep ----

test "the tiles of kept rectangles are text, come back exactly and are blue" with scenarios {
  (keep, kept) = each(
    ("15,15,2,2", [0, 1, 16, 17].list()),
    ("16,16,16,16 --keep 20,20,1,1 --keep 250,250,100,100", [17, 255].list()),
    ("0,0,256,256", List.filled_by(256, i => i)),
  )

  image = drawn(256, 256, ramp)
  with_screenshot(image, () => {
    packed = run_command("pack in.png out map.png --limit 1M --keep {keep}")
    expect packed.exit_code == 0
    expect packed.stderr.lines()[0]
      == "tiles: 0 flat, {kept.size} text, 0 repeated, {256 - kept.size} photographic"
    expect packed.stderr.ends_with("every pixel is exact\n") == (kept.size == 256)

    (back, map) = (unpacked("out"), samples.read_png(saved("map.png")))
    for index in kept { expect back.tiles[index] == image.tiles[index] }
    for index, tile in map.tiles {
      expect tile.all(pixel => (blue(pixel) > green(pixel)) == kept.has(index))
    }
  })
}

test "a kept tile that was a copy of a photograph counts among the exact tiles" with scenarios {
  image = drawn(32, 16, (x, y) => ramp(x % 16, y))
  expect samples.sort_tiles(image).layout.choices == [:photo, :repeated(0)]
  rectangles = Rectangles { keep: [Rectangle { x: 16, y: 0, width: 16, height: 16 }] }
  needed = exact_size(samples.sort_tiles(image, rectangles))
  with_screenshot(image, () => {
    command = "pack in.png out map.png --keep 16,0,16,16 --limit"
    expect run_command("{command} {needed - 1}").exit_code == 1 and wrote_nothing()
    for limit in [1_000_000, needed] {
      expect run_command("{command} {limit}").exit_code == 0
      expect unpacked("out").tiles[1] == image.tiles[1]
    }
  })
}

// ---- Rectangles given with --photo ----

// All 8 tiles are text, with more than 16 colors.
const striped: Picture =
  drawn(60, 32, (x, y) => if y % 16 is 4 | 5 { ramp(4 * x, y) } else { samples.gray(255) })

test "text inside a --photo is photographic and orange, and the rest is exact" with scenarios {
  (options, photos) = each(
    ("--photo 16,0,32,16", [1, 2].list()),
    ("--photo 15,0,32,16", [1].list()),
    ("--photo 48,16,12,16", [7].list()),
    ("--photo 48,16,100,100", [7].list()),
    ("--photo 0,0,32,16 --photo 16,0,16,32", [0, 1, 5].list()),
    ("--photo 16,0,32,16 --keep 31,15,1,1", [2].list()),
    ("--keep 31,15,1,1 --photo 16,0,32,16", [2].list()),
  )

  with_screenshot(striped, () => {
    expect pack_with(plenty, "{options}").summary.lines()[0]
      == "tiles: 0 flat, {8 - photos.size} text, 0 repeated, {photos.size} photographic"

    (back, map) = (unpacked("out"), samples.read_png(saved("map.png")))
    for index, tile in map.tiles {
      expect tile.all(pixel => (red(pixel) > green(pixel)) == photos.has(index))
      if not photos.has(index) { expect back.tiles[index] == striped.tiles[index] }
    }
  })
}

test "two rectangles that only cover a tile between them change nothing" with scenarios {
  with_screenshot(striped, () => {
    packed = pack_with(plenty, "--photo 0,0,8,16 --photo 8,0,8,16")
    expect packed == pack_with(plenty) and packed.summary.ends_with("every pixel is exact\n")
  })
}

test "text that's given up no longer counts among the exact tiles" with scenarios {
  with_screenshot(striped, () => {
    expect run_command("pack in.png out map.png --limit 60").exit_code == 1
    packed = pack_with(60, "--photo 0,0,60,32")
    expect packed.summary.starts_with("tiles: 0 flat, 0 text, 0 repeated, 8 photographic\n")
  })
}

test "a repeated tile inside is still a copy, and one outside is still exact" with scenarios {
  image = drawn(48, 16, (x, y) => {
    if y is 4 | 5 and x < 32 { ramp(4 * (x % 16), y) } else { samples.gray(255) }
  })

  with_screenshot(image, () => {
    usual = pack_with(plenty)
    expect usual.summary.lines()[0] == "tiles: 1 flat, 1 text, 1 repeated, 0 photographic"
    expect pack_with(plenty, "--photo 0,0,48,16").summary.lines()[0]
      == "tiles: 1 flat, 0 text, 1 repeated, 1 photographic"
    expect pack_with(plenty, "--photo 0,0,16,16").summary.lines()[0]
      == "tiles: 1 flat, 1 text, 0 repeated, 1 photographic"
    expect unpacked("out").tiles[1] == image.tiles[1]
    expect pack_with(plenty, "--photo 16,0,32,16") == usual
  })
}

test "a --photo over a photograph changes nothing, edged or not" with scenarios {
  limit = each(200, 500, plenty)
  image = drawn(256, 256, (x, y) => ramp(x, y) | rgba(0, 0, if x == 8 and y == 8 { 64 } else { 0 }))
  with_screenshot(image, () => {
    expect pack_with(limit, "--photo 0,0,128,256") == pack_with(limit)
  })
}

test "words that are given up on a photograph are raised, as any edged tile is" with scenarios {
  image = drawn(256, 256, (x, y) => {
    if x < 16 and y < 16 { samples.lettering(x, y) } else { ramp(x, y) }
  })

  with_screenshot(image, () => {
    lines = pack_with(600, "--photo 0,0,16,16").summary.lines()
    expect lines[0] == "tiles: 0 flat, 0 text, 0 repeated, 256 photographic"
    expect lines[3].starts_with("edged tiles: 1 at quality 60 of 100")
  })
}

// ---- Bad input ----

test "bad input is reported, and nothing is written" with scenarios {
  with_screenshot(page(), () => {
    write_file("notes", "hello")
    expect run_command("pack x out map.png -l 1M") == refusal(2, "x: no such file or folder")
    expect run_command("pack notes out map.png -l 1M") == refusal(2, "notes: it isn't a PNG")
    expect run_command("pack in.png out map.png -l lots")
      == refusal(2, "--limit needs a size, such as 250000, 250K or 1MiB")
    expect run_command("pack in.png out map.png").exit_code == 2
    expect run_command("unpack in.png out")
      == refusal(2, "in.png: it isn't a file that this version of sharpshot packed")
    expect read_file_bytes("out") is none
  })
}

test "damage that's found late is reported, and leaves the output alone" with scenarios {
  var body =
    samples.without_checksum(packing.pack(samples.sort_tiles(page()), samples.no_limit).file)
  body[body.size - 40..].fill(0)
  file = samples.with_checksum(body)
  expect packing.open(file) succeeds
  with_screenshot(page(), () => {
    write_file("bad", file)
    write_file("old", "before")
    for output in ["old", "no/folder"] {
      expect run_command("unpack bad {output}") == refusal(2, "bad: the packed file is damaged")
    }

    expect saved("old") == "before".bytes
  })
}

fn from_hex(hex: Str) -> List<u8> { codec.from_hex(hex) else panic("it's hex") }

test "a small packed file unpacks, unless it's changed, cut short or too large" with scenarios {
  whole = from_hex("53484f5401000000040000000f6408463e1c20000000005f1e4a19")
  changed = from_hex("53484f5401000000040000000f6408473e1c20000000005f1e4a19")
  vast = from_hex("53484f5401001100440000000f6408463e1c20000000000512635a")
  with_file("a.shot", whole, () => {
    expect run_command("unpack a.shot no/back.png")
      == refusal(3, "no/back.png: no such file or folder")
    for (file, output, message) in [
      (changed, "back.png", "the packed file is damaged"),
      (whole[..whole.size - 1].list(), "no/back.png", "the packed file is damaged"),
      (vast, "back.png", "the picture is too large"),
    ] {
      write_file("bad.shot", file)
      expect run_command("unpack bad.shot {output}") == refusal(2, "bad.shot: {message}")
    }

    expect read_file_bytes("back.png") is none
    expect unpacked("a.shot") == drawn(4, 15, (_, _) => rgba(231, 7, 143, 127))
  })
}

// ---- Outputs that would overwrite something ----

const png_start: [u8; 8] = [137, 80, 78, 71, 13, 10, 26, 10]

test "no output overwrites an input, or the other output" with scenarios {
  with_screenshot(page(), () => {
    expect run_command("pack in.png ./in.png map.png -l 1M")
      == refusal(2, "./in.png would overwrite in.png")
    expect run_command("pack in.png out in.png -l 1M")
      == refusal(2, "in.png would overwrite in.png")
    expect run_command("pack in.png out ./out -l 1M") == refusal(2, "./out would overwrite out")
    expect run_command("unpack in.png in.png") == refusal(2, "in.png would overwrite in.png")
    expect samples.read_png(saved("in.png")) == page()
  })
}

test "a slip with three screenshots is refused, and leaves them as they were" with scenarios {
  second = each("shot2.png", "old")
  with_screenshot(page(), () => {
    for name in [second, "shot3.png"] { write_file(name, samples.write_png(only_text())) }
    expect run_command("pack in.png {second} shot3.png --limit 1M")
      == refusal(2, "{second} is a PNG, and the packed file would overwrite it")
    expect saved("in.png") == samples.write_png(page())
    for name in [second, "shot3.png"] { expect saved(name) == samples.write_png(only_text()) }
  })
}

test "unpacking onto a packed file is refused before the input is read" with scenarios {
  with_file("a.shot", "not a picture\n", () => {
    for (name, contents) in [("b.shot", "SHOT\u{1} and the rest"), ("back.png", "SHOT\u{2}")] {
      write_file(name, contents)
      expect run_command("unpack a.shot {name}")
        == refusal(2, "{name} is a packed file, and the picture would overwrite it")
      expect saved(name) == contents.bytes
    }

    for contents in ["SHOTS of the bug\n", "SHOT"] {
      write_file("b.shot", contents)
      expect run_command("unpack a.shot b.shot")
        == refusal(2, "a.shot: it isn't a file that this version of sharpshot packed")
      expect saved("b.shot") == contents.bytes
    }
  })
}

test "a command can be run again onto its own outputs, whatever their names" with scenarios {
  with_screenshot(page(), () => {
    for command in [
      "pack in.png out.shot map.png --limit 1M",
      "unpack out.shot back.png",
      "pack in.png new.png map.png --limit 1M",
    ] {
      for _ in 0..2 { expect run_command(command).exit_code == 0 }
    }
  })
}

test "an output is replaced unless it begins as the command's input would" (rest: List<u8>, cut: u8)
    with scenarios {
  set_time_limit(120s)
  start = each(png_start.list(), "SHOT\u{1}".bytes.list(), "SHOT\u{2}".bytes.list())
  contents = start[..start.size - cut % 3] + rest
  is_png = contents.starts_with(png_start)
  is_packed = contents.starts_with("SHOT") and contents.get(4) is some(1 | 2)
  with_screenshot(samples.drawn(1, 1, ramp), () => {
    for (command, is_refused) in [
      ("pack in.png out old -l 1M", false),
      ("pack in.png old map.png -l 1M", is_png),
      ("unpack out old", is_packed),
    ] {
      write_file("old", contents)
      expect run_command(command).exit_code == if is_refused { 2 } else { 0 }
      expect (saved("old") == contents) == is_refused
      if command.contains("map.png") { expect (read_file_bytes("map.png") is none) == is_refused }
    }
  })
}

test "a file that can't be read is still replaced" with scenarios {
  (command, contents) = each(
    ("pack in.png old map.png -l 1M", png_start.list()),
    ("unpack out old", "SHOT\u{1}".bytes.list()),
  )

  with_screenshot(only_text(), () => {
    expect run_command("pack in.png out map.png -l 1M").exit_code == 0
    write_file("old", contents)
    file_details.chmod("old", 0o200)
    expect run_command(command).exit_code == 0
    file_details.chmod("old", 0o600)
    expect saved("old").size > contents.size
  })
}

// ---- Outputs that can't be written ----

test "an output that can't be written is reported" with scenarios {
  with_screenshot(page(), () => {
    expect run_command("pack in.png . map.png -l 1M").exit_code == 3
    expect run_command("pack in.png no/out map.png -l 1M")
      == refusal(3, "no/out: no such file or folder")
    expect run_command("pack in.png out map.png -l 1M").exit_code == 0
    expect run_command("unpack out no/back") == refusal(3, "no/back: no such file or folder")
  })
}

test "a path that can't be followed gives 3, whether or not the other output exists"
    with scenarios {
  (bad, has_others) = (each("in.png/out", "loop", "a".repeat(300)), each(false, true))
  with_screenshot(only_text(), () => {
    expect run_command("pack in.png good good.png --limit 1M").exit_code == 0
    file_details.make_symlink("loop", "loop")
    if has_others {
      for name in ["out", "map.png"] { write_file(name, "before") }
    }

    expect run_command("unpack good {bad}").exit_code == 3
    expect run_command("pack in.png {bad} map.png --limit 1M").exit_code == 3
    expect run_command("pack in.png out {bad} --limit 1M").exit_code == 3
    expect saved("out") == saved("good")
    expect read_file_bytes("map.png") == if has_others { "before".bytes.list() } else { none }
  })
}

test "whatever fails, the packed file is whole or isn't there" with scenarios {
  with_screenshot(only_text(), () => {
    // The map is saved second, so a crash can leave the packed file without it.
    check_all_or_nothing("pack in.png out map.png -l 1M", reads: ["unpack out /dev/null"])
  })
}

test "whatever fails, the unpacked picture is whole or isn't there" with scenarios {
  with_screenshot(only_text(), () => {
    expect run_command("pack in.png out map.png -l 1M").exit_code == 0
    check_all_or_nothing("unpack out back.png")
  })
}

// ---- Which fault is reported first ----

test "of several faults, pack reports the first in main's list" with scenarios {
  with_screenshot(page(), () => {
    write_file("other.png", png_start)
    write_file("notes", "not a picture\n")

    // Each mends the fault that the one before was refused for.
    for (arguments, exit_code, words) in [
      ("notes other.png ./notes -l lots --keep 99,0,1,1", 2, "--limit needs a size"),
      ("notes other.png ./notes -l 1 --keep 99,0,1,1", 2, "./notes would overwrite notes"),
      ("notes other.png no/map -l 1 --keep 99,0,1,1", 2, "other.png is a PNG"),
      ("notes no/out no/map -l 1 --keep 99,0,1,1", 2, "notes: it isn't a PNG"),
      ("in.png no/out no/map -l 1 --keep 99,0,1,1", 2, "--keep 99,0,1,1 is outside"),
      ("in.png no/out no/map -l 1", 1, "the exact tiles alone need"),
      ("in.png no/out no/map -l 1M", 3, "no/out: no such file"),
      ("in.png out no/map -l 1M", 3, "no/map: no such file"),
    ] {
      expect wrote_nothing()
      refused = run_command("pack {arguments}")
      expect refused.exit_code == exit_code and refused.stderr.starts_with("sharpshot: {words}")
    }
  })
}

test "a bad limit or an overwrite is reported before a bad input" with scenarios {
  (arguments, message) = each(
    ("out ./out --limit 1M", "./out would overwrite out"),
    ("out ./in.png --limit 1M", "./in.png would overwrite in.png"),
    ("out map.png --limit lots", "--limit needs a size, such as 250000, 250K or 1MiB"),
  )

  with_file("in.png", "not a picture\n", () => {
    expect run_command("pack in.png {arguments}") == refusal(2, message)
    expect wrote_nothing() and saved("in.png") == "not a picture\n".bytes
  })
}

test "a bad input is reported before an output that can't be written" with scenarios {
  outputs = each("notes.txt/out map", "out notes.txt/map")
  with_file("notes.txt", "not a picture\n", () => {
    expect run_command("pack notes.txt {outputs} --limit 1M")
      == refusal(2, "notes.txt: it isn't a PNG")
    expect read_file_bytes("out") is none and read_file_bytes("map") is none
  })
}
