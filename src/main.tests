// These tests run the real main on a simulated machine.
import crc
import server/scenarios {
  CommandResult, check_all_or_nothing, read_file_bytes, run_command, write_file,
}
import ./plain/picture { Picture }
import ./samples { screenshot }

fn page() -> Picture {
  screenshot([:white, :words, :photo, :white, :words, :speckles])
}

fn only_text() -> Picture { screenshot([:white, :words, :more_words], 0x23) }

// Runs a test's commands on a machine that has the picture in in.png.
fn with_screenshot(image: Picture, scene: fn()) {
  scenarios.run(main, autostart: false, () => {
    write_file("in.png", samples.write_png(image))
    scene()
  })
}

fn saved(name: Str) -> List<u8> { read_file_bytes(name) else panic("{name} wasn't written") }
fn exact_size(image: Picture) -> Int { packing.pack(samples.sort_tiles(image), 1 << 30).exact_size }

fn refusal(exit_code: u8, message: Str) -> CommandResult {
  CommandResult { exit_code, stderr: "sharpshot: {message}\n" }
}

test "a screenshot without photographs comes back pixel for pixel" with scenarios {
  with_screenshot(only_text(), () => {
    packed = run_command("pack in.png out map.png --limit 2K")
    size = saved("out").size
    expect packed == CommandResult {
      stderr: "tiles: 1 flat, 2 text, 0 repeated, 0 photographic\nbytes: {size} of 2000, with {size} for the exact tiles\nevery pixel is exact\n",
    }

    expect run_command("unpack out back.png") == CommandResult {}
    expect samples.read_png(saved("back.png")) == only_text()
  })
}

test "photographs get what room is left, and the summary says how they fared" with scenarios {
  (room, ending) = each((1000, "at quality 100 of 100\n"), (0, "so they will come back gray\n"))
  limit = exact_size(page()) + room
  with_screenshot(page(), () => {
    packed = run_command("pack in.png out map.png --limit {limit}")
    expect packed.exit_code == 0 and packed.stderr.ends_with(ending)
    expect packed.stderr.starts_with("tiles: 2 flat, 2 text, 1 repeated, 1 photographic\n")
    expect saved("out").size <= limit
    expect saved("map.png") == choice_map.draw(samples.sort_tiles(page()))
    expect samples.unpack(saved("out")).layout == samples.sort_tiles(page()).layout
  })
}

test "if the exact tiles exceed the limit, it says so and writes nothing" with scenarios {
  needed = exact_size(page())
  with_screenshot(page(), () => {
    write_file("old", "before")
    message = "the exact tiles alone need {needed} bytes and the limit is {needed - 1}, so nothing was written"
    expect run_command("pack in.png out map.png --limit {needed - 1}") == refusal(1, message)
    expect run_command("pack in.png old map.png --limit {needed - 1}") == refusal(1, message)
    expect read_file_bytes("map.png") is none
    expect read_file_bytes("out") is none and saved("old") == "before".bytes
  })
}

test "bad input is reported, and nothing is written" with scenarios {
  with_screenshot(page(), () => {
    write_file("notes", "hello")
    expect run_command("pack x out map.png -l 1M") == refusal(2, "x: no such file or folder")
    expect run_command("pack notes out map.png -l 1M") == refusal(2, "notes: it isn't a PNG")
    expect run_command("pack in.png out map.png -l lots")
      == refusal(2, "--limit needs a size, such as 250000, 250K or 1MiB")
    expect run_command("pack in.png out map.png").exit_code == 2
    expect run_command("unpack in.png out")
      == refusal(2, "in.png: it isn't a file that this version of sharpshot packed")
    expect read_file_bytes("out") is none
  })
}

test "damage that's found late is reported, and leaves the output alone" with scenarios {
  var file = packing.pack(samples.sort_tiles(page()), 1 << 30).file
  file.truncate(file.size - 4)
  file[file.size - 40..].fill(0)
  file.put_be32(crc.crc32(0, file))
  expect packing.open(file) succeeds
  with_screenshot(page(), () => {
    write_file("bad", file)
    write_file("old", "before")
    for output in ["old", "no/folder"] {
      expect run_command("unpack bad {output}") == refusal(2, "bad: the packed file is damaged")
    }

    expect saved("old") == "before".bytes
  })
}

test "no output overwrites an input, or the other output" with scenarios {
  with_screenshot(page(), () => {
    expect run_command("pack in.png ./in.png map.png -l 1M")
      == refusal(2, "./in.png would overwrite in.png")
    expect run_command("pack in.png out in.png -l 1M")
      == refusal(2, "in.png would overwrite in.png")
    expect run_command("pack in.png out ./out -l 1M") == refusal(2, "./out would overwrite out")
    expect run_command("unpack in.png in.png") == refusal(2, "in.png would overwrite in.png")
    expect samples.read_png(saved("in.png")) == page()
  })
}

test "an output that can't be written is reported" with scenarios {
  with_screenshot(page(), () => {
    expect run_command("pack in.png . map.png -l 1M").exit_code == 3
    expect run_command("pack in.png no/out map.png -l 1M")
      == refusal(3, "no/out: no such file or folder")
    expect run_command("pack in.png out map.png -l 1M").exit_code == 0
    expect run_command("unpack out no/back") == refusal(3, "no/back: no such file or folder")
  })
}

test "whatever fails, the packed file is whole or isn't there" with scenarios {
  with_screenshot(only_text(), () => {
    // The map is saved second, so a crash can leave the packed file without it.
    check_all_or_nothing("pack in.png out map.png -l 1M", reads: ["unpack out /dev/null"])
  })
}

test "whatever fails, the unpacked picture is whole or isn't there" with scenarios {
  with_screenshot(only_text(), () => {
    expect run_command("pack in.png out map.png -l 1M").exit_code == 0
    check_all_or_nothing("unpack out back.png")
  })
}
