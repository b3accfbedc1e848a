#!/usr/bin/env python3
"""Puts each kind of path that can't be written at each output, with good and bad inputs."""
import itertools
import os
import sys
import zlib
from pathlib import Path

sys.dont_write_bytecode = True
import pngs
from screens import files, run, text_rows

pngs.write("in.png", text_rows(40, 40))
run("pack", "in.png", "good", "map.png", "--limit", "1M")
good = Path("good").read_bytes()

# This damage is only found as the text is decoded.
body = good[:-44] + bytes(40)
Path("damaged").write_bytes(body + zlib.crc32(body).to_bytes(4, "big"))

os.mkdir("folder")
os.mkfifo("pipe")
for name, target in {"loop": "loop", "through": "in.png/out", "nowhere": "no/out"}.items():
    os.symlink(target, name)

UNWRITABLE = [
    *("in.png/out", "in.png/", "in.png/../x", "through"),
    *("loop", "loop/out", "a" * 300, "a/" * 3000),
    *("no/out", "no/../x", "nowhere"),
    *("folder", "new/", "pipe", "/dev/full", "/dev/fd/99"),
]

for bad, has_other in itertools.product(UNWRITABLE, [False, True]):
    Path("other").unlink(missing_ok=True)
    if has_other:
        Path("other").write_text("before")
    before = files()

    # Any other fault is reported first.
    for outputs in (bad, "other"), ("other", bad):
        assert "good: it isn't a PNG" in run("pack", "good", *outputs, "--limit", "1M", exit_code=2)
        assert "missing: no such" in run("pack", "missing", *outputs, "--limit", "1M", exit_code=2)
        run("pack", "in.png", *outputs, "--limit", 1, exit_code=1)
    assert "would overwrite" in run("pack", "in.png", bad, "in.png", "--limit", "1M", exit_code=2)
    assert "is a PNG" in run("pack", "in.png", "map.png", bad, "--limit", "1M", exit_code=2)
    assert "this version" in run("unpack", "in.png", bad, exit_code=2)
    assert "is damaged" in run("unpack", "damaged", bad, exit_code=2)

    run("unpack", "good", bad, exit_code=3)
    run("pack", "in.png", bad, "other", "--limit", "1M", exit_code=3)
    assert files() == before
    run("pack", "in.png", "other", bad, "--limit", "1M", exit_code=3)
    assert files() == before | {Path("other"): good}

# An input whose path can't be followed is still a bad input.
for bad in "in.png/out", "loop", "a" * 300:
    run("pack", bad, "new", "new.png", "--limit", "1M", exit_code=2)
    run("unpack", bad, "new", exit_code=2)
