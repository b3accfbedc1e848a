#!/usr/bin/env python3
"""Runs a 4K photograph with captions through the built program, with and without --keep."""
import re
import sys

sys.dont_write_bytecode = True
import pngs
from screens import gray, photo_rows, rng, round_trip, text_rows

# The captions come back much closer than one quality for all would allow.
captioned = photo_rows(3840, 2160)
for top in range(96, 2160, 512):
    for y, line in enumerate(text_rows(1024, 12), top):
        row = bytearray(captioned[y])
        for at in range(0, len(line), 4):
            if line[at] == 0:
                row[at : at + 4] = gray(255)
        captioned[y] = bytes(row)
for room, ending in (40_000, "come back gray"), (150_000, "of 100"):
    summary, _ = round_trip(captioned, room)
    assert re.search(ending + r"\nedged tiles: 3\d\d at quality 60 of 100", summary), summary
    errors = [abs(a - b) for a, b in zip(captioned[100][:4096], pngs.read("back.png")[0][100])]
    assert sum(errors) / len(errors) < 11  # It's about 10 at quality 60, and 17 or more at Q.

rectangles = [(rng.randrange(3840), rng.randrange(2160), 40, 3) for _ in range(50)]
assert "edged tiles" in round_trip(captioned, room=150_000, keep=[*rectangles, (3000, 2000, 999_999_999, 999)])[0]
assert "every pixel is exact" in round_trip(captioned, room=0, keep=[(0, 0, 3840, 2160)])[0]
