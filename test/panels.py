#!/usr/bin/env python3
"""Runs a 4K page of text through the built program, with a --photo over part of it and over all."""
import os
import sys

sys.dont_write_bytecode = True
import pngs
from screens import round_trip, run, text_rows

# The right half repeats the left, so the panel's tiles have copies outside it.
page = [row * 2 for row in text_rows(1920, 2160)]
summary, error = round_trip(page, room=100_000, photo=[(150, 90, 810, 486)])
assert "1495 photographic" in summary and error > 0, summary
assert "edged tiles" not in summary  # All are edged, so half of the room can't raise them.
for y, row in enumerate(pngs.read("back.png")[0]):
    left, right = (4 * 160, 4 * 960) if 96 <= y < 576 else (0, 0)
    assert row[:left] == page[y][:left] and row[right:] == page[y][right:], y

# Only the tiles with few colors are left, so it fits a limit that would have been refused.
round_trip(page, room=0, photo=[(0, 0, 999_999_999, 999_999_999)])
run("pack", "in.png", "out", "map.png", "--limit", os.path.getsize("out"), exit_code=1)
