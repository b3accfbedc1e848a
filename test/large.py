#!/usr/bin/env python3
"""Runs a 4K screenshot and some extreme shapes through the built program, and checks every tile."""
import sys
import zlib

sys.dont_write_bytecode = True
import pngs
from screens import gray, photo_rows, rng, round_trip, text_rows


def mixed(rows, step):
    """The rows as most programs would save them, with a choice of filter for each."""
    data = pngs.filtered(rows, step, lambda: rng.randrange(5))
    return pngs.file_of(rows, step, zlib.compress(data, 6))


# Text on the left, then a blank strip, and then the same photograph twice.
text, photo = text_rows(2048, 2160), photo_rows(1536, 1088)
desktop = [text[y] + gray(40) * 256 + photo[y % 1088] for y in range(2160)]
for png in None, mixed(desktop, step=3):
    summary, error = round_trip(desktop, room=150_000, png=png)
    assert "2160 flat" in summary and "6528 photographic" in summary, summary
    assert 0 < error < 3, error
    assert [row[: 4 * 2048] for row in pngs.read("back.png")[0]] == text

noise = [rng.randbytes(4 * 1000) for _ in range(1000)]
assert "quality 100 of" in round_trip(noise, room=10**9)[0]
assert "come back gray" in round_trip(noise, room=0)[0]
assert "every pixel is exact" in round_trip([gray(7)], room=0)[0]
round_trip([rng.randbytes(4 * 100_001)], room=100_000)
round_trip([rng.randbytes(8) for _ in range(100_001)], room=100_000)

# Few colors, so that every pixel has to come back.
for width, height in (100_001, 3), (2, 100_001):
    rows = [b"".join(rng.choices([gray(0), gray(90), b"\1\2\3\xff"], k=width)) for _ in range(height)]
    assert "every pixel is exact" in round_trip(rows, room=0, png=mixed(rows, step=3))[0]

# The last row of each is a stretch by itself, and zlib puts it in a match that began earlier.
for width, height in (8, 4977), (32, 1281):
    rows = [gray(255) * width] * height
    png = pngs.file_of(rows, 4, zlib.compress(pngs.filtered(rows, 4, lambda: 1)))
    assert "every pixel is exact" in round_trip(rows, room=0, png=png)[0]
