#!/usr/bin/env python3
"""Runs a 4K screenshot and some extreme shapes through the built program, and checks every tile."""
import os
import re
import sys
import zlib

sys.dont_write_bytecode = True
import pngs
from screens import gray, photo_rows, rng, run, text_rows


def tile_at(rows, x, y):
    return b"".join(row[4 * x : 4 * x + 64] for row in rows[y : y + 16])


def check(rows, room, png=None, keep=()):
    """Packs with `room` bytes for photographs. Returns the summary and the lossy tiles' mean error."""
    pngs.write("in.png", rows, png)
    for name in {"out", "map.png"} & set(os.listdir()):
        os.remove(name)
    before = set(os.listdir())
    options = [word for rectangle in keep for word in ("--keep", ",".join(map(str, rectangle)))]
    refusal = run("pack", *options, "in.png", "out", "map.png", "--limit", 1, exit_code=1)
    assert set(os.listdir()) == before
    limit = int(re.search(r"need (\d+) bytes", refusal)[1]) + room

    summary = run("pack", "in.png", "out", "map.png", "--limit", limit, *options)
    assert os.path.getsize("out") <= limit
    run("unpack", "out", "back.png")
    back, _ = pngs.read("back.png")
    choices, palette = pngs.read("map.png")
    assert len(back) == len(rows) and len(back[0]) == len(rows[0])
    for left, top, width, height in keep:
        for y in range(top, min(top + height, len(rows))):
            assert back[y][4 * left : 4 * (left + width)] == rows[y][4 * left : 4 * (left + width)]

    errors, first_decoded = [], {}
    for y in range(0, len(rows), 16):
        for x in range(0, len(rows[0]) // 4, 16):
            tile, decoded = tile_at(rows, x, y), tile_at(back, x, y)
            red, green, blue = palette[3 * choices[y][x] :][:3]
            if green > max(red, blue) and len(tile) == 1024:
                assert first_decoded[tile] == decoded, (x, y)
            first_decoded.setdefault(tile, decoded)
            if tile != decoded:
                assert len(set(memoryview(tile).cast("I"))) > 16, (x, y)
                assert blue < green, (x, y)  # The map calls it a photograph or a copy.
                errors += [abs(a - b) for a, b in zip(tile[::13], decoded[::13])]
    return summary, sum(errors) / max(len(errors), 1)


def mixed(rows, step):
    """The rows as most programs would save them, with a choice of filter for each."""
    data = pngs.filtered(rows, step, lambda: rng.randrange(5))
    return pngs.file_of(rows, step, zlib.compress(data, 6))


# Text on the left, then a blank strip, and then the same photograph twice.
text, photo = text_rows(2048, 2160), photo_rows(1536, 1088)
desktop = [text[y] + gray(40) * 256 + photo[y % 1088] for y in range(2160)]
for png in None, mixed(desktop, step=3):
    summary, error = check(desktop, room=150_000, png=png)
    assert "2160 flat" in summary and "6528 photographic" in summary, summary
    assert 0 < error < 3, error
    assert [row[: 4 * 2048] for row in pngs.read("back.png")[0]] == text

# A 4K photograph with captions, which come back much closer than one quality for all would allow.
captioned = photo_rows(3840, 2160)
for top in range(96, 2160, 512):
    for y, line in enumerate(text_rows(1024, 12), top):
        row = bytearray(captioned[y])
        for at in range(0, len(line), 4):
            if line[at] == 0:
                row[at : at + 4] = gray(255)
        captioned[y] = bytes(row)
for room, ending in (40_000, "come back gray"), (150_000, "of 100"):
    summary, _ = check(captioned, room)
    assert re.search(ending + r"\nedged tiles: 3\d\d at quality 60 of 100", summary), summary
    errors = [abs(a - b) for a, b in zip(captioned[100][:4096], pngs.read("back.png")[0][100])]
    assert sum(errors) / len(errors) < 11  # It's about 10 at quality 60, and 17 or more at Q.

rectangles = [(rng.randrange(3840), rng.randrange(2160), 40, 3) for _ in range(50)]
assert "edged tiles" in check(captioned, room=150_000, keep=[*rectangles, (3000, 2000, 999_999_999, 999)])[0]
assert "every pixel is exact" in check(captioned, room=0, keep=[(0, 0, 3840, 2160)])[0]

noise = [rng.randbytes(4 * 1000) for _ in range(1000)]
assert "quality 100 of" in check(noise, room=10**9)[0]
assert "come back gray" in check(noise, room=0)[0]
assert "every pixel is exact" in check([gray(7)], room=0)[0]
check([rng.randbytes(4 * 100_001)], room=100_000)
check([rng.randbytes(8) for _ in range(100_001)], room=100_000)

# Few colors, so that every pixel has to come back.
for width, height in (100_001, 3), (2, 100_001):
    rows = [b"".join(rng.choices([gray(0), gray(90), b"\1\2\3\xff"], k=width)) for _ in range(height)]
    assert "every pixel is exact" in check(rows, room=0, png=mixed(rows, step=3))[0]

# The last row of each is a stretch by itself, and zlib puts it in a match that began earlier.
for width, height in (8, 4977), (32, 1281):
    rows = [gray(255) * width] * height
    png = pngs.file_of(rows, 4, zlib.compress(pngs.filtered(rows, 4, lambda: 1)))
    assert "every pixel is exact" in check(rows, room=0, png=png)[0]
