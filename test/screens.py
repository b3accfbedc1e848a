"""What the scripts share: made-up screenshots, and ways to run and check the built program."""
import math
import os
import random
import re
import subprocess
import time
from pathlib import Path

import pngs

rng = random.Random(1)


def gray(level):
    return bytes([level, level, level, 255])


def text_rows(width, height):
    """Lines of made-up letters, 9 by 19 pixels, with smoothed strokes on white."""
    def stroke():
        return b"".join(gray(rng.choice([255, 0, rng.randrange(256)])) for _ in range(6))

    letters = [[stroke() + gray(255) * 3 for _ in range(12)] for _ in range(40)]
    rows = []
    while len(rows) < height:
        line = rng.choices(letters, k=width // 9 + 1)
        rows += [b"".join(letter[y] for letter in line)[: 4 * width] for y in range(12)]
        rows += [gray(255) * width] * 7
    return rows[:height]


def photo_rows(width, height):
    """Slanting waves of color, with grain."""
    def pixel(x):
        waves = [120 + 100 * math.sin(x / period) + rng.randrange(6) for period in (23, 29, 37)]
        return bytes([*map(int, waves), 255])

    strips = [b"".join(map(pixel, range(width + height))) for _ in range(32)]
    return [rng.choice(strips)[4 * y : 4 * (y + width)] for y in range(height)]


def run(*arguments, exit_code=0, cores=None, is_quiet=False):
    start = time.monotonic()
    command = [os.environ["PROGRAM"], *map(str, arguments)]
    env = os.environ | ({"STET_CORES": str(cores)} if cores else {})
    done = subprocess.run(command, capture_output=True, text=True, env=env, timeout=60)
    if not is_quiet:
        print(f"{arguments}: {time.monotonic() - start:.2f} s\n{done.stderr}")
    assert done.returncode == exit_code, (arguments, done.stderr)
    return done.stderr


def files():
    """The contents of each file in the working folder."""
    return {path: path.read_bytes() for path in Path().iterdir() if path.is_file()}


def tile_at(rows, x, y):
    return b"".join(row[4 * x : 4 * x + 64] for row in rows[y : y + 16])


def round_trip(rows, room, png=None, keep=(), photo=()):
    """Packs with `room` bytes for photographs, unpacks, and checks every tile.

    Returns the summary and the lossy tiles' mean error.
    """
    pngs.write("in.png", rows, png)
    for name in {"out", "map.png"} & set(os.listdir()):
        os.remove(name)
    before = set(os.listdir())
    options = [word for rectangle in keep for word in ("--keep", ",".join(map(str, rectangle)))]
    options += [word for rectangle in photo for word in ("--photo", ",".join(map(str, rectangle)))]
    refusal = run("pack", *options, "in.png", "out", "map.png", "--limit", 1, exit_code=1)
    assert set(os.listdir()) == before
    limit = int(re.search(r"need (\d+) bytes", refusal)[1]) + room

    summary = run("pack", "in.png", "out", "map.png", "--limit", limit, *options)
    assert os.path.getsize("out") <= limit
    run("unpack", "out", "back.png")
    back, _ = pngs.read("back.png")
    choices, palette = pngs.read("map.png")
    assert len(back) == len(rows) and len(back[0]) == len(rows[0])
    for left, top, width, height in keep:
        for y in range(top, min(top + height, len(rows))):
            assert back[y][4 * left : 4 * (left + width)] == rows[y][4 * left : 4 * (left + width)]

    errors, last_stored = [], {}
    for y in range(0, len(rows), 16):
        for x in range(0, len(rows[0]) // 4, 16):
            tile, decoded = tile_at(rows, x, y), tile_at(back, x, y)
            red, green, blue = palette[3 * choices[y][x] :][:3]
            if green > max(red, blue) and len(tile) == 1024:
                assert last_stored[tile] == decoded, (x, y)
            else:
                last_stored[tile] = decoded
            if tile != decoded:
                assert len(set(memoryview(tile).cast("I"))) > 16, (x, y)
                assert blue < green, (x, y)  # The map calls it a photograph or a copy.
                errors += [abs(a - b) for a, b in zip(tile[::13], decoded[::13])]
    return summary, sum(errors) / max(len(errors), 1)
