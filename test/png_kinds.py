#!/usr/bin/env python3
"""Saves one screenshot in many ways. Each has to pack to the same file and map, on any number of cores."""
import itertools
import sys
import zlib
from pathlib import Path

sys.dont_write_bytecode = True
import pngs
from screens import gray, photo_rows, rng, run, text_rows

# Neither side is a whole number of tiles, and the stream is cut into a dozen pieces or more.
text, photo = text_rows(1024, 1003), photo_rows(803, 1003)
rows = [text[y] + gray(40) * 90 + photo[y] for y in range(1003)]


def compressed(data, level=6, window=15, memory=8, strategy=zlib.Z_DEFAULT_STRATEGY, flush=None):
    packer = zlib.compressobj(level, zlib.DEFLATED, window, memory, strategy)
    if flush is None:
        return packer.compress(data) + packer.flush()
    parts = [packer.compress(data[at : at + 5000]) + packer.flush(flush) for at in range(0, len(data), 5000)]
    return b"".join(parts) + packer.flush()


WAYS = [
    {"level": 0},
    {"level": 1},
    {"level": 9},
    {"strategy": zlib.Z_FILTERED},  # as libpng does
    {"strategy": zlib.Z_FIXED},
    {"strategy": zlib.Z_RLE},
    {"strategy": zlib.Z_HUFFMAN_ONLY},
    {"window": 9, "memory": 1},  # thousands of small blocks
    {"memory": 9},
    {"flush": zlib.Z_SYNC_FLUSH},
    {"flush": zlib.Z_PARTIAL_FLUSH},
]


def packed(png, cores=None):
    pngs.write("in.png", rows, png)
    summary = run("pack", "in.png", "out", "map.png", "--limit", "1M", cores=cores)
    return summary, Path("out").read_bytes(), Path("map.png").read_bytes()


expected = packed(None)
run("unpack", "out", "back.png")
assert [row[: 4 * 1024] for row in pngs.read("back.png")[0]] == text
for cores in 1, 2, 3:
    run("unpack", "out", "again.png", cores=cores)
    assert Path("again.png").read_bytes() == Path("back.png").read_bytes()

core_counts, chunk_sizes = itertools.cycle([None, 1, 2, None, 3]), itertools.cycle([8192, 1 << 30, 101])
for step in 3, 4:
    data = pngs.filtered(rows, step, lambda: rng.randrange(5))
    for way in WAYS:
        png = pngs.file_of(rows, step, compressed(data, **way), next(chunk_sizes))
        assert packed(png, next(core_counts)) == expected, (step, way)

    # Bands that have no Average row are unfiltered by other code.
    data = pngs.filtered(rows, step, lambda: rng.choice([0, 1, 2, 4]))
    assert packed(pngs.file_of(rows, step, compressed(data, 1))) == expected, step

    data = pngs.interlaced(rows, step, lambda: rng.randrange(5))
    assert packed(pngs.file_of(rows, step, compressed(data, 1), is_interlaced=True)) == expected, step
