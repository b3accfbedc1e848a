#!/usr/bin/env python3
"""Times 4K pictures that come back gray, with nearly enough room. It needs four idle cores."""
import sys
import time
from pathlib import Path

sys.dont_write_bytecode = True
sys.path.append(str(Path(__file__).resolve().parents[1] / "test"))
import pngs
from screens import photo_rows, rng, run


def grain(lowest, levels):
    """It's in alpha too, which adds to the work."""
    table = bytes(lowest + byte % levels for byte in range(256))
    return [rng.randbytes(4 * 3840).translate(table) for _ in range(2160)]


def pack(limit):
    """Returns the time, and whether it came back gray."""
    start = time.monotonic()
    summary = run("pack", "in.png", "out", "map.png", "--limit", limit)
    return time.monotonic() - start, "come back gray" in summary


for rows in grain(28, 9), grain(127, 3), grain(0, 256), photo_rows(3840, 2160):
    pngs.write("in.png", rows)
    gray, fitting = 100, 1 << 18
    while gray + 1 < fitting:
        middle = (gray + fitting) // 2
        gray, fitting = (middle, fitting) if pack(middle)[1] else (gray, middle)
    seconds, is_gray = min(pack(gray) for _ in range(15))
    assert is_gray and seconds < 0.5, (gray, seconds)
