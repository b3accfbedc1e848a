#!/usr/bin/env python3
"""Times 4K pictures that come back gray, with nearly enough room. It needs four idle cores."""
import sys
import time
from pathlib import Path

sys.dont_write_bytecode = True
sys.path.append(str(Path(__file__).resolve().parents[1] / "test"))
import pngs
from screens import photo_rows, rng, run


def grain(lowest, levels):
    """It's in alpha too, which adds to the work."""
    table = bytes(lowest + byte % levels for byte in range(256))
    return [rng.randbytes(4 * 3840).translate(table) for _ in range(2160)]


def pack(limit):
    """Returns the time, and whether it came back gray."""
    start = time.monotonic()
    summary = run("pack", "in.png", "out", "map.png", "--limit", limit, is_quiet=True)
    return time.monotonic() - start, "come back gray" in summary


PICTURES = {
    "dark grain": grain(28, 9),
    "faint gray grain": grain(127, 3),
    "noise": grain(0, 256),
    "a photograph": photo_rows(3840, 2160),
}

for name, rows in PICTURES.items():
    pngs.write("in.png", rows)
    gray, fitting = 100, 1 << 18
    while gray + 1 < fitting:
        middle = (gray + fitting) // 2
        gray, fitting = (middle, fitting) if pack(middle)[1] else (gray, middle)
    seconds, is_gray = min(pack(gray) for _ in range(15))
    print(f"{name}: {seconds:.2f} s at a limit of {gray}")
    assert is_gray and seconds < 0.5, (gray, seconds)
