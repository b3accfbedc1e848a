#!/usr/bin/env python3
"""Times one drawing at many widths. Its margin is unlike the rest, which can mislead a sample."""
import math
import resource
import sys

sys.dont_write_bytecode = True
import pngs
from screens import run

PRIME, LONGEST = 1_000_003, 12_000
GRAIN = bytes(n * n % PRIME % 6 for n in range(PRIME + LONGEST))
WAVES = [bytes(int(120 + 100 * math.sin(at / period)) for at in range(LONGEST)) for period in (23, 29, 37)]


def dotted_row(width, margin, y):
    row = bytearray(b"\xff" * 4 * width)
    start = 2064 * y % PRIME
    for channel, wave in enumerate(WAVES):
        levels = bytearray(pngs.added(wave[y : y + width], GRAIN[start : start + width]))
        if y % 4 == 0:
            levels[margin::4] = b"\0\xff" * ((width - margin) // 8)
        row[channel::4] = levels
    return bytes(row)


def seconds(width, limit):
    """The processor's time on one core, since other scripts are running beside this one."""
    before = resource.getrusage(resource.RUSAGE_CHILDREN)
    run("pack", f"{width}.png", "out", "map.png", "--limit", limit, cores=1)
    after = resource.getrusage(resource.RUSAGE_CHILDREN)
    return after.ru_utime + after.ru_stime - before.ru_utime - before.ru_stime


def assert_even_times(shapes, limits):
    """No shape takes more than twice as long as another."""
    for width, height, margin in shapes:
        pngs.write(f"{width}.png", [dotted_row(width, margin, y) for y in range(height)])
    for limit in limits:
        rounds = [[seconds(width, limit) for width, _, _ in shapes] for _ in range(3)]
        best = [*map(min, zip(*rounds))]
        assert max(best) <= 2 * min(best), (limit, shapes, best)


assert_even_times([(2048, 2732, 128), (2064, 2732, 128)], ["50K", "200K", "1M"])

# These have the same area, and the same share of it in the margin.
WIDTHS = 512, 1024, 1280, 1920, 2048, 2304, 2560, 3840, 4096
for share in 1 / 16, 1 / 2:
    assert_even_times([(width, 2_000_000 // width, int(width * share) // 8 * 8) for width in WIDTHS], ["300K"])
