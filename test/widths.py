#!/usr/bin/env python3
"""Times one drawing at two widths. Its margin is unlike the rest, which can mislead a sample."""
import math
import resource
import sys

sys.dont_write_bytecode = True
import pngs
from screens import run

HEIGHT, PRIME = 2732, 1_000_003
GRAIN = bytes(n * n % PRIME % 6 for n in range(PRIME + 2064))
WAVES = [bytes(int(120 + 100 * math.sin(at / period)) for at in range(2064 + HEIGHT)) for period in (23, 29, 37)]


def dotted_row(width, y):
    row = bytearray(b"\xff" * 4 * width)
    start = 2064 * y % PRIME
    for channel, wave in enumerate(WAVES):
        levels = bytearray(pngs.added(wave[y : y + width], GRAIN[start : start + width]))
        if y % 4 == 0:
            levels[128::4] = b"\0\xff" * ((width - 128) // 8)
        row[channel::4] = levels
    return bytes(row)


def seconds(width, limit):
    """The processor's time on one core, since other scripts are running beside this one."""
    before = resource.getrusage(resource.RUSAGE_CHILDREN)
    run("pack", f"{width}.png", "out", "map.png", "--limit", limit, cores=1)
    after = resource.getrusage(resource.RUSAGE_CHILDREN)
    return after.ru_utime + after.ru_stime - before.ru_utime - before.ru_stime


for width in 2048, 2064:
    pngs.write(f"{width}.png", [dotted_row(width, y) for y in range(HEIGHT)])

for limit in "50K", "200K", "1M":
    narrow, wide = map(min, zip(*[(seconds(2048, limit), seconds(2064, limit)) for _ in range(5)]))
    assert narrow <= 2 * wide, (limit, narrow, wide)
