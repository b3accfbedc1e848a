"""What the scripts share: made-up screenshots, and a way to run the built program."""
import math
import os
import random
import subprocess
import time

rng = random.Random(1)


def gray(level):
    return bytes([level, level, level, 255])


def text_rows(width, height):
    """Lines of made-up letters, 9 by 19 pixels, with smoothed strokes on white."""
    def stroke():
        return b"".join(gray(rng.choice([255, 0, rng.randrange(256)])) for _ in range(6))

    letters = [[stroke() + gray(255) * 3 for _ in range(12)] for _ in range(40)]
    rows = []
    while len(rows) < height:
        line = rng.choices(letters, k=width // 9 + 1)
        rows += [b"".join(letter[y] for letter in line)[: 4 * width] for y in range(12)]
        rows += [gray(255) * width] * 7
    return rows[:height]


def photo_rows(width, height):
    """Slanting waves of color, with grain."""
    def pixel(x):
        waves = [120 + 100 * math.sin(x / period) + rng.randrange(6) for period in (23, 29, 37)]
        return bytes([*map(int, waves), 255])

    strips = [b"".join(map(pixel, range(width + height))) for _ in range(32)]
    return [rng.choice(strips)[4 * y : 4 * (y + width)] for y in range(height)]


def run(*arguments, exit_code=0, cores=None):
    start = time.monotonic()
    command = [os.environ["PROGRAM"], *map(str, arguments)]
    env = os.environ | ({"STET_CORES": str(cores)} if cores else {})
    done = subprocess.run(command, capture_output=True, text=True, env=env, timeout=60)
    print(f"{arguments}: {time.monotonic() - start:.2f} s\n{done.stderr}")
    assert done.returncode == exit_code
    return done.stderr
