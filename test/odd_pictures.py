#!/usr/bin/env python3
"""Tries the tuned code, with its real vector instructions, on pictures that are made to hit its edges.

Its indexes aren't proved to be in range, so this is what looks for a panic there. To search for longer,
give it a range of seeds: PROGRAM=$PWD/tmp/fit-sticker python3 test/odd_pictures.py 1000 5000
"""
import os
import random
import sys
import tempfile

sys.dont_write_bytecode = True
import artwork
import plain_png
from checks import BACKGROUNDS, check_fitted, smallest_size

# Around a vector's lanes, a calm's words, the longest match and the longest stretch.
WIDTHS = (1, 2, 3, 4, 15, 16, 17, 31, 32, 33, 48, 49, 63, 64, 65, 86, 256, 257, 258, 259, 260, 1283)
COLOR_COUNTS = (1, 2, 3, 5, 16, 17, 33, 255, 256, 257, 1000)


def any_color(rng, alphas):
    levels = rng.choice((range(256), (0, 255), range(126, 130)))
    return (*rng.choices(levels, k=3), rng.choice(alphas))


def runs(rng, width, height):
    """Rows of runs, most of which are the row above, shifted a little and with a few changes."""
    alphas = rng.choice(((255,), (0, 255), (0, 1, 254, 255), (0, 1), range(256)))
    colors = [any_color(rng, alphas) for _ in range(rng.choice(COLOR_COUNTS))]
    longest, rows = rng.choice((1, 4, 20, 600)), []
    for _ in range(height):
        if rows and rng.randrange(4):
            shift = rng.randint(-1, 1)
            row = rows[-1][shift:] + rows[-1][:shift]
            for _ in range(rng.randrange(3)):
                row[rng.randrange(width)] = rng.choice(colors)
        else:
            row = []
            while len(row) < width:
                row += [rng.choice(colors)] * rng.randint(1, longest)
        rows.append(row[:width])
    return rows


def try_seed(seed):
    print("seed", seed)
    rng = random.Random(seed)
    width = rng.choice(WIDTHS)
    height = rng.randint(1, max(2000 // width, 3))
    if seed % 3:
        rows = runs(rng, width, height)
    else:
        rows = artwork.patches(width, height, seed, 6, rng.choice((0, 3, 40)), rng.choice((0, 2, 50)))
    plain_png.write("odd.png", rows)

    # Two backgrounds may be the same, or the dark one the lighter.
    backgrounds = rng.choice((BACKGROUNDS, {side: any_color(rng, (255,))[:3] for side in BACKGROUNDS}))
    limit = rng.choice((0, 0.5, 4, 20, 255))
    smallest = smallest_size("odd", 0, limit, backgrounds)
    check_fitted("odd", "out", smallest, limit, backgrounds)
    assert os.path.getsize("out/odd.png") == smallest
    check_fitted("odd", "out", smallest + rng.randrange(2 * smallest), limit, backgrounds)


with tempfile.TemporaryDirectory() as folder:
    os.chdir(folder)
    for seed in range(*map(int, sys.argv[1:] or [100])):
        try_seed(seed)
