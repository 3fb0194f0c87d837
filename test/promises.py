#!/usr/bin/env python3
"""Checks the built program's promises at a real sticker's size, with a PNG reader that isn't its own."""
import os
import random
import shutil
import sys

sys.dont_write_bytecode = True
import artwork
import plain_png
from checks import check_fitted, fit, smallest_size


def contents(path):
    with open(path, "rb") as file:
        return file.read()


# A grainy sticker of about 100 kB gets under a twelfth of that.
jelly = artwork.jelly(360, grain=4)
plain_png.write("jelly.png", jelly)
check_fitted("jelly", "out", 8000, 4)

# A refusal's size is exactly the lowest cap that works.
smallest = smallest_size("jelly", 1000, 4)
assert smallest_size("jelly", smallest - 1, 4) == smallest
check_fitted("jelly", "tight", smallest, 4)

# Clear and solid pixels survive even when any error is allowed.
check_fitted("jelly", "crushed", smallest_size("jelly", 0, 255), 255)

rng = random.Random(3)
plain_png.write("scribbled.png", [[p if p[3] else (*rng.randbytes(3), 0) for p in row] for row in jelly])
assert fit("scribbled", "out", 8000, 4).returncode == 0
for ending in ("png", "on-light.png", "on-dark.png"):
    assert contents(f"out/scribbled.{ending}") == contents(f"out/jelly.{ending}")

# Flat art of 10,516 bytes was once refused here, since its rows were always filtered.
shutil.copy(os.path.join(os.path.dirname(__file__), "../samples/flat360.png"), ".")
check_fitted("flat360", "out", 12_000, 0)

# Its smallest file isn't at the highest price that's within the limit. It was once refused at 3,465
# bytes, though a cap of 3,470 gave it 3,462.
check_fitted("flat360", "out", 3465, 4)
smallest = smallest_size("flat360", 0, 4)
for cap in (smallest, smallest + 8, smallest + 100):
    check_fitted("flat360", "out", cap, 4)
    assert smallest <= os.path.getsize("out/flat360.png")

# The slowest kind of picture, and rows that are too long for DEFLATE to see the one above.
plain_png.write("static.png", artwork.static(512, 512))
check_fitted("static", "out", 200_000, 40)
plain_png.write("wide.png", artwork.static(40_000, 1) * 2)
check_fitted("wide", "out", 60_000, 40)
