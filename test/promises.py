#!/usr/bin/env python3
"""Checks the built program's promises at a real sticker's size, with a PNG reader that isn't its own."""
import functools
import math
import os
import random
import re
import shutil
import subprocess
import sys
import time

sys.dont_write_bytecode = True
import artwork
import plain_png

BACKGROUNDS = {"light": (255, 255, 255), "dark": (26, 26, 26)}


def fit(name, folder, cap, limit):
    start = time.monotonic()
    command = [os.environ["PROGRAM"], f"{name}.png", folder, f"--cap={cap}", f"--max-error={limit}"]
    run = subprocess.run(command, capture_output=True, text=True, timeout=60)
    print(f"{time.monotonic() - start:.1f}s", run.stdout, run.stderr)
    return run


def pixels(path):
    return [pixel for row in plain_png.read(path) for pixel in row]


@functools.cache
def shown(pixel, background):
    return [round((c * pixel[3] + b * (255 - pixel[3])) / 255) for c, b in zip(pixel, background)]


@functools.cache
def squared_error(a, b, background):
    return sum(w * (x - y) ** 2 for w, x, y in zip((3, 4, 2), shown(a, background), shown(b, background))) / 9


def check_fitted(name, folder, cap, limit):
    run = fit(name, folder, cap, limit)
    assert run.returncode == 0
    assert os.path.getsize(f"{folder}/{name}.png") <= cap
    fitted = pixels(f"{folder}/{name}.png")
    pairs = list(zip(pixels(f"{name}.png"), fitted, strict=True))
    assert all(a[3] == b[3] for a, b in pairs if a[3] in (0, 255))

    errors = [max(squared_error(a, b, back) for back in BACKGROUNDS.values()) for a, b in pairs if a[3]]
    error = math.sqrt(sum(errors) / len(errors))
    reported = float(re.search(r"error ([\d.]+)", run.stdout)[1])
    assert reported - 0.01 < error <= reported <= limit
    worst = float(re.search(r"worst pixel ([\d.]+)", run.stdout)[1])
    assert worst - 0.01 < math.sqrt(max(errors)) <= worst
    for side, background in BACKGROUNDS.items():
        assert pixels(f"{folder}/{name}.on-{side}.png") == [(*shown(p, background), 255) for p in fitted]


def smallest_size(name, cap, limit):
    run = fit(name, "refused", cap, limit)
    assert run.returncode == 1 and not os.path.exists("refused")
    return int(re.search(r"is ([\d,]+) bytes", run.stderr)[1].replace(",", ""))


def contents(path):
    with open(path, "rb") as file:
        return file.read()


# A grainy sticker of about 100 kB gets under a twelfth of that.
jelly = artwork.jelly(360, grain=4)
plain_png.write("jelly.png", jelly)
check_fitted("jelly", "out", 8000, 4)

# A refusal's size is exactly the lowest cap that works.
smallest = smallest_size("jelly", 1000, 4)
assert smallest_size("jelly", smallest - 1, 4) == smallest
check_fitted("jelly", "tight", smallest, 4)

# Clear and solid pixels survive even when any error is allowed.
check_fitted("jelly", "crushed", smallest_size("jelly", 0, 255), 255)

rng = random.Random(3)
plain_png.write("scribbled.png", [[p if p[3] else (*rng.randbytes(3), 0) for p in row] for row in jelly])
assert fit("scribbled", "out", 8000, 4).returncode == 0
for ending in ("png", "on-light.png", "on-dark.png"):
    assert contents(f"out/scribbled.{ending}") == contents(f"out/jelly.{ending}")

# Flat art of 10,516 bytes was once refused here, since its rows were always filtered.
shutil.copy(os.path.join(os.path.dirname(__file__), "../samples/flat360.png"), ".")
check_fitted("flat360", "out", 12_000, 0)

# Its smallest file isn't at the highest price that's within the limit. It was once refused at 3,465
# bytes, though a cap of 3,470 gave it 3,462.
check_fitted("flat360", "out", 3465, 4)
smallest = smallest_size("flat360", 0, 4)
for cap in (smallest, smallest + 8, smallest + 100):
    check_fitted("flat360", "out", cap, 4)
    assert smallest <= os.path.getsize("out/flat360.png")

# Only a picture of several blocks has drafts given up early, and which ones depends on the cap.
plain_png.write("large.png", artwork.patches(640, 500, 1, 24))
for limit in (0, 4, 255):
    smallest = smallest_size("large", 0, limit)
    assert smallest_size("large", smallest - 1, limit) == smallest
    assert fit("large", "out", smallest, limit).returncode == 0
    assert os.path.getsize("out/large.png") == smallest

# The slowest kind of picture, and rows that are too long for DEFLATE to see the one above.
plain_png.write("static.png", artwork.static(512, 512))
check_fitted("static", "out", 200_000, 40)
plain_png.write("wide.png", artwork.static(40_000, 1) * 2)
check_fitted("wide", "out", 60_000, 40)
