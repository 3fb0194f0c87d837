"""Runs the built program, and checks what it wrote with a PNG reader that isn't its own."""
import functools
import math
import os
import re
import subprocess
import time

import plain_png

BACKGROUNDS = {"light": (255, 255, 255), "dark": (26, 26, 26)}


def fit(name, folder, cap, limit, backgrounds=BACKGROUNDS):
    start = time.monotonic()
    command = [os.environ["PROGRAM"], f"{name}.png", folder, f"--cap={cap}", f"--max-error={limit}"]
    if backgrounds is not BACKGROUNDS:
        command += [f"--{side}=#{bytes(color).hex()}" for side, color in backgrounds.items()]
    run = subprocess.run(command, capture_output=True, text=True, timeout=60)
    print(f"{time.monotonic() - start:.1f}s", run.stdout, run.stderr)
    return run


def pixels(path):
    return [pixel for row in plain_png.read(path) for pixel in row]


@functools.cache
def shown(pixel, background):
    return [round((c * pixel[3] + b * (255 - pixel[3])) / 255) for c, b in zip(pixel, background)]


@functools.cache
def squared_error(a, b, background):
    return sum(w * (x - y) ** 2 for w, x, y in zip((3, 4, 2), shown(a, background), shown(b, background)))


def level(total, count):
    """The root mean square, rounded up to two places. The weights in `total` add up to 9."""
    square = -(-total * 100**2 // (9 * max(count, 1)))
    hundredths = math.isqrt(square - 1) + 1 if square else 0
    return f"{hundredths / 100:.2f}"


def check_fitted(name, folder, cap, limit, backgrounds=BACKGROUNDS):
    run = fit(name, folder, cap, limit, backgrounds)
    assert run.returncode == 0
    assert os.path.getsize(f"{folder}/{name}.png") <= cap
    fitted = pixels(f"{folder}/{name}.png")
    pairs = list(zip(pixels(f"{name}.png"), fitted, strict=True))
    assert all(a[3] == b[3] for a, b in pairs if a[3] in (0, 255))

    errors = [max(squared_error(a, b, back) for back in backgrounds.values()) for a, b in pairs if a[3]]
    reported, worst = re.search(r"error ([\d.]+) .* worst pixel ([\d.]+)", run.stdout).groups()
    assert reported == level(sum(errors), len(errors)) and float(reported) <= limit
    assert worst == level(max(errors, default=0), 1)
    for side, background in backgrounds.items():
        assert pixels(f"{folder}/{name}.on-{side}.png") == [(*shown(p, background), 255) for p in fitted]


def smallest_size(name, cap, limit, backgrounds=BACKGROUNDS):
    run = fit(name, "refused", cap, limit, backgrounds)
    assert run.returncode == 1 and not os.path.exists("refused")
    return int(re.search(r"is ([\d,]+) bytes", run.stderr)[1].replace(",", ""))
