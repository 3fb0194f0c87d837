#!/usr/bin/env python3
"""Expects the bytes that the program gave before it was tuned, for pictures of several bands and blocks."""
import hashlib
import os
import pathlib
import shutil
import subprocess
import sys

sys.dont_write_bytecode = True
import artwork
import plain_png

PICTURES = {
    "shaded": artwork.patches(640, 500, 1, 24),
    "flat": artwork.patches(640, 500, 2, 30, shading=0),
    "grainy": artwork.patches(640, 500, 3, 5, shading=0, grain=7),
}

CASES = [
    ("shaded", "--cap 9K", "7fb9058b814c"),
    ("shaded", "--cap 1K", "7ae29c76ef41"),  # It's refused, and drafts that were given up have to be finished.
    ("shaded", "--cap 1K --max-error 0", "18ea69aa7a15"),  # Only full color will do, and that was given up too.
    ("shaded", "--cap 1M", "6dcf90e2a488"),
    ("shaded", "--cap 5K --max-error 9 --light #bacee0 --dark #403020", "1783f2801da5"),
    ("flat", "--cap 1M", "604d961a3176"),  # A palette is as exact as full color, and smaller.
    ("flat", "--cap 1K --max-error 0", "edace7783675"),
    ("grainy", "--cap 6K --max-error 2", "5008b9e1ba32"),
]

for name, rows in PICTURES.items():
    plain_png.write(f"{name}.png", rows)

for name, options, expected in CASES:
    for cores in ("1", "4"):
        shutil.rmtree("same", ignore_errors=True)
        command = [os.environ["PROGRAM"], f"{name}.png", "same", *options.split()]
        run = subprocess.run(command, capture_output=True, timeout=120, env={**os.environ, "STET_CORES": cores})
        written = b"".join(path.read_bytes() for path in sorted(pathlib.Path("same").glob("*")))
        digest = hashlib.sha256(bytes([run.returncode]) + run.stdout + run.stderr + written).hexdigest()[:12]
        assert digest == expected, (name, options, cores, digest, run.stdout, run.stderr)
