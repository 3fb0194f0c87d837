#!/usr/bin/env python3
"""Gives the built program every kind of PNG file, as zlib compresses it, and expects the same pixels back."""
import itertools
import os
import random
import struct
import subprocess
import sys

sys.dont_write_bytecode = True
import plain_png

DEPTHS = {0: (1, 2, 4, 8, 16), 2: (8, 16), 3: (1, 2, 4, 8), 4: (8, 16), 6: (8, 16)}
KINDS = [(color_type, depth) for color_type in DEPTHS for depth in DEPTHS[color_type]]
rng = random.Random(4)

for (color_type, depth), interlaced, (width, height) in itertools.product(KINDS, (0, 1), [(1, 1), (3, 9), (21, 17)]):
    top = (1 << depth) - 1
    channels = range(plain_png.CHANNELS[color_type])
    rows = [[tuple(rng.randint(0, top) for _ in channels) for _ in range(width)] for _ in range(height)]
    palette = [tuple(rng.randbytes(4)) for _ in range(min(top + 1, 256))]
    key, chunks = rows[0][0], b""
    if color_type == 3:
        chunks = plain_png.chunk(b"PLTE", b"".join(bytes(color[:3]) for color in palette))
        chunks += plain_png.chunk(b"tRNS", bytes(color[3] for color in palette))
    elif color_type in (0, 2):
        chunks = plain_png.chunk(b"tRNS", struct.pack(f">{len(key)}H", *key))

    def color_of(samples):
        if color_type == 3:
            return palette[samples[0]]
        levels = [round(sample * 255 / top) for sample in samples]
        alpha = levels.pop() if color_type in (4, 6) else 0 if samples == key else 255
        return (*(levels * 3)[:3], alpha)

    plain_png.write("in.png", rows, color_type, depth, interlaced, filters=(4, 3, 2, 1, 0), chunks=chunks)
    command = [os.environ["PROGRAM"], "in.png", "out", "--cap=1M", "--max-error=0"]
    subprocess.run(command, check=True, stdout=subprocess.DEVNULL, timeout=60)
    expected = [[color if color[3] else (0, 0, 0, 0) for color in map(color_of, row)] for row in rows]
    assert plain_png.read("out/in.png") == expected, (color_type, depth, interlaced, width, height)
