"""Draws the set of stickers that TICKET.md describes: python3 bench/draw.py FOLDER"""
import functools
import math
import multiprocessing
import os
import random
import sys

sys.dont_write_bytecode = True
sys.path.insert(0, os.path.join(os.path.dirname(__file__), "..", "test"))
import plain_png
from artwork import over

# How many spots a small sticker of each kind has, and a large one.
SPOTS = {"flat": (17, 60), "soft": (44, 170), "sheer": (50, 200), "glow": (36, 44), "grainy": (10, 30)}
SIDES = (360, 360, 360, 360, 1024, 1024)


def draw(kind, number):
    side = SIDES[number]
    rng = random.Random(f"{kind} {number}")
    between = rng.uniform

    def paint(low=60):
        return [between(low, 255) for _ in range(3)]

    def inside(distance, blur=1.3 / side):
        t = min(max(0.5 - distance / blur, 0), 1)
        return t * t * (3 - 2 * t)

    radius = {"glow": 0.27, "soft": 0.39}.get(kind, 0.42) + between(-0.01, 0.015)
    lobes, turn, ink = rng.randint(3, 7), between(0, 6), [between(10, 70) for _ in range(3)]
    first, second, halo = paint(120), paint(), paint(150)
    reach = 0.3 if kind == "glow" else radius * 0.6
    spots = [
        (0.5 + between(-reach, reach), 0.47 + between(-reach, reach), between(0.08, 0.25) * radius, paint())
        for _ in range(SPOTS[kind][side > 360])
    ]
    # Each letter is a few strokes with round ends.
    strokes = [
        (left + between(0, 0.08), between(0.72, 0.86), between(-0.04, 0.04), between(-0.06, 0.06))
        for left in (0.16, 0.28, 0.4, 0.52, 0.64, 0.76)
        for _ in range(4 if kind == "flat" else 0)
    ]

    def outline(x, y):  # About how far outside the body's edge the point is.
        return math.hypot(x - 0.5, y - 0.48) - radius * (1 + 0.06 * math.sin(lobes * math.atan2(y - 0.48, x - 0.5) + turn))

    def from_stroke(x, y, left, top, across, down):
        along = min(max(((x - left) * across + (y - top) * down) / (across**2 + down**2), 0), 1)
        return math.hypot(x - left - along * across, y - top - along * down)

    @functools.cache
    def spots_near(y):
        return [spot for spot in spots if abs(y - spot[1]) < spot[2] + 0.03]

    def pixel(x, y):
        body, color = outline(x, y), (0, 0, 0, 0)
        if kind == "soft":
            color = over((15, 10, 30), 0.5 * inside(outline(x - 0.025, y - 0.04), 0.07), color)
        if kind == "glow":
            color = over(halo, 0.85 * inside(body - 0.07, 0.22), color)
        if body < (0.1 if kind == "glow" else 0.01):
            mix = 0 if kind in ("flat", "grainy") else min(max(0.9 * y + 0.3 * x - 0.1, 0), 1)
            light = 1 - 0.9 * ((x - 0.38) ** 2 + (y - 0.33) ** 2) if kind in ("soft", "glow") else 1
            grain = rng.gauss(0, 4.3 if side == 360 else 4.2) if kind == "grainy" else 0
            fill = [(a + (b - a) * mix) * light + grain for a, b in zip(first, second)]
            color = over(fill, inside(body) * (0.3 + 0.6 * x if kind == "sheer" else 1), color)
            for left, top, size, tint in spots_near(y):
                edge = math.hypot(x - left, y - top) - size
                if edge < 0.03:
                    cover = inside(edge, {"soft": 0.025, "glow": 0.04}.get(kind, 1.3 / side))
                    color = over([c + grain for c in tint], cover * (0.5 if kind == "sheer" else 1), color)
                    if kind == "flat":
                        color = over(ink, inside(abs(edge) - 0.004), color)
            if kind != "glow":
                color = over(ink, inside(abs(body) - 0.006), color)
        if strokes and y > 0.62:
            letter = min(from_stroke(x, y, *stroke) for stroke in strokes)
            color = over(ink, inside(letter - 0.009), over((255, 255, 255), inside(letter - 0.02), color))
        alpha = round(255 * color[3])
        return (*(min(max(round(c), 0), 255) for c in color[:3]), alpha) if alpha else (0, 0, 0, 0)

    rows = [[pixel(x / side, y / side) for x in range(side)] for y in range(side)]
    path = os.path.join(sys.argv[1], f"{kind}{number}.png")
    plain_png.write(path, rows, filters=(0,) if kind == "grainy" else (4,))
    clear = sum(color[3] == 0 for row in rows for color in row) / side**2
    print(f"{path}: {os.path.getsize(path):,} bytes, {clear:.0%} clear")


if __name__ == "__main__":
    os.makedirs(sys.argv[1], exist_ok=True)
    with multiprocessing.Pool() as pool:
        pool.starmap(draw, [(kind, number) for number in range(len(SIDES)) for kind in SPOTS], 1)
