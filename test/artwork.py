"""Draws the stickers that the scripts use. Each is a list of rows of (red, green, blue, alpha)."""
import math
import random


def over(top, coverage, below):
    alpha = coverage + below[3] * (1 - coverage)
    if alpha == 0:
        return below
    shares = (coverage / alpha, below[3] * (1 - coverage) / alpha)
    return (*(t * shares[0] + b * shares[1] for t, b in zip(top, below)), alpha)


def jelly(side, grain=0):
    """A see-through jelly with a solid face, a glow that shows on dark and a shadow that shows on light."""
    rng = random.Random(1)

    def pixel(x, y):
        def oval(cx, cy, rx, ry):  # About how far outside its edge the pixel is.
            return (math.hypot((x - cx) / rx, (y - cy) / ry) - 1) * min(rx, ry)

        def inside(distance, blur=1 / side):
            t = min(max(0.5 - distance / blur, 0), 1)
            return t * t * (3 - 2 * t)

        body = oval(0.5, 0.5, 0.33 + 0.12 * (y - 0.5), 0.3)
        color = (0, 0, 0, 0)
        if body > 0.2:
            return color
        color = over((20, 10, 40), 0.45 * inside(oval(0.5, 0.83, 0.3, 0.06), 0.08), color)
        color = over((255, 250, 190), 0.5 * inside(body - 0.02, 0.16) * inside(-body), color)
        noise = rng.gauss(0, grain)
        tint = (255 - 170 * y + noise, 130 + 90 * x + noise, 190 + 60 * y + noise)
        color = over(tint, inside(body) * (0.9 + 1.1 * min(body, 0)), color)
        color = over((255, 255, 255), 0.85 * inside(oval(0.38, 0.31, 0.08, 0.04), 0.03), color)
        color = over((70, 40, 110), inside(abs(body) - 0.008), color)
        for cx in (0.39, 0.61):
            color = over((255, 90, 120), 0.7 * inside(oval(2 * cx - 0.5, 0.59, 0.06, 0.04), 0.06), color)
            color = over((40, 20, 60), inside(oval(cx, 0.5, 0.032, 0.045)), color)
            color = over((255, 255, 255), inside(oval(cx - 0.01, 0.485, 0.011, 0.011)), color)
        color = over((190, 30, 60), inside(max(oval(0.5, 0.57, 0.05, 0.06), 0.57 - y)), color)
        return (*(min(max(round(c), 0), 255) for c in color[:3]), round(255 * color[3]))

    return [[pixel(x / side, y / side) for x in range(side)] for y in range(side)]


def static(width, height):
    """Every channel is random, which is the slowest picture to fit."""
    rng = random.Random(2)
    return [[tuple(rng.randbytes(4)) for _ in range(width)] for _ in range(height)]


def patches(width, height, seed, count, shading=3, grain=0):
    """Overlapping discs of solid or see-through paint. It uses only whole numbers, so it's the same everywhere."""
    rng = random.Random(seed)
    rows = [[(0, 0, 0, 0)] * width for _ in range(height)]
    for _ in range(count):
        cx, cy, radius = rng.randrange(width), rng.randrange(height), 1 + rng.randrange(max(width, height) // 4 + 1)
        color, is_solid = rng.randbytes(3), rng.randrange(3)
        slopes = [rng.randint(-shading, shading) for _ in color]
        for y in range(max(cy - radius, 0), min(cy + radius, height)):
            half = math.isqrt(radius**2 - (y - cy) ** 2)
            for x in range(max(cx - half, 0), min(cx + half + 1, width)):
                noise = rng.randrange(grain + 1) if grain else 0
                levels = (min(max(c + slope * (x - cx + y - cy) // 16 + noise, 0), 255) for c, slope in zip(color, slopes))
                rows[y][x] = (*levels, 255 if is_solid else 200 - min(abs(x - cx) * shading // 4, 199))
    return rows
