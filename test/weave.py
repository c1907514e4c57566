"""Weaves a made-up scan of a tartan: askew, stretched, unevenly lit, noisy and with a stray thread.

To make a sample to try: python3 test/weave.py scan.png
"""
import math
import random
import sys

import plain_png

SETT = [(30, 45, 110)] * 6 + [(20, 20, 25)] * 2 + [(35, 105, 60)] * 7 + [(200, 60, 45)]
THREAD = 4.3  # pixels


def color(u, v):
    """The cloth at a point that's measured in threads, with soft edges as a scanner sees them."""
    def threads(at):
        first, blend = math.floor(at), min(max((at % 1 - 0.5) * 2 + 0.5, 0), 1)
        pair = zip(SETT[first % len(SETT)], SETT[(first + 1) % len(SETT)])
        return [a + (b - a) * blend for a, b in pair]

    on_top = 0.5 + 0.5 * math.sin((u + v) * math.pi / 2)
    return [warp * on_top + 0.8 * weft * (1 - on_top) for warp, weft in zip(threads(u), threads(v))]


def tartan(width, height):
    rng, rows = random.Random(1), []
    for y in range(height):
        row = bytearray()
        for x in range(width):
            u = (x + 0.02 * y + 2 * math.sin(x / 170 + y / 230)) / THREAD
            v = (y - 0.02 * x + 2 * math.cos(x / 210 - y / 190)) / THREAD
            light = 1.05 - 0.2 * x / width
            stray = 90 if int(u) == 41 and 20 < v < 60 else 0
            row += bytes(min(int(light * c + stray + 4 * rng.random()), 255) for c in color(u, v))
        rows.append(bytes(row))
    return rows


if __name__ == "__main__":
    plain_png.write(sys.argv[1], tartan(800, 600), 3, (11811, 11811))
