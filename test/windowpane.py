#!/usr/bin/env python3
"""Makes a length of an exact windowpane check that was scanned with a border of lid."""
import os
import subprocess

import plain_png


def level(x, y):
    if not (100 <= x < 1080 and 100 <= y < 1080):
        return 245
    i, j = x // 2, y // 2
    if (i + j) % 4 < 2:
        return 200 if i % 120 >= 118 else 110
    return 200 if j % 140 >= 138 else 90


def gaps_between_light(lines):
    is_light = [sum(line) > 125 * len(line) for line in lines]
    starts = [at for at in range(1, len(lines)) if is_light[at] and not is_light[at - 1]]
    return {b - a for a, b in zip(starts, starts[1:])}


def run(*arguments):
    return subprocess.run([os.environ["PROGRAM"], *arguments], check=True, capture_output=True)


plain_png.write("scan.png", [bytes(level(x, y) for x in range(1180)) for y in range(1180)], 1, (7874, 7874))
run("encode", "scan.png", "scan.swatch")
made = run("length", "scan.swatch", "length.png", "--length", "1200px", "--width", "1200px")
assert made.stdout + made.stderr == b""
rows = plain_png.read_rows("length.png")
assert gaps_between_light(list(zip(*rows))) == {240}, "the upright lines are wrong"
assert gaps_between_light(rows) == {280}, "the level lines are wrong"
assert all(86 <= sample <= 204 for row in rows for sample in row), "there's lid in the length"
