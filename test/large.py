#!/usr/bin/env python3
"""Runs each command on a scan of 100 by 150 mm at 600 dpi, and on pictures with the longest sides allowed."""
import os
import random
import subprocess

import plain_png

SCALE = (23622, 23622)
rng = random.Random(1)


def run(*arguments):
    subprocess.run([os.environ["PROGRAM"], *arguments], check=True, stdout=subprocess.DEVNULL)


def each_command(rows, channels):
    plain_png.write("scan.png", rows, channels, SCALE, level=1)
    run("encode", "scan.png", "scan.swatch")
    run("info", "scan.swatch")
    run("restore", "scan.swatch", "restored.png")
    assert plain_png.size_and_scale("restored.png") == plain_png.size_and_scale("scan.png")
    run("length", "scan.swatch", "length.png", "--length", "2m", "--width", "150cm", "--dpi", "50")
    assert plain_png.size_and_scale("length.png") == ((2954, 3938), (1969, 1969))


def flawed_design(width, height):
    tile = [(rng.randbytes(3 * 211) * (width // 211 + 1))[:3 * width] for _ in range(190)]
    rows = [tile[y % 190] for y in range(height)]
    rows[height // 3] = bytes(3 * width)
    each_command(rows, 3)
    assert os.path.getsize("scan.swatch") < 200_000


if __name__ == "__main__":
    flawed_design(2362, 3543)
    each_command([rng.randbytes(1 << 20) for _ in range(2)], 1)
    each_command([rng.randbytes(2) for _ in range(1 << 20)], 1)
