#!/usr/bin/env python3
"""Runs each command on a scan of 100 by 150 mm at 600 dpi, and on pictures with the longest sides allowed."""
import os
import random
import subprocess

import plain_png

SCALE = (23622, 23622)
rng = random.Random(1)


def run(*arguments):
    """Returns what the program printed to standard error."""
    return subprocess.run([os.environ["PROGRAM"], *arguments], check=True, capture_output=True, text=True).stderr


def each_command(rows, channels):
    plain_png.write("scan.png", rows, channels, SCALE, level=1)
    run("encode", "scan.png", "scan.swatch")
    run("info", "scan.swatch")
    run("restore", "scan.swatch", "restored.png")
    assert plain_png.size_and_scale("restored.png") == plain_png.size_and_scale("scan.png")
    message = run("length", "scan.swatch", "length.png", "--length", "2m", "--width", "150cm", "--dpi", "50")
    assert plain_png.size_and_scale("length.png") == ((2954, 3938), (1969, 1969))
    return message


def sharp_throughout(rows):
    """Gives a gray scan eight close-ups of all of it."""
    plain_png.write("scan.png", rows, 1, SCALE, level=1)
    marks = ["--close-up", "0m,0m,50m,50m"] * 8
    run("encode", "scan.png", "scan.swatch", "--close-up-limit", "0", *marks)
    run("restore", "scan.swatch", "restored.png", "--close-up", "8")
    assert plain_png.read_rows("restored.png") == rows


def flawed_design(width, height):
    tile = [(rng.randbytes(3 * 211) * (width // 211 + 1))[:3 * width] for _ in range(190)]
    rows = [tile[y % 190] for y in range(height)]
    rows[height // 3] = bytes(3 * width)
    assert each_command(rows, 3) == ""
    assert os.path.getsize("scan.swatch") < 200_000

    # A length is the design, with no flaw. It's long enough to pass the row where that was.
    tall = height // 3 + 1
    assert run("length", "scan.swatch", "length.png", "--length", f"{tall}px", "--width", "450px") == ""
    for y, row in enumerate(plain_png.read_rows("length.png")):
        assert all(abs(a - b) <= 4 for a, b in zip(row, tile[y % 190])), f"row {y} isn't the design's"
    assert plain_png.size_and_scale("length.png") == ((450, tall), SCALE)


def large_file():
    """Noise can't be made smaller, so this file has over 2 ** 24 bytes."""
    rows = [rng.randbytes(3 * 2500) for _ in range(2500)]
    plain_png.write("scan.png", rows, 3, level=0)
    run("encode", "scan.png", "scan.swatch", "--limit", "0")
    assert os.path.getsize("scan.swatch") > 1 << 24
    run("restore", "scan.swatch", "restored.png")
    assert plain_png.read_rows("restored.png", columns=20) == [row[:60] for row in rows]


if __name__ == "__main__":
    large_file()
    flawed_design(2362, 3543)
    assert "no repeat" in each_command([rng.randbytes(1 << 20) for _ in range(2)], 1)
    assert "no repeat" in each_command([rng.randbytes(2) for _ in range(1 << 20)], 1)
    sharp_throughout([rng.randbytes(1 << 20)])
