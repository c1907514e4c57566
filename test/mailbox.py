#!/usr/bin/env python3
"""Fits a tartan to a size with close-ups, and checks the results with a separate PNG reader."""
import pathlib

import plain_png
from checks import BLACK, GREEN, NAVY, RED, Scan, judge_length, run

SETT = [RED] * 2 + [GREEN] * 16 + [BLACK] * 6 + [NAVY] * 10
TARTAN = Scan("tartan", SETT + SETT[::-1], SETT + SETT[::-1], (700, 700), skew=1, stretch=1.5, unevenness=0.04)
SCALE = (7874, 7874)
MARKS = ["--close-up", "15mm,30mm,22.5mm,15mm", "--close-up", "600px,0px,200px,50px"]


def cropped(rows, left, top, width, height):
    return [row[3 * left:3 * (left + width)] for row in rows[top:top + height]]


def largest_error(rows, others):
    return max(abs(a - b) for a, b in zip(b"".join(rows), b"".join(others), strict=True))


def encode(png, *options):
    """Returns the summary's lines and the file."""
    summary = run("encode", png, "made.swatch", *options).stdout
    return summary.splitlines(), pathlib.Path("made.swatch").read_bytes()


scan = list(TARTAN.rows())
plain_png.write("scan.png", scan, 3, SCALE, level=1)

# A close-up adds no more than it takes alone, even if it's large enough to have a repeat.
plain_size = len(encode("scan.png", "--limit", "12")[1])
for area in [(118, 236, 177, 118), (20, 30, 650, 640), (699, 699, 1, 1)]:
    plain_png.write("piece.png", cropped(scan, *area), 3, SCALE, level=1)
    _, marked = encode("scan.png", "--limit", "12", "--close-up", ",".join(f"{n}px" for n in area))
    assert len(marked) <= plain_size + len(encode("piece.png", "--limit", "2")[1]) + 16, area

lines, file = encode("scan.png", "--max-size", "0.3MB", *MARKS)
limit = int(lines[2].split()[1])
assert 2 < limit <= 16 and len(file) <= 300_000, lines
assert lines[3:5] == ["close-up 1: 177 x 118 at 118, 236, limit 2", "close-up 2: 100 x 50 at 600, 0, limit 2"]
assert len(encode("scan.png", "--limit", str(limit - 1), *MARKS)[1]) > 300_000
assert encode("scan.png", "--limit", str(limit), *MARKS) == (lines, file)

run("restore", "made.swatch", "restored.png")
restored = plain_png.read_rows("restored.png")
assert 2 < largest_error(restored, scan) <= limit
for number, area in [("1", (118, 236, 177, 118)), ("2", (600, 0, 100, 50))]:
    assert largest_error(cropped(restored, *area), cropped(scan, *area)) <= 2
    run("restore", "made.swatch", "close-up.png", "--close-up", number)
    assert plain_png.size_and_scale("close-up.png") == (area[2:], SCALE)
    assert plain_png.read_rows("close-up.png") == cropped(restored, *area)

assert judge_length("made.swatch", TARTAN, None) is None
