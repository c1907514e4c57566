#!/usr/bin/env python3
"""The length of a print is its design everywhere: nothing that the scan didn't show, and no flaw."""
import itertools
import math

import plain_png
from checks import run

WIDTH, HEIGHT = 36, 24  # of the repeat
SIDE, PATCH = 168, 24  # of each length, and of the squares that it's judged in


def design(x, y, parts):
    """Each row of motifs is moved along from the one above by one of this many parts of a repeat."""
    t = math.tau * y / HEIGHT
    s = math.tau * x / WIDTH - t / parts
    return round(110 + 35 * math.sin(s) + 30 * math.cos(t) + 25 * math.sin(2 * s + t))


def is_design(length, left, top, parts):
    """A square may be 3 pixels out of place, which is 2% of the length's side."""
    square = list(itertools.product(range(left, left + PATCH), range(top, top + PATCH)))
    return any(all(abs(length[y][x] - design(x + across, y + down, parts)) <= 20 for x, y in square)
               for across, down in itertools.product([half / 2 for half in range(-6, 7)], repeat=2))


def turned(rows, is_turned):
    return [bytes(line) for line in (zip(*rows) if is_turned else rows)]


def fault(parts, repeats, has_flaw, is_turned):
    rows = [[design(x, y, parts) for x in range(5 * WIDTH)] for y in range(round(repeats * HEIGHT))]
    if has_flaw:
        rows[len(rows) // 2] = [250] * len(rows[0])
    plain_png.write("scan.png", turned(rows, is_turned), 1)
    run("encode", "scan.png", "scan.swatch")
    if run("length", "scan.swatch", "length.png", "--length", f"{SIDE}px", "--width", f"{SIDE}px").stderr:
        return "it's mirrored"
    length = turned(plain_png.read_rows("length.png"), is_turned)
    for left, top in itertools.product(range(0, SIDE, PATCH), repeat=2):
        if not is_design(length, left, top, parts):
            return f"it isn't the design at {left}, {top}"
    return None


cases = list(itertools.product([1, 2, 3, 4], [3.2, 4.5, 7, 12], [False, True], [False, True]))
faults = [f"{case}: {found}" for case in cases if (found := fault(*case))]
assert not faults, f"{len(faults)} of {len(cases)} lengths are wrong:\n" + "\n".join(faults)
