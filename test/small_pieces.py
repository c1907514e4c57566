#!/usr/bin/env python3
"""A piece of 50 mm or more on plain lid gives a length of that piece, however little of the page it covers."""
import weave as made_up
from checks import NAVY, TAN, Scan
from pages import encode, is_about, is_near, judge_each, length

CHECK, CORNER = [NAVY] * 12 + [TAN] * 12, (0, 0, 1054, 1539)

# Each is 76 by 102 mm, in the corner of an A4. These are its color and its lid's.
REPORTED = {"black": ((37, 60, 64), 15), "gray": ((110, 108, 121), 187), "navy": ((32, 42, 102), 245)}


def reported_rows(name):
    if name == "black":
        return (row.ljust(3 * 1654, b"\x0f") for row in made_up.tartan(600, 800) + [b""] * 1539)
    if name == "gray":
        return (bytes(v - 58 if v > 242 else v for v in row)
                for row in Scan("gray", CHECK, CHECK, (600, 800), lid=CORNER).rows())
    return Scan("navy", [NAVY], [NAVY], (600, 800), lid=CORNER).rows()


def has_line_of(rows, color):
    planes = [[row[k::3] for row in rows] for k in range(3)]
    lines = [*zip(*planes), *zip(*(zip(*plane) for plane in planes))]
    return any(is_near([sum(levels) / len(levels) for levels in line], color, 8) for line in lines)


def reported(name):
    (color, lid), rows = REPORTED[name], list(reported_rows(name))
    for options in ["--limit 0", "--limit 16", "--max-size 10kB"] if name == "navy" else [""]:
        swatch = encode(name, rows, options)
        for mirror in ["", "--mirror"]:
            jacket, message = length(swatch, f"--length 80cm --width 60cm --dpi 10 {mirror}")
            close, _ = length(swatch, f"--length 820px --width 620px {mirror}")
            if message or not is_about(jacket, color) or has_line_of(close, [lid] * 3):
                return f"it isn't the cloth with {options} {mirror}"
    return None


if __name__ == "__main__":
    judge_each(reported, list(REPORTED))
