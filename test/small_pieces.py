#!/usr/bin/env python3
"""A piece of 50 mm or more on plain lid gives a length of that piece, however little of the page it covers."""
import random

import weave as made_up
from checks import NAVY, TAN, Scan
from pages import (drawn_color, drawn_lid, encode, has_lid, is_about, is_near, judge_each, length, on_lid, scanned,
                   shown_colors, weave)

CHECK, CORNER = [NAVY] * 12 + [TAN] * 12, (0, 0, 1054, 1539)

# Each is 76 by 102 mm, in the corner of an A4. These are its color and its lid's.
REPORTED = {"black": ((37, 60, 64), 15), "gray": ((110, 108, 121), 187), "navy": ((32, 42, 102), 245)}


def reported_rows(name):
    if name == "black":
        return (row.ljust(3 * 1654, b"\x0f") for row in made_up.tartan(600, 800) + [b""] * 1539)
    if name == "gray":
        return (bytes(v - 58 if v > 242 else v for v in row)
                for row in Scan("gray", CHECK, CHECK, (600, 800), lid=CORNER).rows())
    return Scan("navy", [NAVY], [NAVY], (600, 800), lid=CORNER).rows()


def has_line_of(rows, color):
    planes = [[row[k::3] for row in rows] for k in range(3)]
    lines = [*zip(*planes), *zip(*(zip(*plane) for plane in planes))]
    return any(is_near([sum(levels) / len(levels) for levels in line], color, 8) for line in lines)


def reported(name):
    (color, lid), rows = REPORTED[name], list(reported_rows(name))
    for options in ["--limit 0", "--limit 16", "--max-size 10kB"] if name == "navy" else [""]:
        swatch = encode(name, rows, options)
        for mirror in ["", "--mirror"]:
            jacket, message = length(swatch, f"--length 80cm --width 60cm --dpi 10 {mirror}")
            close, _ = length(swatch, f"--length 820px --width 620px {mirror}")
            if message or not is_about(jacket, color) or has_line_of(close, [lid] * 3):
                return f"it isn't the cloth with {options} {mirror}"
    return None


def drawn(seed):
    """A check, a check on a ground like the lid, or bands that a stripe like the lid may part."""
    rng, kind = random.Random(seed), ["check", "bands", "own ground"][seed % 3]
    page, dpi = rng.choice([((210, 297), (100, 100)), ((130, 160), (100, 200)), ((105, 130), None)])
    if kind == "own ground":  # README.md warns that so bold a weave may be mirrored at 100 dpi.
        page, dpi = (130, 160), (200, 200)
    lid = drawn_lid(rng) if kind != "own ground" else (rng.choice([240, 130, 15]),) * 3
    one, other = drawn_color(rng, lid), drawn_color(rng, lid)
    size, degrees = [rng.choice([50, rng.uniform(50, 85)]) for _ in page], rng.choice([0, rng.uniform(-10, 10)])
    threads = [lid] * 8 + [one] * 4 if kind == "own ground" else [one] * 4 + [other] * 4
    cloth, stripe = weave(threads, threads, 0.7), rng.choice([0, 5])
    if kind == "bands":
        degrees, other = 0, drawn_color(rng, lid, one)

        def cloth(x, y):
            return other if x < 5 else None if x < 5 + stripe else one

    rows = scanned(rng, page, dpi or (200, 200), on_lid(rng, page, size, lid, cloth, degrees))
    swatch = encode(f"drawn-{seed}", rows, f"--limit {rng.choice([0, 4, 8, 16])}", dpi, len(lid))
    across, down = (round(side * each / 25.4) for side, each in zip(size, dpi or (200, 200)))
    sizes = f"--length {down}px --width {across}px"
    if kind != "bands":
        rows, message = length(swatch, sizes)
        if message or not is_about(rows, [sum(levels) / len(levels) for levels in zip(*threads)], len(lid)):
            return "it isn't the check"
    if kind == "own ground":
        return None
    colors = shown_colors(length(swatch, f"{sizes} --mirror")[0], len(lid))
    if not all(any(color and is_near(color, yarn, 24) for color in colors) for yarn in (one, other)):
        return "a color is missing from the mirrored length"
    return not (kind == "bands" and stripe) and has_lid(colors, lid) and "the mirrored length has lid in it"


if __name__ == "__main__":
    judge_each(reported, list(REPORTED))
    judge_each(drawn, range(30))
