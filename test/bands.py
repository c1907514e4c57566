#!/usr/bin/env python3
"""Cloth with broad bands that don't repeat is mirrored whole, with the message unless that was asked for."""
import pathlib
import random

import plain_png
from checks import NAVY, RED, TAN, run
from pages import NO_REPEAT, drawn_color, encode, judge_each, patched, scanned, smooth, weave


def fault_in(swatch, side):
    restored, made = pathlib.Path(f"{swatch}.restored.png"), pathlib.Path(f"{swatch}.length.png")
    run("restore", swatch, restored)
    edge = plain_png.read_rows(restored, columns=8)
    for options, message in [([], NO_REPEAT), (["--mirror"], "")]:
        if run("length", swatch, made, "--length", f"{side}px", *options).stderr != message:
            return f"the message is wrong with {options}"
        if made.read_bytes() != restored.read_bytes():
            return f"it doesn't begin with the whole cloth with {options}"
        run("length", swatch, made, "--length", f"{2 * side}px", "--width", f"{2 * side}px", *options)
        if plain_png.read_rows(made, columns=8) != edge + edge[::-1]:
            return f"it isn't mirrored with {options}"
    return None


def reported(name):
    if name == "rugby":
        rows = patched(smooth([RED]), smooth([NAVY]), lambda x, y: 380 <= y < 820)
    else:
        rows = patched(smooth([NAVY]), smooth([RED] * 8 + [TAN] * 8), lambda x, y: y >= 850)
    return fault_in(encode(name, rows), 1200)


def drawn(seed):
    """Smooth cloth of any color, however pale or dark, with one broad band across or down it."""
    rng = random.Random(seed)
    color = rng.choice([drawn_color(rng), tuple(rng.sample([240, 225, 212], 3)), tuple(rng.sample([15, 20, 43], 3))])
    other, thread = drawn_color(rng, color), rng.choice([2, 2.5, rng.uniform(2, 3)]) * 25.4 / 150
    band = weave(*rng.choice([([other],) * 2, ([other], [TAN]), ([other] * 8 + [TAN] * 8,) * 2]), thread)
    width = rng.uniform(20, 70)
    start, axis = rng.choice([0, 127 - width, rng.uniform(0, 127 - width)]), rng.randrange(2)
    rows = scanned(rng, (127, 127), (150, 150),
                   lambda *point: band(*point) if 0 <= point[axis] - start < width else color)
    return fault_in(encode(f"drawn-{seed}", rows, f"--limit {rng.choice([0, 4, 4, 8, 16])}", (150, 150)), 750)


if __name__ == "__main__":
    judge_each(reported, ["rugby", "border"])
    judge_each(drawn, range(24))
