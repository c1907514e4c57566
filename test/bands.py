#!/usr/bin/env python3
"""Cloth with broad bands that don't repeat is mirrored whole, with the message unless that was asked for."""
import pathlib

import plain_png
from checks import NAVY, RED, TAN, run
from pages import NO_REPEAT, encode, judge_each, patched, smooth


def fault_in(swatch, side):
    restored, made = pathlib.Path(f"{swatch}.restored.png"), pathlib.Path(f"{swatch}.length.png")
    run("restore", swatch, restored)
    edge = plain_png.read_rows(restored, columns=8)
    for options, message in [([], NO_REPEAT), (["--mirror"], "")]:
        if run("length", swatch, made, "--length", f"{side}px", *options).stderr != message:
            return f"the message is wrong with {options}"
        if made.read_bytes() != restored.read_bytes():
            return f"it doesn't begin with the whole cloth with {options}"
        run("length", swatch, made, "--length", f"{2 * side}px", "--width", f"{2 * side}px", *options)
        if plain_png.read_rows(made, columns=8) != edge + edge[::-1]:
            return f"it isn't mirrored with {options}"
    return None


def reported(name):
    if name == "rugby":
        rows = patched(smooth([RED]), smooth([NAVY]), lambda x, y: 380 <= y < 820)
    else:
        rows = patched(smooth([NAVY]), smooth([RED] * 8 + [TAN] * 8), lambda x, y: y >= 850)
    return fault_in(encode(name, rows), 1200)


if __name__ == "__main__":
    judge_each(reported, ["rugby", "border"])
