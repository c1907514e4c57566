#!/usr/bin/env python3
"""Plain cloth with a label gives a length of the plain cloth, with no message."""
import pathlib

from checks import NAVY
from pages import encode, is_about, is_plain, judge_each, length, patched, smooth

FOLDER = pathlib.Path(__file__).resolve().parent / "saved"

# Each has a label of 41 by 25 mm. The suitings are a tailor's, as an earlier release encoded them.
REPORTED = {"label": (221, 31, 41), "red-suiting": (151, 36, 36), "black-suiting": (20, 20, 22),
            "gray-suiting": (88, 88, 92)}


def fault_in(swatch, color):
    rows, message = length(swatch, "--length 400px --width 400px")
    return message or (not (is_about(rows, color) and is_plain(rows, color)) and "it isn't the plain cloth")


def reported(name):
    if name != "label":
        return fault_in(FOLDER / f"{name}.swatch", REPORTED[name])
    rows = patched(smooth([(220, 30, 40)]), smooth([NAVY], [(60, 80, 150)]),
                   lambda x, y: 160 <= x < 480 and 800 <= y < 1000)
    return fault_in(encode(name, rows), REPORTED[name])


if __name__ == "__main__":
    judge_each(reported, list(REPORTED))
