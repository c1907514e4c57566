#!/usr/bin/env python3
"""Plain cloth with a label gives a length of the plain cloth, with no message."""
import pathlib
import random

from checks import NAVY, TAN
from pages import drawn_color, encode, is_about, is_plain, judge_each, length, patched, scanned, smooth, weave

FOLDER = pathlib.Path(__file__).resolve().parent / "saved"

# Each has a label of 41 by 25 mm. The suitings are a tailor's, as an earlier release encoded them.
REPORTED = {"label": (221, 31, 41), "red-suiting": (151, 36, 36), "black-suiting": (20, 20, 22),
            "gray-suiting": (88, 88, 92)}


def fault_in(swatch, color):
    rows, message = length(swatch, "--length 400px --width 400px")
    return message or (not (is_about(rows, color) and is_plain(rows, color)) and "it isn't the plain cloth")


def reported(name):
    if name != "label":
        return fault_in(FOLDER / f"{name}.swatch", REPORTED[name])
    rows = patched(smooth([(220, 30, 40)]), smooth([NAVY], [(60, 80, 150)]),
                   lambda x, y: 160 <= x < 480 and 800 <= y < 1000)
    return fault_in(encode(name, rows), REPORTED[name])


def drawn(seed):
    """Smooth cloth of any color but white, with any woven label of under 50 mm, anywhere on it."""
    rng = random.Random(seed)
    color = rng.choice([drawn_color(rng), (20, 20, 22), (rng.randint(60, 190),) * 3])
    cloth = weave([color], [tuple(round(0.95 * level) for level in color)], 0.3)

    # Most of these repeat on whole pixels.
    thread, ink = rng.choice([2, 2.5, 2.6, rng.uniform(2, 3)]) * 25.4 / 150, drawn_color(rng, color)
    threads = rng.choice([([ink], [TAN]), ([ink] * 8 + [TAN] * 8,) * 2, ([(240, 238, 230)], [(200, 195, 170)])])
    label = weave(*threads, thread, rng.choice([1, 2]))
    width, height = rng.choice([(41, 25), (25, 41), (48, 48), (20, 15)])
    left, top = (rng.choice([0, rng.uniform(0, 125 - side), rng.uniform(0, 125 - side)]) for side in (width, height))
    rows = scanned(rng, (125, 125), (150, 150),
                   lambda x, y: (label if 0 <= x - left < width and 0 <= y - top < height else cloth)(x, y))
    return fault_in(encode(f"drawn-{seed}", rows, f"--limit {rng.choice([0, 4, 4, 8, 16])}", (150, 150)), color)


if __name__ == "__main__":
    judge_each(reported, list(REPORTED))
    judge_each(drawn, range(24))
