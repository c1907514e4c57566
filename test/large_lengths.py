#!/usr/bin/env python3
"""Judges lengths of 600 dpi scans. Above 4 megapixels, the pattern is found by way of a smaller copy."""
import random

from checks import BLACK, CHALK, Scan, designs, judge_all
from lengths import GLEN, WINDOWPANE


def at_600_dpi(size):
    def scan(name, warp, weft, **more):
        return Scan(name, warp, weft, size, 2.2, stretch=1.5, dpi=(600, 600), length_dpis=(200,), **more)

    teeth = [BLACK] * 4 + [CHALK] * 4
    return [
        scan("glen-check", GLEN, GLEN, skew=2.3, blemish="flaw"),
        scan("windowpane-on-lid", *WINDOWPANE, skew=-1, lid=(0, 0, 30, 40)),
        scan("houndstooth", teeth, teeth, skew=-3, blemish="label"),  # The copy is too coarse for this.
        scan("irregular", *designs(random.Random(1))["irregular"], skew=1, answers=("mirror",)),
    ]


if __name__ == "__main__":
    judge_all(at_600_dpi((780, 800)))
