#!/usr/bin/env python3
"""Judges the lengths of many more made-up scans than test/lengths.py does. Run it in an empty folder,
with the program's path in PROGRAM."""
import pathlib
import sys

sys.path.insert(0, str(pathlib.Path(__file__).resolve().parent.parent / "test"))
from checks import drawn, judge_all

if __name__ == "__main__":
    judge_all([drawn(seed) for seed in range(26, 286)])
