#!/usr/bin/env python3
"""Runs each command on A4 scans at 600 dpi, and judges their lengths. Run it in an empty folder, with
the program's path in PROGRAM."""
import os
import pathlib
import sys

sys.path.insert(0, str(pathlib.Path(__file__).resolve().parent.parent / "test"))
import large
from checks import judge_all
from large_lengths import at_600_dpi

if __name__ == "__main__":
    large.flawed_design(4960, 7016)
    marks = [word for n in range(8) for word in ["--close-up", f"{2 * n}cm,{3 * n}cm,6cm,6cm"]]
    large.run("encode", "scan.png", "scan.swatch", "--max-size", "2MB", *marks)
    assert os.path.getsize("scan.swatch") <= 2_000_000
    large.run("restore", "scan.swatch", "restored.png", "--close-up", "8")
    judge_all(at_600_dpi((1654, 2339)))
