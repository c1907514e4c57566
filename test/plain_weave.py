#!/usr/bin/env python3
"""A length of a perfectly even plain weave takes seconds, though any shift suits its blurred copy."""
import os
import subprocess

import plain_png
from checks import run

picks = [bytes([100, 160] * 700), bytes([160, 100] * 700)]
plain_png.write("scan.png", picks * 700, 1)
run("encode", "scan.png", "scan.swatch")
command = [os.environ["PROGRAM"], "length", "scan.swatch", "length.png", "--length", "2px"]
assert subprocess.run(command, check=True, capture_output=True, timeout=60).stderr == b""
for row, pick in zip(plain_png.read_rows("length.png"), picks, strict=True):
    assert all(abs(a - b) <= 4 for a, b in zip(row, pick, strict=True))
