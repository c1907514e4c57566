#!/usr/bin/env python3
"""Runs each command on an A4 scan at 600 dpi. Run it in an empty folder, with the program's path in
PROGRAM."""
import pathlib
import sys

sys.path.insert(0, str(pathlib.Path(__file__).resolve().parent.parent / "test"))
import large

large.flawed_design(4960, 7016)
