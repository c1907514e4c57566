#!/usr/bin/env python3
"""Swatch files that the first release made still restore to the same pixels, and give the right lengths.

They stand for the files that customers already have, so never make them again.
"""
import pathlib
import zlib

import plain_png
from checks import CHALK, GRAY, GREEN, NAVY, RED, SLATE, Scan, glen, judge_length, per_meter, run

FOLDER = pathlib.Path(__file__).resolve().parent / "saved"
SETT = [RED] * 2 + [GREEN] * 10 + [NAVY] * 6
TARTAN, GLEN, PANE = SETT + SETT[::-1], glen(3, 6, RED), [GRAY] * 46 + [CHALK] * 2
UNEVEN = [color for gap in (9, 31, 17, 52, 12, 44, 23) for color in [GRAY] * gap + [CHALK] * 4]

# The cloth that each file was made from, and its restored size and CRC-32.
SAVED = [
    (Scan("windowpane", PANE, PANE, (400, 400), skew=-2, stretch=1), (400, 400), 0x0C2CF74E),
    (Scan("windowpane-in-direct-blocks", PANE, PANE, (450, 450), 3.0, skew=-2, stretch=1, unevenness=0.01),
     (450, 450), 0x9001BB6C),
    (Scan("glen-check-on-lid", GLEN, GLEN, (390, 390), 2.3, skew=1.5, lid=(0, 0, 40, 40)), (430, 430), 0x6CC33248),
    (Scan("flawed-tartan", TARTAN, TARTAN, (300, 300), skew=3, blemish="flaw", dpi=(200, 400), length_dpis=(200,)),
     (300, 600), 0x253DAAAF),
    (Scan("uneven-stripe", UNEVEN, [SLATE], (420, 200), answers=("mirror",)), (420, 200), 0xB5694B57),
]

for scan, size, checksum in SAVED:
    swatch = FOLDER / f"{scan.name}.swatch"
    assert run("info", swatch).stdout.startswith("pixels:"), scan.name
    run("restore", swatch, "restored.png")
    assert plain_png.size_and_scale("restored.png") == (size, per_meter(scan.dpi)), scan.name
    assert zlib.crc32(b"".join(plain_png.read_rows("restored.png"))) == checksum, scan.name
    for dpi in scan.length_dpis:
        fault = judge_length(swatch, scan, dpi)
        assert not fault, f"{scan.name}: {fault}"

    # Any of them can be mirrored. With no lid, the length begins with the restored swatch.
    made = run("length", swatch, "mirrored.png", "--length", f"{size[1]}px", "--mirror")
    assert made.stdout + made.stderr == ""
    assert any(scan.lid) or plain_png.read_rows("mirrored.png") == plain_png.read_rows("restored.png"), scan.name
