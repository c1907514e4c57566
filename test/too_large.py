#!/usr/bin/env python3
"""encode and info say when a file is too large for restore to open by default."""
import plain_png
from checks import run

for height, last_line in [(12100, "needs:   --max-megapixels 152"), (12000, "file:")]:
    plain_png.write("scan.png", [bytes([90]) * 12500] * height, 1, level=1)
    summary = run("encode", "scan.png", "scan.swatch").stdout
    assert summary.splitlines()[-1].startswith(last_line), summary
    assert run("info", "scan.swatch").stdout == summary
