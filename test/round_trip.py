#!/usr/bin/env python3
"""Runs the built program, $PROGRAM, and checks what it writes with a separate PNG reader."""
import os
import random
import subprocess

import plain_png
import weave

SCALE = (11811, 23622)


def run(*arguments):
    command = [os.environ["PROGRAM"], *arguments]
    return subprocess.run(command, check=True, stdout=subprocess.PIPE, text=True).stdout


def round_trip(rows, channels, limit):
    """Checks the restored pixels, size and scale, and returns what encode printed."""
    plain_png.write("scan.png", rows, channels, SCALE)
    summary = run("encode", "scan.png", "scan.swatch", "--limit", str(limit))
    run("restore", "scan.swatch", "restored.png")
    assert plain_png.size_and_scale("restored.png") == plain_png.size_and_scale("scan.png")
    pairs = zip(b"".join(rows), b"".join(plain_png.read_rows("restored.png")), strict=True)
    assert max(abs(a - b) for a, b in pairs) <= limit
    return summary


rng = random.Random(1)
for channels, limit in [(1, 0), (2, 1), (3, 4), (4, 40)]:
    noise = [rng.randbytes(61 * channels) for _ in range(300)]
    assert "direct blocks" in round_trip(noise, channels, limit)

cloth = weave.tartan(560, 420)
for limit, most_bytes in [(0, 300_000), (4, 40_000)]:
    assert "a repeat of 6" in round_trip(cloth, 3, limit)
    assert os.path.getsize("scan.swatch") < most_bytes

run("length", "scan.swatch", "length.png", "--length", "2m", "--width", "50cm", "--dpi", "20")
assert plain_png.size_and_scale("length.png") == ((394, 1574), (787, 787))
assert len(plain_png.read_rows("length.png")) == 1574

# An output that can't be saved whole is refused. On standard output, encode's summary would join it.
for command in ["encode scan.png", "restore scan.swatch", "length --length 9px scan.swatch"]:
    piped = subprocess.run([os.environ["PROGRAM"], *command.split(), "/dev/stdout"], capture_output=True)
    assert (piped.returncode, piped.stdout) == (2, b""), f"{command} wrote to a pipe"

# A device is refused too, even by a link or when it stands for a file, and so is a named pipe.
os.mkfifo("pipe")
os.symlink("/dev/stdout", "link")
for output in ["/dev/stdout", "link", "/dev/zero", "pipe"]:
    with open("printed", "wb") as printed:
        command = [os.environ["PROGRAM"], "encode", "scan.png", output]
        exit_code = subprocess.run(command, stdout=printed, stderr=subprocess.DEVNULL, timeout=120).returncode
    assert (exit_code, os.path.getsize("printed")) == (2, 0), f"encode wrote to {output}"
assert run("encode", "scan.png", "/dev/null") == run("info", "scan.swatch")
