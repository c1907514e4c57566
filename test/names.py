#!/usr/bin/env python3
"""Names a tartan, with arguments and output as raw bytes, and checks that the cloth is unchanged."""
import os
import pathlib
import subprocess

import plain_png
import weave


def run(*arguments, exit_code=0):
    done = subprocess.run([os.environ["PROGRAM"], *arguments], capture_output=True)
    assert done.returncode == exit_code, (arguments, done.stderr)
    return done


def made_from(swatch, command):
    run(*command.split(), swatch, "made.png")
    return pathlib.Path("made.png").read_bytes()


plain_png.write("scan.png", weave.tartan(700, 420), 3, (11811, 11811))

for name, options, commands in [
    ("Glen check 4471, 280 g", "", ["restore"]),
    (" Écossais  格子 №7 ", "--limit 10 --close-up 600px,0px,200px,50px",
     ["restore --close-up 1", "length --length 1400px"]),
    ("🧵" * 200, "--max-size 0.1MB", ["restore"]),
    # This is the character that stands in an argument for the stray byte E9.
    ("\U0010fee9", "", []),
]:
    typed = name.encode()
    plain = run("encode", "scan.png", "plain.swatch", *options.split()).stdout
    named = run("encode", "scan.png", "named.swatch", *options.split(), "--name", typed).stdout
    assert plain.startswith(b"pixels:  700 x 420, RGB\n")
    assert named.split(b"file:")[0] == b"name:    " + typed + b"\n" + plain.split(b"file:")[0]
    assert run("info", "named.swatch").stdout == named
    assert os.path.getsize("named.swatch") <= os.path.getsize("plain.swatch") + len(typed) + 10
    for command in commands:
        assert made_from("named.swatch", command) == made_from("plain.swatch", command), command

# A name that isn't UTF-8 couldn't be shown as it was typed.
refused = run("encode", "scan.png", "refused.swatch", "--name", b"caf\xe9", exit_code=2)
assert b"--name" in refused.stderr and not os.path.exists("refused.swatch")
