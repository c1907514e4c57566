#!/usr/bin/env python3
"""A command that's stopped while it saves ends by that signal, and leaves the folder as it was."""
import os
import pathlib
import signal
import subprocess
import time

import plain_png
import weave
from checks import run

plain_png.write("scan.png", weave.tartan(200, 200), 3)
run("encode", "scan.png", "scan.swatch")
os.mkdir("out")
earlier = pathlib.Path("out/length.png")
earlier.write_text("an earlier length")
command = [os.environ["PROGRAM"], "length", "scan.swatch", earlier, "--length", "100000px", "--width", "9000px"]
for sent in [signal.SIGINT, signal.SIGTERM, signal.SIGHUP]:
    # The signal is reset, in case whatever runs this test ignores it.
    with subprocess.Popen(command, preexec_fn=lambda: signal.signal(sent, signal.SIG_DFL)) as process:
        while process.poll() is None and not any(file != earlier for file in earlier.parent.iterdir()):
            time.sleep(0.01)
        process.send_signal(sent)
    assert process.returncode == -sent
    assert os.listdir("out") == ["length.png"], f"{sent.name} left {os.listdir('out')}"
    assert earlier.read_text() == "an earlier length"
