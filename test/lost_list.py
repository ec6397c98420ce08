#!/usr/bin/env python3
"""Sends the list of flags where it can't be written, and checks the exit code and the files."""
import os
import signal
import subprocess
from pathlib import Path

PROGRAM = os.environ["PROGRAM"]
EXAMPLES = sorted((Path(__file__).resolve().parent.parent / "examples").iterdir())


def run(arguments, stdout):
    return subprocess.run([PROGRAM, *arguments], stdout=stdout, stderr=subprocess.PIPE, text=True)


def saved(folder):
    return {path.name: path.read_bytes() for path in Path(folder).iterdir()}


assert run(["build", *EXAMPLES, "-o", "whole"], subprocess.DEVNULL).returncode == 1
with open("/dev/full", "wb") as full:
    lost = run(["build", *EXAMPLES, "-o", "lost"], full)
assert lost.returncode == 3 and "rarechars: output was lost" in lost.stderr, lost
assert saved("lost") == saved("whole")

# A long list fails while it's still being made, and `show` prints flags too.
codes = range(0xF0000, 0xF0000 + 20_000)
Path("many.txt").write_text("".join("char U+%X ⿰魚魚\n" % code for code in codes), "utf-8")
LONG = ["build", *EXAMPLES, "many.txt", "-o", "out"]
for arguments in [LONG, ["show", "土", *EXAMPLES], ["show", "土", *EXAMPLES, "-s", "2"]]:
    with open("/dev/full", "wb") as full:
        lost = run(arguments, full)
    assert lost.returncode == 3 and "rarechars: output was lost" in lost.stderr, lost

    # A reader that has gone, as `head` does, ends the command quietly.
    reader, writer = os.pipe()
    os.close(reader)
    cut = run(arguments, writer)
    os.close(writer)
    assert (cut.returncode, cut.stderr) == (-signal.SIGPIPE, ""), cut

# With no flags there's no list to lose.
with open("/dev/full", "wb") as full:
    assert run(["build", *EXAMPLES, "-o", "out", "-s", "24"], full).returncode == 0
