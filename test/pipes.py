#!/usr/bin/env python3
"""Gives descriptions through pipes, which can't be read again when a command gets its turn."""
import os
import subprocess
from pathlib import Path

PROGRAM = os.environ["PROGRAM"]
PARTS = Path(__file__).resolve().parent.parent / "examples/parts.txt"
OLDER, NEWER = "char U+E000 ⿰木木\n".encode(), "char U+E000 ⿱水土\n".encode()


def run(command, text, options):
    arguments = [PROGRAM, command, PARTS, "/dev/stdin", "-s", "24", *options]
    return subprocess.run(arguments, input=text, capture_output=True, check=True, timeout=60)


def glyphs(folder):
    return Path(folder, "glyphs.bin").read_bytes()


# A new folder, one that has a build, and a font that's added to in place.
assert run("build", NEWER, ["-o", "newer"]).stderr == b"1 glyph built, 0 flagged\n"
run("build", OLDER, ["-o", "out"])
run("build", NEWER, ["-o", "out"])
assert glyphs("out") == glyphs("newer")
run("font", OLDER, ["-o", "my.bdf"])
run("font", NEWER, ["--into", "my.bdf", "-o", "my.bdf"])
assert Path("my.bdf").read_bytes() == run("font", NEWER, []).stdout

# Another build is saved in a new folder while this one is still reading.
os.mkfifo("slow")
slow = subprocess.Popen([PROGRAM, "build", PARTS, "slow", "-o", "new"], stderr=subprocess.PIPE)
with open("slow", "wb") as pipe:
    pipe.write(OLDER)
    pipe.flush()
    run("build", NEWER, ["-o", "new"])
_, said = slow.communicate(timeout=60)
assert slow.returncode == 3 and b"slow can't be read again" in said, said
assert glyphs("new") == glyphs("newer")
