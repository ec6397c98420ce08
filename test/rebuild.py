#!/usr/bin/env python3
"""Rebuilds a whole collection over an older build, and checks every byte that's written.

The digests are those of the plain version's output. The program shares work between characters,
and some ways to get that wrong only show in a collection this large. If a rule changes, take new
digests once the program agrees with src/plain/ again.
"""
import hashlib
import os
import subprocess
import time
from pathlib import Path

from bench import write_collection

EXPECTED = {
    "out/glyphs.bin": "629ac5976898947b",
    "out/proof.html": "f3f5c48026bad780",
    "flags.txt": "574959ffd6e2cb00",
}


def digest(name):
    return hashlib.sha256(Path(name).read_bytes()).hexdigest()[:16]


def build(sizes):
    command = [os.environ["PROGRAM"], "build", "source.txt", "-o", "out"]
    with open("flags.txt", "wb") as flags:
        run = subprocess.run(command + ["--size=%d" % size for size in sizes], stdout=flags)
    assert run.returncode == 1


write_collection("source.txt")
assert digest("source.txt") == "c1cdbb30e3e25e24", "the generated collection has changed"

build([8])
started = time.monotonic()
build([12, 14, 15, 16, 20, 24, 32])
print("rebuilt in %.2f s" % (time.monotonic() - started))

found = {name: digest(name) for name in EXPECTED}
assert found == EXPECTED, found
