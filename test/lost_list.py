#!/usr/bin/env python3
"""Sends the list of flags where it can't be written, and checks the exit code and the files."""
import os
import subprocess
from pathlib import Path

PROGRAM = os.environ["PROGRAM"]
EXAMPLES = sorted((Path(__file__).resolve().parent.parent / "examples").iterdir())


def run(arguments, stdout):
    return subprocess.run([PROGRAM, *arguments], stdout=stdout, stderr=subprocess.PIPE, text=True)


def saved(folder):
    return {path.name: path.read_bytes() for path in Path(folder).iterdir()}


assert run(["build", *EXAMPLES, "-o", "whole"], subprocess.DEVNULL).returncode == 1
with open("/dev/full", "wb") as full:
    lost = run(["build", *EXAMPLES, "-o", "lost"], full)
assert lost.returncode == 3 and "rarechars: output was lost" in lost.stderr, lost
assert saved("lost") == saved("whole")
