#!/usr/bin/env python3
"""Kills a large rebuild later and later, and checks the last build until saving has begun."""
import os
import subprocess
import time
from pathlib import Path

from bench import write_collection

BUILD = [os.environ["PROGRAM"], "build", "source.txt", "-o", "out"]


def saved():
    return {path.name: path.read_bytes() for path in Path("out").iterdir()}


Path("source.txt").write_text("part a\nstroke 0,50 100,50\nchar A a\n")
subprocess.run(BUILD, check=True)
before = saved()

write_collection("source.txt")
delay = 0.025
while True:
    build = subprocess.Popen(BUILD, stdout=subprocess.DEVNULL)
    time.sleep(delay)
    build.kill()
    assert build.wait() in (-9, 1)

    # Saving leaves a draft or a new file.
    after = saved()
    if after.items() - before.items():
        break
    assert after == before, "only %s is left after %.2f s" % (list(after), delay)
    delay *= 2
