#!/usr/bin/env python3
"""Adds 60,000 characters to a font of 60,000, and checks it against `build`, also when stopped."""
import os
import struct
import subprocess
import time
from pathlib import Path

from bench import write_collection

PROGRAM = os.environ["PROGRAM"]
EXAMPLES = sorted((Path(__file__).resolve().parent.parent / "examples").iterdir())
COUNT = 60_000
ADD = [PROGRAM, "font", "source.txt", "-s", "23", "--into", "my.bdf", "--out", "my.bdf"]


def glyph(name, code, box, rows):
    text = "STARTCHAR %s\nENCODING %d\nSWIDTH 1000 0\nDWIDTH 24 0\nBBX %s\nBITMAP\n%s\nENDCHAR\n"
    return (text % (name, code, box, rows)).encode()


def font(glyphs):
    header = (
        b"STARTFONT 2.1\nCOMMENT \xa4\xec\nFONT mine\nSIZE 24 72 72\nFONTBOUNDINGBOX 24 24 0 -3\n"
        b"STARTPROPERTIES 4\nPIXEL_SIZE 24\nFONT_ASCENT 21\nFONT_DESCENT 3\n"
        b'CHARSET_REGISTRY "ISO10646"\nENDPROPERTIES\nCHARS %d\n' % len(glyphs)
    )
    return header + b"".join(glyphs) + b"ENDFONT\n"


def unflagged_glyphs(packed):
    codes = struct.unpack_from("<%dI" % COUNT, packed, 10)
    for at, code in enumerate(codes):
        start = 10 + 4 * COUNT + 70 * at
        if packed[start] == 0:
            rows = packed[start + 1 : start + 70].hex("\n", 3).upper()
            yield glyph("rare-%04X" % code, code, "23 23 0 -2", rows)


write_collection("source.txt")
build = subprocess.run([PROGRAM, "build", "source.txt", "-s", "23", "-o", "out"], capture_output=True)
mine = [
    glyph("u%X" % code, code, "24 24 0 -3", "\n".join(["%06x" % code] * 24))
    for code in range(0x20000, 0x20000 + COUNT)
]
before = font(mine)
after = font(mine + list(unflagged_glyphs(Path("out/glyphs.bin").read_bytes())))

# It's killed later and later, until it has time to finish.
path = Path("my.bdf")
path.write_bytes(before)
path.chmod(0o640)
delay = 0.02
while path.read_bytes() == before:
    adding = subprocess.Popen(ADD, stderr=subprocess.DEVNULL)
    time.sleep(delay)
    adding.kill()
    assert adding.wait() == -9 or path.read_bytes() != before
    delay *= 1.4
assert path.read_bytes() == after

started = time.monotonic()
again = subprocess.run(ADD, capture_output=True)
print("added again in %.2f s" % (time.monotonic() - started))
assert (again.returncode, again.stdout, again.stderr) == (1, b"", build.stdout)
assert path.read_bytes() == after and path.stat().st_mode & 0o777 == 0o640

# Neither the font nor the list of flags is lost silently.
NEW = [PROGRAM, "font", *EXAMPLES, "-s", "16"]
with open("/dev/full", "wb") as full:
    lost = subprocess.run(NEW, stdout=full, stderr=subprocess.PIPE, text=True)
    assert lost.returncode == 3 and "rarechars: output was lost" in lost.stderr, lost
    assert subprocess.run(NEW, stdout=subprocess.DEVNULL, stderr=full).returncode == 3
