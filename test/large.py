#!/usr/bin/env python3
"""Builds 20,000 characters from about 1,000 parts, and checks the files that come out.

It shares no code with the program. If joined strokes stay joined, separate ones stay apart and
none is lost, then a glyph has as many islands of ink as its parts have groups of joined strokes.
That goes for bold too, which has to be the thin glyph thickened, and keep its flag.
"""
import itertools
import os
import random
import re
import struct
import subprocess
import time
from fractions import Fraction
from pathlib import Path

CHARACTERS = 20_000
SIZES = [12, 16, 24]
rng = random.Random(1)


def example_parts():
    text = (Path(__file__).resolve().parent.parent / "examples/parts.txt").read_text("utf-8")
    for block in text.split("\npart ")[1:]:
        strokes = [points(line) for line in re.findall(r"stroke (.*)", block)]
        room = re.search(r"room (.) (.*)", block)
        yield strokes, room and (room[1], points(room[2]))


def points(text):
    return [tuple(map(int, word.split(","))) for word in text.split()]


def warped(strokes):
    """Bends both axes. That turns some joints on slants into near misses, which are hard cases."""
    across, down = rng.uniform(0.75, 1.3), rng.uniform(0.75, 1.3)
    return [
        [(round(100 * (x / 100) ** across), round(100 * (y / 100) ** down)) for x, y in stroke]
        for stroke in strokes
    ]


def scribble():
    def point():
        return rng.randrange(0, 101, 10), rng.randrange(0, 101, 10)

    return [[point() for _ in range(rng.randint(1, 3))] for _ in range(rng.randint(1, 4))]


def is_near(point, a, b):
    dx, dy, px, py = b[0] - a[0], b[1] - a[1], point[0] - a[0], point[1] - a[1]
    along = min(max(Fraction(px * dx + py * dy, dx * dx + dy * dy or 1), 0), 1)
    return (px - along * dx) ** 2 + (py - along * dy) ** 2 < 1


def segments_meet(a, b, c, d):
    def turn(p, q, r):
        return (q[0] - p[0]) * (r[1] - p[1]) - (q[1] - p[1]) * (r[0] - p[0])

    crosses = turn(a, b, c) * turn(a, b, d) < 0 and turn(c, d, a) * turn(c, d, b) < 0
    return crosses or is_near(a, c, d) or is_near(b, c, d) or is_near(c, a, b) or is_near(d, a, b)


def count_groups(strokes):
    segments = [pair for s in strokes for pair in zip(s, s[1:] or s)]
    group = list(range(len(segments)))
    for i, j in itertools.combinations(range(len(segments)), 2):
        if group[i] != group[j] and segments_meet(*segments[i], *segments[j]):
            group = [group[i] if each == group[j] else each for each in group]
    return len(set(group))


def count_islands(bitmap, stride):
    """`bitmap` is one number, with a row every `stride` bits, and a blank column between rows."""
    count = 0
    while bitmap:
        island, grown = 0, bitmap & -bitmap
        while grown != island:
            island = grown
            wide = island | island << 1 | island >> 1
            grown = (wide | wide << stride | wide >> stride) & bitmap
        bitmap &= ~island
        count += 1
    return count


examples = list(example_parts())
parts = examples + [(warped(s), None) for s, _ in examples for _ in range(18)]
parts += [(scribble(), None) for _ in range(100)]
groups = [count_groups(strokes) for strokes, _ in parts]
enclosing = [number for number, (_, room) in enumerate(parts) if room]


def describe(leaves):
    """Returns a description, and its number of groups of joined strokes."""
    if leaves == 1:
        part = rng.randrange(len(parts))
        return "{%d}" % part, groups[part]
    if rng.random() < 0.15:
        part = rng.choice(enclosing)
        inner, count = describe(leaves - 1)
        return "%s{%d}%s" % (parts[part][1][0], part, inner), groups[part] + count
    first = rng.randint(1, leaves - 1)
    (a, a_count), (b, b_count) = describe(first), describe(leaves - first)
    return rng.choice("⿰⿱") + a + b, a_count + b_count


characters = [describe(rng.choice([2, 2, 2, 3, 3, 4])) for _ in range(CHARACTERS)]
with open("source.txt", "w", encoding="utf-8") as out:
    for number, (strokes, room) in enumerate(parts):
        print("part", number, file=out)
        for stroke in strokes:
            print("stroke", *("%d,%d" % point for point in stroke), file=out)
        if room:
            print("room", room[0], *("%d,%d" % point for point in room[1]), file=out)
    for number, (description, _) in enumerate(characters):
        print("char U+%X %s" % (0xF0000 + number, description), file=out)


def checked_build(options, most_flagged):
    """Returns each glyph's flag and bitmap, in which a row's last column is its lowest bit."""
    started = time.monotonic()
    run = subprocess.run(
        [os.environ["PROGRAM"], "build", "source.txt", "-o", "out", *options],
        capture_output=True,
        encoding="utf-8",
    )
    print("%s in %.2f s" % (run.stderr.strip(), time.monotonic() - started))
    assert run.returncode == 1, run.stderr

    packed = Path("out/glyphs.bin").read_bytes()
    assert packed[:12] == b"RCG1" + struct.pack("<IB3B", CHARACTERS, len(SIZES), *SIZES)
    codes = struct.unpack_from("<%dI" % CHARACTERS, packed, 12)
    assert codes == tuple(range(0xF0000, 0xF0000 + CHARACTERS))

    listed = set(re.findall(r"^U\+(\w+) \S+ at (\d+) px: .", run.stdout, re.MULTILINE))
    figures = re.findall(
        r"<figure class='(\w+)'>.*?<path id='g(\d+)-(\d+)' d='(.*?)'",
        Path("out/proof.html").read_text("utf-8"),
    )
    sheet = {(int(code), int(size)): (state, path) for state, code, size, path in figures}

    at, glyphs = 12 + 4 * CHARACTERS, {}
    for size in SIZES:
        row_size, stride, flagged = (size + 7) // 8, size + 1, 0
        for code, (description, expected_islands) in zip(codes, characters):
            where = "%s at %d px" % (description, size)
            is_flagged = [False, True][packed[at]]
            bitmap = 0
            for y in range(size):
                start = at + 1 + y * row_size
                row = int.from_bytes(packed[start : start + row_size], "big")
                bitmap |= row >> (8 * row_size - size) << (y * stride)
            at += 1 + size * row_size

            state, path = sheet[code, size]
            shown = 0
            for x, y, length in re.findall(r"M(\d+) (\d+)h(\d+)", path):
                shown |= (1 << int(length)) - 1 << (int(y) * stride + size - int(x) - int(length))
            assert shown == bitmap != 0, where
            assert is_flagged == (state == "flagged") == (("%X" % code, str(size)) in listed), where
            assert is_flagged or count_islands(bitmap, stride) == expected_islands, where
            flagged += is_flagged
            glyphs[code, size] = is_flagged, bitmap

        # Flagging everything would pass the checks above.
        print("%d px: %d flagged" % (size, flagged))
        assert flagged <= CHARACTERS * most_flagged[size]

    assert at == len(packed)
    return glyphs


thin_glyphs = checked_build([], {12: 0.5, 16: 0.205, 24: 0.045})
bold_glyphs = checked_build(["--bold"], {12: 0.9, 16: 0.8, 24: 0.5})
last_columns = {size: sum(1 << y * (size + 1) for y in range(size)) for size in SIZES}
for (code, size), (was_flagged, thin) in thin_glyphs.items():
    is_flagged, thick = bold_glyphs[code, size]
    last = thin & last_columns[size]
    assert thick == thin | (thin ^ last) >> 1 | last << 1, (code, size)
    assert is_flagged or not was_flagged, (code, size)
