#!/usr/bin/env python3
"""Prints a whole collection, as a load to time a rebuild on: collection.py [CHARACTERS PARTS SEED]

Its components are the examples, bent at random, and some have several of those in one drawing.
"""
import itertools
import random
import re
import sys
from pathlib import Path

CHARACTERS, PARTS, SEED = map(int, sys.argv[1:] or [60_000, 2_000, 1])
rng = random.Random(SEED)


def points(text):
    return [tuple(map(int, word.split(","))) for word in text.split()]


def examples():
    text = (Path(__file__).resolve().parent.parent / "examples/parts.txt").read_text("utf-8")
    for block in text.split("\npart ")[1:]:
        room = re.search(r"room (.) (.*)", block)
        yield [points(line) for line in re.findall(r"stroke (.*)", block)], room and room.groups()


def bent(strokes, left=0, top=0, right=100, bottom=100):
    across, down = rng.uniform(0.8, 1.25), rng.uniform(0.8, 1.25)
    return [
        [
            (
                round(left + (right - left) * (x / 100) ** across),
                round(top + (bottom - top) * (y / 100) ** down),
            )
            for x, y in stroke
        ]
        for stroke in strokes
    ]


roomless = [strokes for strokes, room in examples() if not room]
roomy = [(strokes, room) for strokes, room in examples() if room]


def drawing(pieces, left=0, top=0, right=100, bottom=100):
    if pieces == 1:
        return bent(rng.choice(roomless), left, top, right, bottom)
    first, cut = pieces // 2, rng.uniform(0.4, 0.6)
    if right - left > bottom - top or right - left == bottom - top and rng.random() < 0.3:
        x = round(left + (right - left) * cut)
        boxes = (left, top, x - 4, bottom), (x + 4, top, right, bottom)
    else:
        y = round(top + (bottom - top) * cut)
        boxes = (left, top, right, y - 4), (left, y + 4, right, bottom)
    return drawing(first, *boxes[0]) + drawing(pieces - first, *boxes[1])


def words(stroke):
    return " ".join("%d,%d" % point for point in stroke)


lines, seen, operators = [], set(), {}
while len(seen) < PARTS:
    has_room = len(seen) % 6 == 5
    if has_room:
        strokes, (operator, corners) = rng.choice(roomy)
        *strokes, room = bent(strokes + [points(corners)])
    else:
        strokes = drawing(rng.choices([1, 2, 3, 4], [62, 28, 7, 3])[0])
    if str(strokes) in seen:
        continue
    name = chr(0x4E00 + len(seen))
    seen.add(str(strokes))
    lines += ["part " + name] + ["  stroke " + words(stroke) for stroke in strokes]
    if has_room:
        operators[name] = operator
        lines.append("  room %s %s" % (operator, words(room)))


def chooser(names):
    """A few names come up thousands of times, and most a few dozen."""
    weights = list(itertools.accumulate(1 / (rank + 6) for rank in range(len(names))))
    return lambda: rng.choices(names, cum_weights=weights)[0]


any_part = chooser([chr(0x4E00 + number) for number in range(PARTS)])
any_outer = chooser(list(operators))


def describe(leaves):
    if leaves == 1:
        return any_part()
    if rng.random() < 1 / 7:
        outer = any_outer()
        return operators[outer] + outer + describe(leaves - 1)
    if leaves == 3 and rng.random() < 0.15:
        return rng.choice("⿲⿳") + any_part() + any_part() + any_part()
    first = rng.randint(1, leaves - 1)
    return rng.choice("⿰⿰⿰⿱⿱") + describe(first) + describe(leaves - first)


for number in range(CHARACTERS):
    leaves = rng.choices([2, 3, 4, 5], [50, 25, 15, 10])[0]
    lines.append("char U+%X %s" % (0xF0000 + number, describe(leaves)))

sys.stdout.buffer.write("".join(line + "\n" for line in lines).encode())
