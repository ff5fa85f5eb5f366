#!/usr/bin/env python3
"""Runs a large catalog, with sides up to the limit, through $PROGRAM, and checks the rules."""
import csv
import os
import random
import re
import subprocess
from fractions import Fraction

ROWS = 200_000
MAX_SIDE = 2**31 - 1
HEADER = "name,width,height,orientation,mark_x,mark_y,mark_width,mark_height,box_width,box_height"


def make_row(rng):
    limit = rng.choice([8000, MAX_SIDE])
    sides = [rng.choice([1, limit] + [rng.randint(1, limit)] * 6) for _ in range(4)]
    width, height, box_width, box_height = sides
    orientation = rng.randint(1, 8)
    across, down = (width, height) if orientation <= 4 else (height, width)
    x, y = rng.randrange(across), rng.randrange(down)
    mark = (x, y, rng.randint(1, across - x), rng.randint(1, down - y))
    return (width, height, orientation, *mark, box_width, box_height)


def numbers(text):
    return [int(part) for part in re.split("[x+]", text)]


def lost_share(row, crop_text):
    """Turns the crop upright, which is the opposite of what the program does."""
    across, down, orientation, mark_x, mark_y, mark_width, mark_height = row[:7]
    width, height, x, y = numbers(crop_text)
    assert width >= 1 and height >= 1 and x + width <= across and y + height <= down, row
    if orientation >= 5:
        across, down, x, y, width, height = down, across, y, x, height, width
    if orientation in (2, 3, 6, 7):
        x = across - x - width
    if orientation in (3, 4, 7, 8):
        y = down - y - height
    columns = max(0, min(x + width, mark_x + mark_width) - max(x, mark_x))
    rows = max(0, min(y + height, mark_y + mark_height) - max(y, mark_y))
    return 1 - Fraction(columns * rows, mark_width * mark_height)


def can_hold_mark(row, size_text):
    across, down = row[:2] if row[2] <= 4 else row[1::-1]
    width, height = numbers(size_text)
    needed = max(Fraction(row[5], width), Fraction(row[6], height))
    return needed * width <= across and needed * height <= down


def run(command):
    output = subprocess.check_output([os.environ["PROGRAM"], command, "catalog.csv"], text=True)
    return list(csv.DictReader(output.splitlines()))


rng = random.Random(1)
catalog = [make_row(rng) for _ in range(ROWS)]
with open("catalog.csv", "w") as file:
    print(HEADER, file=file)
    for index, row in enumerate(catalog):
        print(index, *row, sep=",", file=file)

crops = run("crops")
assert len(crops) == ROWS
for row, made in zip(catalog, crops):
    lost = lost_share(row, made["crop"])
    assert lost == 0 or not can_hold_mark(row, made["size"]), row

order = []
for listed in run("stale"):
    index = int(listed["name"])
    row = catalog[index]
    assert listed["old_crop"] != listed["new_crop"] == crops[index]["crop"], row
    lost = lost_share(row, listed["old_crop"])
    assert lost >= lost_share(row, listed["new_crop"]), row
    order.append((-lost, index))

assert len(order) > ROWS // 10
assert all(above < below for above, below in zip(order, order[1:]))
