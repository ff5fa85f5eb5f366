#!/usr/bin/env python3
"""Runs a large catalog, with sides up to the limit, through $PROGRAM.

It checks the rules, and compares every row with a reference that calls neither Stet nor Go.
"""
import csv
import itertools
import os
import random
import re
import subprocess
from fractions import Fraction

ROWS = 200_000
MAX_SIDE = 2**31 - 1
HEADER = "name,width,height,orientation,mark_x,mark_y,mark_width,mark_height,box_width,box_height"

# The flip and the turn that set a picture upright, for each EXIF orientation.
TO_UPRIGHT = {
    1: ("no", "0"),
    2: ("yes", "0"),
    3: ("no", "180"),
    4: ("yes", "180"),
    5: ("yes", "270"),
    6: ("no", "90"),
    7: ("yes", "90"),
    8: ("no", "270"),
}


def make_row(rng):
    limit = rng.choice([8000, MAX_SIDE])
    sides = [rng.choice([1, limit] + [rng.randint(1, limit)] * 6) for _ in range(4)]
    width, height, box_width, box_height = sides
    orientation = rng.randint(1, 8)
    across, down = (width, height) if orientation <= 4 else (height, width)
    x, y = rng.randrange(across), rng.randrange(down)
    mark = (x, y, rng.randint(1, across - x), rng.randint(1, down - y))
    return (width, height, orientation, *mark, box_width, box_height)


def extreme_rows():
    """Yields the least and greatest sides in every combination, marked at a corner or all over."""
    sides = [1, 2, 3, MAX_SIDE - 1, MAX_SIDE]
    for across, down, *box in itertools.product(sides, repeat=4):
        for orientation in range(1, 9):
            stored = (across, down) if orientation <= 4 else (down, across)
            for mark in [(0, 0, 1, 1), (across - 1, down - 1, 1, 1), (0, 0, across, down)]:
                yield (*stored, orientation, *mark, *box)


def numbers(text):
    return [int(part) for part in re.split("[x+]", text)]


def lost_share(row, crop_text):
    """Turns the crop upright, which is the opposite of what the program does."""
    across, down, orientation, mark_x, mark_y, mark_width, mark_height = row[:7]
    width, height, x, y = numbers(crop_text)
    assert width >= 1 and height >= 1 and x + width <= across and y + height <= down, row
    if orientation >= 5:
        across, down, x, y, width, height = down, across, y, x, height, width
    if orientation in (2, 3, 6, 7):
        x = across - x - width
    if orientation in (3, 4, 7, 8):
        y = down - y - height
    columns = max(0, min(x + width, mark_x + mark_width) - max(x, mark_x))
    rows = max(0, min(y + height, mark_y + mark_height) - max(y, mark_y))
    return 1 - Fraction(columns * rows, mark_width * mark_height)


def can_hold_mark(row, size_text):
    across, down = row[:2] if row[2] <= 4 else row[1::-1]
    width, height = numbers(size_text)
    needed = max(Fraction(row[5], width), Fraction(row[6], height))
    return needed * width <= across and needed * height <= down


def round_half_up(number):
    whole, rest = divmod(number.numerator, number.denominator)
    return whole + (2 * rest >= number.denominator)


def fit(shape, bounds):
    scale = min(Fraction(bound, side) for bound, side in zip(bounds, shape))
    return [max(1, round_half_up(scale * side)) for side in shape]


def reference(row):
    """Returns a row's size, its old crop and its new one, as they should be printed."""
    orientation, mark_x, mark_y, mark_width, mark_height, *box = row[2:]
    across, down = upright = row[:2] if orientation <= 4 else row[1::-1]
    size = box if box[0] <= across and box[1] <= down else fit(box, upright)
    width, height = fit(size, upright)
    left = max(0, min((2 * mark_x + mark_width - width) // 2, across - width))
    top = max(0, min((2 * mark_y + mark_height - height) // 2, down - height))

    # The old module always counts from the top left, and the file may start at another corner.
    x = across - left - width if orientation in (2, 3, 6, 7) else left
    y = down - top - height if orientation in (3, 4, 7, 8) else top
    form = "{0}x{1}+{2}+{3}" if orientation <= 4 else "{1}x{0}+{3}+{2}"
    old_crop, new_crop = form.format(width, height, left, top), form.format(width, height, x, y)
    return f"{size[0]}x{size[1]}", old_crop, new_crop


def on_block(row, crop_text, block):
    if not block:
        return crop_text
    width, height, x, y = numbers(crop_text)
    moved = f"{width}x{height}+{x // block * block}+{y // block * block}"
    return moved if lost_share(row, moved) <= lost_share(row, crop_text) else crop_text


def percent(share):
    hundredths = round_half_up(share * 10_000)
    if 0 < share < 1:
        hundredths = max(1, min(hundredths, 9_999))
    return f"{hundredths // 100}.{hundredths % 100:02}"


def run(command, *options, file="catalog.csv"):
    output = subprocess.check_output([os.environ["PROGRAM"], command, file, *options], text=True)
    return list(csv.DictReader(output.splitlines()))


rng = random.Random(1)
catalog = [make_row(rng) for _ in range(ROWS)] + list(extreme_rows())
expected = [reference(row) for row in catalog]
with open("catalog.csv", "w") as file:
    print(HEADER, file=file)
    for index, row in enumerate(catalog):
        print(index, *row, sep=",", file=file)

crops = run("crops")
assert len(crops) == len(catalog)
for index, (row, made) in enumerate(zip(catalog, crops)):
    lost = lost_share(row, made["crop"])
    assert lost == 0 or not can_hold_mark(row, made["size"]), row

    size, _, new_crop = expected[index]
    cells = [str(index), new_crop, *TO_UPRIGHT[row[2]], size, percent(lost)]
    assert list(made.values()) == cells, (row, made, cells)

order = []
stale = run("stale")
for listed in stale:
    index = int(listed["name"])
    row = catalog[index]
    assert listed["old_crop"] != listed["new_crop"] == crops[index]["crop"], row
    lost = lost_share(row, listed["old_crop"])
    assert lost >= lost_share(row, listed["new_crop"]), row
    order.append((-lost, index))

    size, old_crop, new_crop = expected[index]
    cells = [str(index), size, old_crop, percent(lost), new_crop, crops[index]["lost_percent"]]
    assert list(listed.values()) == cells, (row, listed, cells)

assert len(order) > ROWS // 10
assert all(above < below for above, below in zip(order, order[1:]))

# Every thumbnail whose crop has changed is listed once, and no other is.
changed = [index for index, (_, old_crop, new_crop) in enumerate(expected) if old_crop != new_crop]
assert sorted(index for _, index in order) == changed

# A batch has the same thumbnails in the same order, with the cells that `crops` gave them.
ranked = [index for _, index in order]
batch = run("batch")
assert [list(line.values()) for line in batch] == [
    [str(index + 1), *list(crops[index].values())[:5]] for index in ranked
]

gains = [
    line
    for line, (minus_lost, index) in zip(batch, order)
    if lost_share(catalog[index], line["crop"]) < -minus_lost
]
assert 1000 < len(gains) < len(batch)
assert run("batch", "--gains-only") == gains
assert run("batch", "--gains-only", "--limit", "1000") == gains[:1000]

# Once half of the batch is recorded, in any order, just the other half is listed.
done = rng.sample(batch, len(batch) // 2)
with open("done.csv", "w") as file:
    writer = csv.DictWriter(file, batch[0].keys())
    writer.writeheader()
    writer.writerows(done)

with open("recorded.csv", "w") as file:
    command = [os.environ["PROGRAM"], "record", "catalog.csv", "done.csv"]
    subprocess.run(command, stdout=file, check=True)

made = {line["name"] for line in done}
assert run("stale", file="recorded.csv") == [line for line in stale if line["name"] not in made]

# Pinning gives all the other rows their old crops, and the same half is still listed.
pinned = run("pin", file="recorded.csv")
assert len(pinned) == len(catalog)
for index, (row, line) in enumerate(zip(catalog, pinned)):
    size, old_crop, new_crop = expected[index]
    record = [new_crop if str(index) in made else old_crop, *TO_UPRIGHT[row[2]], size]
    assert list(line.values()) == [str(index), *map(str, row), *record], (row, line)

with open("pinned.csv", "w") as file:
    writer = csv.DictWriter(file, pinned[0].keys())
    writer.writeheader()
    writer.writerows(pinned)

assert run("stale", file="pinned.csv") == [line for line in stale if line["name"] not in made]

# Every seventh row is given a block, or an empty cell. The old crops stay where they were.
sample = range(0, len(catalog), 7)
blocks = {index: rng.choice(["", 8, 16, 64, rng.randint(1, 64)]) for index in sample}
with open("blocks.csv", "w") as file:
    print(HEADER, "jpeg_block", sep=",", file=file)
    for index, block in blocks.items():
        print(index, *catalog[index], block, sep=",", file=file)

on_blocks = {index: on_block(catalog[index], expected[index][2], blocks[index]) for index in blocks}
assert sum(crop != expected[index][2] for index, crop in on_blocks.items()) > 1000
assert run("crops", file="blocks.csv") == [
    {**crops[index], "crop": crop} for index, crop in on_blocks.items()
]

listed = run("stale", file="blocks.csv")
assert sorted((int(line["name"]), line["old_crop"], line["new_crop"]) for line in listed) == [
    (index, expected[index][1], crop)
    for index, crop in on_blocks.items()
    if crop != expected[index][1]
]
