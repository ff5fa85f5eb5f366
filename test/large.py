#!/usr/bin/env python3
"""Runs a large catalog, with sides up to the limit, through $PROGRAM.

It checks the rules, and compares every row with a reference that calls neither Stet nor Go.
`main`, at the end, shows what each check takes from the ones before it.
"""
import csv
import itertools
import os
import random
import re
import subprocess
from collections import namedtuple
from fractions import Fraction

ROWS = 200_000
MAX_SIDE = 2**31 - 1
HEADER = "name,width,height,orientation,mark_x,mark_y,mark_width,mark_height,box_width,box_height"
COLUMNS = HEADER.split(",")

# The flip and the turn that set a picture upright, for each EXIF orientation.
TO_UPRIGHT = {
    1: ("no", "0"),
    2: ("yes", "0"),
    3: ("no", "180"),
    4: ("yes", "180"),
    5: ("yes", "270"),
    6: ("no", "90"),
    7: ("yes", "90"),
    8: ("no", "270"),
}

# A row's size, its old crop and its new one, as they should be printed.
Expected = namedtuple("Expected", "size old_crop new_crop")


def make_row(rng):
    limit = rng.choice([8000, MAX_SIDE])
    sides = [rng.choice([1, limit] + [rng.randint(1, limit)] * 6) for _ in range(4)]
    width, height, box_width, box_height = sides
    orientation = rng.randint(1, 8)
    across, down = (width, height) if orientation <= 4 else (height, width)
    x, y = rng.randrange(across), rng.randrange(down)
    mark = (x, y, rng.randint(1, across - x), rng.randint(1, down - y))
    return (width, height, orientation, *mark, box_width, box_height)


def extreme_rows():
    """Yields the least and greatest sides in every combination, marked at a corner or all over."""
    sides = [1, 2, 3, MAX_SIDE - 1, MAX_SIDE]
    for across, down, *box in itertools.product(sides, repeat=4):
        for orientation in range(1, 9):
            stored = (across, down) if orientation <= 4 else (down, across)
            for mark in [(0, 0, 1, 1), (across - 1, down - 1, 1, 1), (0, 0, across, down)]:
                yield (*stored, orientation, *mark, *box)


def numbers(text):
    return [int(part) for part in re.split("[x+]", text)]


def lost_share(row, crop_text):
    """Turns the crop upright, which is the opposite of what the program does."""
    across, down, orientation, mark_x, mark_y, mark_width, mark_height = row[:7]
    width, height, x, y = numbers(crop_text)
    assert width >= 1 and height >= 1 and x + width <= across and y + height <= down, row
    if orientation >= 5:
        across, down, x, y, width, height = down, across, y, x, height, width
    if orientation in (2, 3, 6, 7):
        x = across - x - width
    if orientation in (3, 4, 7, 8):
        y = down - y - height
    columns = max(0, min(x + width, mark_x + mark_width) - max(x, mark_x))
    rows = max(0, min(y + height, mark_y + mark_height) - max(y, mark_y))
    return 1 - Fraction(columns * rows, mark_width * mark_height)


def can_hold_mark(row, size_text):
    across, down = row[:2] if row[2] <= 4 else row[1::-1]
    width, height = numbers(size_text)
    needed = max(Fraction(row[5], width), Fraction(row[6], height))
    return needed * width <= across and needed * height <= down


def round_half_up(number):
    whole, rest = divmod(number.numerator, number.denominator)
    return whole + (2 * rest >= number.denominator)


def fit(shape, bounds):
    scale = min(Fraction(bound, side) for bound, side in zip(bounds, shape))
    return [max(1, round_half_up(scale * side)) for side in shape]


def reference(row):
    orientation, mark_x, mark_y, mark_width, mark_height, *box = row[2:]
    across, down = upright = row[:2] if orientation <= 4 else row[1::-1]
    size = box if box[0] <= across and box[1] <= down else fit(box, upright)
    width, height = fit(size, upright)
    left = max(0, min((2 * mark_x + mark_width - width) // 2, across - width))
    top = max(0, min((2 * mark_y + mark_height - height) // 2, down - height))

    # The old module always counts from the top left, and the file may start at another corner.
    x = across - left - width if orientation in (2, 3, 6, 7) else left
    y = down - top - height if orientation in (3, 4, 7, 8) else top
    form = "{0}x{1}+{2}+{3}" if orientation <= 4 else "{1}x{0}+{3}+{2}"
    old_crop, new_crop = form.format(width, height, left, top), form.format(width, height, x, y)
    return Expected(f"{size[0]}x{size[1]}", old_crop, new_crop)


def on_block(row, crop_text, block):
    if not block:
        return crop_text
    width, height, x, y = numbers(crop_text)
    moved = f"{width}x{height}+{x // block * block}+{y // block * block}"
    return moved if lost_share(row, moved) <= lost_share(row, crop_text) else crop_text


def percent(share):
    hundredths = round_half_up(share * 10_000)
    if 0 < share < 1:
        hundredths = max(1, min(hundredths, 9_999))
    return f"{hundredths // 100}.{hundredths % 100:02}"


def write_csv(path, header, rows, line_end="\n"):
    with open(path, "w", newline="") as file:
        writer = csv.writer(file, lineterminator=line_end)
        writer.writerow(header)
        writer.writerows(rows)


def run(*arguments, output="output.csv"):
    """Returns the lines that the program prints, and leaves them in the file `output`."""
    with open(output, "w") as file:
        subprocess.run([os.environ["PROGRAM"], *arguments], stdout=file, check=True)
    with open(output, newline="") as file:
        return list(csv.DictReader(file))


def cells_of(line):
    return list(line.values())


def index_of(line):
    """Each row is named after its index in the catalog."""
    return int(line["name"])


def check_crops(path, catalog, expected):
    crops = run("crops", path)
    assert len(crops) == len(catalog)
    for index, (row, line) in enumerate(zip(catalog, crops)):
        lost = lost_share(row, line["crop"])
        assert lost == 0 or not can_hold_mark(row, line["size"]), row

        size, _, new_crop = expected[index]
        cells = [str(index), new_crop, *TO_UPRIGHT[row[2]], size, percent(lost)]
        assert cells_of(line) == cells, (row, line, cells)

    return crops


def check_stale(path, catalog, expected, crops):
    """Every thumbnail whose crop has changed is listed once, worst first, and no other is."""
    stale = run("stale", path)
    order = []
    for line in stale:
        index = index_of(line)
        row = catalog[index]
        assert line["old_crop"] != line["new_crop"] == crops[index]["crop"], row
        lost = lost_share(row, line["old_crop"])
        assert lost >= lost_share(row, line["new_crop"]), row
        order.append((-lost, index))

        size, old_crop, new_crop = expected[index]
        cells = [str(index), size, old_crop, percent(lost), new_crop, crops[index]["lost_percent"]]
        assert cells_of(line) == cells, (row, line, cells)

    assert len(order) > ROWS // 10
    assert all(above < below for above, below in zip(order, order[1:]))

    changed = [index for index, each in enumerate(expected) if each.old_crop != each.new_crop]
    assert sorted(map(index_of, stale)) == changed
    return stale


def check_batch(path, crops, stale):
    """A batch has the same thumbnails in the same order, with the cells that `crops` gave them."""
    batch = run("batch", path)
    assert [cells_of(line) for line in batch] == [
        [str(index + 1), *cells_of(crops[index])[:5]] for index in map(index_of, stale)
    ]
    return batch


def check_gains(path, catalog, expected, batch):
    def is_gain(line):
        row, old_crop = catalog[index_of(line)], expected[index_of(line)].old_crop
        return lost_share(row, line["crop"]) < lost_share(row, old_crop)

    gains = list(filter(is_gain, batch))
    assert 1000 < len(gains) < len(batch)
    assert run("batch", path, "--gains-only") == gains
    assert run("batch", path, "--gains-only", "--limit", "1000") == gains[:1000]


def check_record(path, done, still_stale):
    """Once some lines are recorded, just the others are listed. Returns the new catalog's path."""
    write_csv("done.csv", done[0].keys(), map(cells_of, done), line_end="\r\n")
    run("record", path, "done.csv", output="recorded.csv")
    assert run("stale", "recorded.csv") == still_stale
    return "recorded.csv"


def check_pin(path, catalog, expected, remade, still_stale):
    """Pinning gives the rows that weren't remade their old crops, and the same ones are listed."""
    pinned = run("pin", path)
    assert len(pinned) == len(catalog)
    for index, (row, line) in enumerate(zip(catalog, pinned)):
        size, old_crop, new_crop = expected[index]
        record = [new_crop if index in remade else old_crop, *TO_UPRIGHT[row[2]], size]
        assert cells_of(line) == [str(index), *map(str, row), *record], (row, line)

    write_csv("pinned.csv", pinned[0].keys(), map(cells_of, pinned), line_end="\r\n")
    assert run("stale", "pinned.csv") == still_stale


def check_blocks(catalog, expected, crops, blocks):
    """`blocks` has a cell for some of the rows. Their old crops stay where they were."""
    rows = [(index, *catalog[index], block) for index, block in blocks.items()]
    write_csv("blocks.csv", [*COLUMNS, "jpeg_block"], rows)

    on_blocks = {
        index: on_block(catalog[index], expected[index].new_crop, block)
        for index, block in blocks.items()
    }
    assert sum(crop != expected[index].new_crop for index, crop in on_blocks.items()) > 1000
    assert run("crops", "blocks.csv") == [
        {**crops[index], "crop": crop} for index, crop in on_blocks.items()
    ]

    stale = run("stale", "blocks.csv")
    assert sorted((index_of(line), line["old_crop"], line["new_crop"]) for line in stale) == [
        (index, expected[index].old_crop, crop)
        for index, crop in on_blocks.items()
        if crop != expected[index].old_crop
    ]


def main():
    rng = random.Random(1)
    catalog = [make_row(rng) for _ in range(ROWS)] + list(extreme_rows())
    expected = [reference(row) for row in catalog]
    path = "catalog.csv"
    write_csv(path, COLUMNS, [(index, *row) for index, row in enumerate(catalog)])

    crops = check_crops(path, catalog, expected)
    stale = check_stale(path, catalog, expected, crops)
    batch = check_batch(path, crops, stale)
    check_gains(path, catalog, expected, batch)

    # Half of the batch is made again, in any order.
    done = rng.sample(batch, len(batch) // 2)
    remade = set(map(index_of, done))
    still_stale = [line for line in stale if index_of(line) not in remade]
    recorded_path = check_record(path, done, still_stale)
    check_pin(recorded_path, catalog, expected, remade, still_stale)

    # Every seventh row is given a block, or an empty cell.
    sample = range(0, len(catalog), 7)
    blocks = {index: rng.choice(["", 8, 16, 64, rng.randint(1, 64)]) for index in sample}
    check_blocks(catalog, expected, crops, blocks)


main()
