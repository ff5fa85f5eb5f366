#!/usr/bin/env python3
"""Records a million lines with $PROGRAM, which should take seconds, and checks every row."""
import os
import random
import subprocess

ROWS = 1_000_000
HEADER = "name,width,height,orientation,mark_x,mark_y,mark_width,mark_height,box_width,box_height"


def cells(row):
    return f"{row}.jpg,4000,3000,3,0,0,100,100,200,200"


def record(row):
    return f"3000x3000+{row}+0,no,180,200x200"


rows = range(1, ROWS + 1)
with open("catalog.csv", "w") as file:
    print(HEADER, *map(cells, rows), sep="\n", file=file)

with open("done.csv", "w") as file:
    lines = (f"{row},{row}.jpg,{record(row)}" for row in random.Random(1).sample(rows, ROWS))
    print("row,name,crop,flip,turn,size", *lines, sep="\n", file=file)

command = [os.environ["PROGRAM"], "record", "catalog.csv", "done.csv"]
header, *printed = subprocess.check_output(command, text=True, timeout=60).splitlines()
assert header == f"{HEADER},made_crop,made_flip,made_turn,made_size"
assert printed == [f"{cells(row)},{record(row)}" for row in rows]
