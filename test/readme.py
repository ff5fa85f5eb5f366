#!/usr/bin/env python3
"""Runs each `$` command in README.md with $PROGRAM, in order, and expects what's shown below it."""
import re
import subprocess
import textwrap
from pathlib import Path

# A command, with any text that it takes up to END, and then the lines of its output.
STEP = re.compile(r"^    \$ (.*<<END\n(?:.*\n)*?    END\n|.*\n)((?:    [^$].*\n)*)", re.MULTILINE)

steps = STEP.findall((Path(__file__).parent.parent / "README.md").read_text())
assert steps
for command, shown in steps:
    script = command.replace("\n    ", "\n").replace("out/thumbcrop", '"$PROGRAM"')
    printed = subprocess.check_output(script, shell=True, text=True)
    assert printed == textwrap.dedent(shown), (command, printed)
