#!/usr/bin/env python3
"""Runs the example in README.md with the built program, $PROGRAM, and checks what it prints."""
import re
import subprocess
import textwrap
from pathlib import Path

readme = (Path(__file__).resolve().parent.parent / "README.md").read_text()
example = readme.split("### An example\n")[1].split("\n## ")[0]
blocks = [textwrap.dedent(block) for block in re.findall(r"(?m)^    .*\n(?:\n?    .*\n)*", example)]
assert blocks and len(blocks) == 2 * example.count("That prints:")

for commands, shown in zip(blocks[::2], blocks[1::2]):
    script = 'twinpages() { "$PROGRAM" "$@"; }\n' + commands
    printed = subprocess.check_output(["sh", "-ec", script], text=True)
    assert printed == shown, f"{commands}printed:\n{printed}"
