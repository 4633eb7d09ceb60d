#!/usr/bin/env python3
"""Runs the commands that README.md shows, with the built program, $PROGRAM, as tmp/main."""
import os
import re
import subprocess
from pathlib import Path

from program import PROJECT

README = (PROJECT / "README.md").read_text(encoding="utf-8")


def test_example_runs_as_shown():
    Path("tmp").mkdir()
    Path("tmp/main").symlink_to(os.environ["PROGRAM"])
    Path("tables").symlink_to((PROJECT / "tables").resolve())

    # Each command is followed by what it prints, as far as the next command or paragraph.
    steps = re.findall(r"^    \$ (.*)\n((?:    (?!\$ ).*\n|\n)*)", README, re.MULTILINE)
    assert len(steps) == README.count("    $ ") > 0
    for command, shown in steps:
        result = subprocess.run(command, shell=True, capture_output=True, timeout=60)

        # A terminal doesn't show the embosser's carriage returns or its last form feed.
        printed = result.stdout.decode().replace("\r\n", "\n").rstrip("\n\f")
        expected = re.sub(r"^    ", "", shown, flags=re.MULTILINE).rstrip("\n")
        assert (printed, result.stderr) == (expected, b""), command


test_example_runs_as_shown()
