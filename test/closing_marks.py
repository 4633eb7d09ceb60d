#!/usr/bin/env python3
"""Runs the built program, $PROGRAM, on long manuscripts that have many closing marks."""
import random

from program import BLANK, pages_of, run


def rows_of(manuscript, *options):
    """Returns the rows of a manuscript that has no faults, without any page numbers."""
    code, braille, _ = run(manuscript, "--braille-only", *options)
    assert code == 0
    pages = pages_of(braille)
    rows = [row for page in pages for row in (page[1:] if "--book" in options else page)]
    assert all(len(row) <= 40 for row in rows)
    return rows


def test_no_row_begins_with_a_mark(*options):
    """Some of the words are wider than a row, but each can be kept with its marks."""
    rng = random.Random(1)
    sizes = rng.choices([*range(1, 9)] * 10 + [*range(41, 90)], k=20_000)
    manuscript = " ".join("क" * size + " ।" * rng.randrange(4) for size in sizes)

    rows = rows_of(manuscript, *options)
    assert all(row.lstrip(BLANK).startswith("⠅") for row in rows)
    assert "".join(rows).replace(BLANK, "") == manuscript.translate(str.maketrans("क।", "⠅⠲", " "))


def test_long_run_of_marks(*options):
    """No row can hold them all, so they fill one after another."""
    rows = rows_of("क" + " ।" * 199_999, *options)
    assert rows == ["⠅" + (BLANK + "⠲") * 19] + [BLANK.join("⠲" * 20)] * 9_999


for options in ([], ["--book"]):
    test_no_row_begins_with_a_mark(*options)
    test_long_run_of_marks(*options)
