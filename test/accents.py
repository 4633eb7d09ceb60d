#!/usr/bin/env python3
"""Runs the built program, $PROGRAM, with each of Unicode's accents on a virama and on a nukta."""
import re
import unicodedata
from pathlib import Path

from program import SAMPLE_TABLE, run

UDATTA = "\u0951"

# The accent goes in place of the @. The first words are right, and the others are misspelled.
RIGHT = "सत्@य क्@षमा छन्@ ज़@ई ज़@्य ज़्@य ज्@़य ज़@:ख"
WRONG = "र्@इ ज़@ि क्@ं क्@@ष ज़@@ क्@्ष ज़@़ का्@ ्@क क्@\u200dष"


def is_accent(char):
    """A mark that decomposes is left out, since it's its parts that are set."""
    is_sign = re.match(r"DEVANAGARI (VOWEL )?SIGN ", unicodedata.name(char, ""))
    is_mark = unicodedata.category(char).startswith("M")
    return is_mark and not is_sign and unicodedata.is_normalized("NFD", char)


ACCENTS = [chr(code) for code in range(0x110000) if is_accent(chr(code))]


def set_with(accents, words, cells):
    """Sets the words with each accent in turn, and returns the braille and each fault's problem."""
    rules = "".join(f"cell U+{ord(accent):04X} {cells}\n" for accent in ACCENTS if cells)
    Path("house").write_text(SAMPLE_TABLE.read_text(encoding="utf-8") + rules, encoding="utf-8")
    manuscript = "".join(words.replace("@", accent) + "\n" for accent in accents)
    code, braille, fault_list = run(manuscript, "--braille-only", table="house")
    faults = re.findall(r"^line .*(?=: U\+)", fault_list, re.MULTILINE)
    assert code == (1 if faults else 0)
    return braille, faults


def test_every_accent_is_like_the_udatta():
    for cells in ("none", "45", None):
        for words in (RIGHT, WRONG):
            braille, faults = set_with(ACCENTS, words, cells)
            assert (braille, faults) == set_with(UDATTA * len(ACCENTS), words, cells)
            assert (not faults) == (words == RIGHT and cells is not None)


def test_typed_before_the_sign():
    """An accent with no combining class stays where it was typed, so it isn't on the sign."""
    _, faults = set_with(ACCENTS, "सत@्य ज@़ई", "none")
    fixed = [at for at, accent in enumerate(ACCENTS, 1) if unicodedata.combining(accent) == 0]
    assert [int(re.search(r"\d+", fault)[0]) for fault in faults] == sorted(fixed * 2)
    assert all(fault.endswith("sign out of place") for fault in faults)


test_every_accent_is_like_the_udatta()
test_typed_before_the_sign()
