#!/usr/bin/env python3
"""Runs the built program, $PROGRAM, on very long manuscripts and on every Unicode character."""
import itertools
import re
import time
import unicodedata

from program import SAMPLE_TABLE, pages_of, run

UNSAFE = ("Cc", "Cf", "Zl", "Zp")  # The categories that a terminal may act on.


def run_bare(manuscript, timeout=None):
    """Returns the exit code, the braille and the fault list, after checking the pages' size."""
    code, braille, faults = run(manuscript, "--braille-only", timeout=timeout)
    pages = pages_of(braille)
    assert all(len(page) == 25 for page in pages[:-1]) and 1 <= len(pages[-1]) <= 25
    assert all(len(row) <= 40 for page in pages for row in page)
    return code, braille, faults


def test_long_book():
    sentence = "नेपाल एउटा सुन्दर देश हो, जहाँ २०८३ सालमा धेरै पर्यटकहरू आएका थिए। "
    code, braille, faults = run_bare((sentence * 5 + "\n") * 10_000 + "कििताब\n")
    assert code == 1 and faults.startswith("1 fault:\nline 10001, word 1 ")
    assert braille.count("⠝⠑⠏⠜⠇") == 50_000


def test_long_word():
    code, braille, faults = run_bare("क" * 500_000)
    assert (code, braille.count("⠅"), faults) == (0, 500_000, "")


def test_long_run_of_marks():
    code, _, faults = run_bare("क" + "\u094d" * 100_000 + "\u093c" * 100_000, timeout=30)
    assert code == 1 and faults.startswith("199,999 faults:\n")


def test_long_run_of_joiners_in_a_conjunct():
    joiners = "\u200d" * 100_000
    code, braille, faults = run_bare(f"क{joiners}\u094d{joiners}षमा", timeout=30)
    assert (code, braille) == (1, "⠟⠍⠜\n\f") and faults.startswith("200,000 faults:\n")


def seconds_for(manuscript):
    start = time.monotonic()
    run_bare(manuscript)
    return time.monotonic() - start


def test_no_run_is_slow():
    """A long run of one character and then of another costs about as much as any line of faults."""
    size = 20_000
    all_faults = "\x1b" * (2 * size)

    # U+0F73 isn't reordered itself, but decomposes into two marks that are.
    alphabet = "क१ \u093f\u093c\u094d\u0951\u200d\u0f73"
    limit = 3 * seconds_for(all_faults)
    for first, second in itertools.product(alphabet, repeat=2):
        manuscript = "क" + first * size + second * size
        if seconds_for(manuscript) > limit:
            # The machine may have got busier, so time the two side by side.
            ratio = min(seconds_for(manuscript) / seconds_for(all_faults) for _ in range(3))
            assert ratio <= 3, f"{first!a} and then {second!a} take {ratio:.0f} times as long"


def test_every_character():
    keys = re.findall(r"^cell (\S+)", SAMPLE_TABLE.read_text(encoding="utf-8"), re.MULTILINE)
    has_rule = {chr(int(key[2:], 16)) if key.startswith("U+") else key for key in keys}
    characters = [chr(code) for code in range(0x110000) if not 0xD800 <= code < 0xE000]
    manuscript = " ".join(characters)

    code, braille, faults = run_bare(manuscript)
    reported = [chr(int(code, 16)) for code in re.findall(r"no rule in the table: U\+(\w+)", faults)]
    normalized = unicodedata.normalize("NFD", manuscript)
    assert code == 1
    assert reported == [char for char in normalized if char not in has_rule and char not in " \t\n"]
    assert braille.count("⠻") == len(reported)
    assert {char for char in set(faults) if unicodedata.category(char) in UNSAFE} == {"\n"}
    assert run_bare(unicodedata.normalize("NFC", manuscript)) == (code, braille, faults)


def test_every_mark_typed_twice():
    """The few marks that decompose into several are left out, which README.md gives as a limit."""
    characters = (chr(code) for code in range(0x110000))
    marks = [char for char in characters if unicodedata.category(char).startswith("M")]
    marks = [mark for mark in marks if len(unicodedata.normalize("NFD", mark)) == 1]

    _, _, faults = run_bare("".join(f"क{mark}{mark}\n" for mark in marks))
    lines = re.findall(r"^line (\d+), [^:]*: doubled ", faults, re.MULTILINE)
    assert [int(line) for line in lines] == list(range(1, len(marks) + 1))


test_long_book()
test_long_word()
test_long_run_of_marks()
test_long_run_of_joiners_in_a_conjunct()
test_no_run_is_slow()
test_every_character()
test_every_mark_typed_twice()
