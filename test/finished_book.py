#!/usr/bin/env python3
"""Runs the built program, $PROGRAM, with --book on a very long manuscript."""
import re

from program import BLANK, pages_of, run


def finished(manuscript, *options):
    """Returns the standard output and error of a book that has faults, from page 9990."""
    code, output, errors = run(manuscript, "--book", "--first-page", "9990", *options)
    assert code == 1
    return output, errors


def test_finished_book():
    """The three outputs of a long book agree, and so do its faults. It ends in one long paragraph."""
    sentence = "नेपाल एउटा सुन्दर देश हो, जहाँ २०८३ सालमा धेरै पर्यटकहरू आएका थिए।\n"
    chapter = "# देश\n" + ("## नाम\n" + sentence * 7 + "मेरो कििताब\n\n" + sentence * 2) * 5
    manuscript = chapter * 400 + sentence * 30_000

    braille, faults = finished(manuscript, "--braille-only")
    pages = pages_of(braille)
    assert all(2 <= len(page) <= 25 and all(len(row) <= 40 for row in page) for page in pages)
    assert braille.count("⠝⠑⠏⠜⠇") == 48_000
    digits = str.maketrans("1234567890", "⠁⠃⠉⠙⠑⠋⠛⠓⠊⠚")
    for number, page in enumerate(pages, 9990):
        assert page[0] == f"⠼{number}".translate(digits).rjust(40, BLANK)

    chart = " A1B'K2L@CIF/MSP\"E3H9O6R^DJG>NTQ,*5<-U8V.%[$+X!&;:4\\0Z7(_?W]#Y)="
    in_ascii = braille.translate(dict(enumerate(chart, 0x2800))).replace("\n", "\r\n")
    assert finished(manuscript, "--brf") == (in_ascii, faults)

    proof, _ = finished(manuscript)
    *sheets, listed = proof.split("\n\n")
    assert listed == faults and len(sheets) == len(pages)
    for number, (sheet, page) in enumerate(zip(sheets, pages), 9990):
        assert sheet.startswith(f"Page {number} of {9989 + len(pages)}\n")
        assert re.findall(r"^ *\d+ +[-\d]+[ !]*(.*)$", sheet, re.MULTILINE) == page

    places = re.findall(r"^line (\d+), word 2 \(page (\d+), row (\d+)\)", faults, re.MULTILINE)
    typed = [at for at, line in enumerate(manuscript.split("\n"), 1) if "कििताब" in line]
    assert faults.startswith("2,000 faults:\n") and [int(line) for line, _, _ in places] == typed
    assert all("⠅⠊⠊⠞⠜⠃" in pages[int(page) - 9990][int(row) - 1] for _, page, row in places)


def test_long_run_of_sections():
    """No page can hold the run, so it starts one, and each page takes twelve of its headings."""
    braille, _ = finished("कििताब\n" + "## नाम\n" * 240_000, "--braille-only")
    assert ["\n".join(page).count("⠝⠜⠍") for page in pages_of(braille)] == [0] + [12] * 20_000


test_finished_book()
test_long_run_of_sections()
