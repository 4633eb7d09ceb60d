"""The Python side of unicode_data.stet."""
import itertools
import re
import unicodedata

from stet import Kind

# unicodedata has no syllabic categories, so the character's name stands in for them.
INDEPENDENT_VOWEL = re.compile(r"DEVANAGARI LETTER (VOCALIC .*|(SHORT |CANDRA )?[AEIOU]+[WY]?)")
MODIFIER = re.compile(r"DEVANAGARI SIGN ((INVERTED )?CANDRABINDU|ANUSVARA|VISARGA)")

# unicodedata takes quadratic time to put a run of marks in order, so it gets this much at a time.
PIECE_SIZE = 500


def normalize(text):
    pieces = (text[at:at + PIECE_SIZE] for at in range(0, len(text), PIECE_SIZE))
    decomposed = "".join(unicodedata.normalize("NFD", piece) for piece in pieces)
    if unicodedata.is_normalized("NFD", decomposed):
        return decomposed

    # Some marks are out of order across a cut. Canonical order is a stable sort of each run.
    runs = itertools.groupby(decomposed, key=lambda char: unicodedata.combining(char) == 0)
    return "".join(char for _, run in runs for char in sorted(run, key=unicodedata.combining))


def classify(char):
    category = unicodedata.category(char)
    label = unicodedata.name(char, "")
    if char in " \t":
        return Kind.space
    if label in ("ZERO WIDTH JOINER", "ZERO WIDTH NON-JOINER"):
        return Kind.joiner
    if category in ("Cc", "Cf", "Zl", "Zp"):
        return Kind.invisible
    if category == "Nd":
        return Kind.digit
    if category.startswith("M"):
        return classify_mark(label)
    if INDEPENDENT_VOWEL.fullmatch(label):
        return Kind.vowel
    if label.startswith("DEVANAGARI LETTER "):
        return Kind.consonant
    return Kind.other


def classify_mark(label):
    if label.startswith("DEVANAGARI VOWEL SIGN "):
        return Kind.vowel_sign
    if label == "DEVANAGARI SIGN NUKTA":
        return Kind.nukta
    if label == "DEVANAGARI SIGN VIRAMA":
        return Kind.virama
    if MODIFIER.fullmatch(label):
        return Kind.modifier
    return Kind.accent


def name(char):
    return unicodedata.name(char, None)
