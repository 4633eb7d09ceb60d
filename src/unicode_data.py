"""The Python side of unicode_data.stet."""
import functools
import itertools
import re
import unicodedata

from stet import Kind

# unicodedata has no syllabic categories, so the character's name stands in for them.
INDEPENDENT_VOWEL = re.compile(r"DEVANAGARI LETTER (VOCALIC .*|(SHORT |CANDRA )?[AEIOU]+[WY]?)")
MODIFIER = re.compile(r"DEVANAGARI SIGN ((INVERTED )?CANDRABINDU|ANUSVARA|VISARGA)")

# unicodedata takes quadratic time to put a run of marks in order, so it gets this much at a time.
PIECE_SIZE = 500

# The nukta and the virama, in the order that they're put in. Accents come after both.
NUKTA_AND_VIRAMA = {"\u093c": 0, "\u094d": 1}

# A nukta or a virama right after a character from outside the Devanagari block, whose own accents
# NFD never leaves before one. The look-behind comes last so that the search can skip to each nukta
# and virama. With it first, it's tried at every character, which takes three times as long.
MAY_FOLLOW_ACCENT = re.compile("[\u093c\u094d](?<=[^\u0900-\u097f].)")


def normalize(text):
    """Returns the text's NFD, except that a nukta or a virama comes before the accents on it.

    NFD puts a few accents first, such as U+1CD4, which would put the nukta or the virama at fault.
    The result depends only on the NFD, so canonically equivalent texts still share it.
    """
    decomposed = decompose(text)
    if not MAY_FOLLOW_ACCENT.search(decomposed):
        return decomposed

    # Reordering is slow, so it's kept to the few words that may need it.
    return " ".join(
        put_accents_last(word) if MAY_FOLLOW_ACCENT.search(word) else word
        for word in decomposed.split(" ")
    )


def decompose(text):
    """Returns the text's plain NFD."""
    pieces = (text[at:at + PIECE_SIZE] for at in range(0, len(text), PIECE_SIZE))
    decomposed = "".join(unicodedata.normalize("NFD", piece) for piece in pieces)
    if unicodedata.is_normalized("NFD", decomposed):
        return decomposed

    # Some marks are out of order across a cut. Canonical order is a stable sort of each run.
    runs = itertools.groupby(decomposed, key=lambda char: unicodedata.combining(char) == 0)
    return "".join(char for _, run in runs for char in sorted(run, key=unicodedata.combining))


def put_accents_last(word):
    """Sorts each run of combining marks, so that the accents follow any nukta and virama in it."""
    ordered, run, has_nukta_or_virama = [], [], False
    for char in word:
        # An accent with no combining class is only on a nukta or a virama if it was typed after one.
        if unicodedata.combining(char) or (has_nukta_or_virama and is_accent(char)):
            run.append(char)
            has_nukta_or_virama = has_nukta_or_virama or char in NUKTA_AND_VIRAMA
            continue

        # Any other character ends the run, and stays where it is.
        if run:
            ordered += sorted(run, key=place_in_run)
            run, has_nukta_or_virama = [], False
        ordered.append(char)

    return "".join(ordered + sorted(run, key=place_in_run))


def place_in_run(char):
    """All accents tie for last, so a stable sort keeps their order."""
    return NUKTA_AND_VIRAMA.get(char, len(NUKTA_AND_VIRAMA))


# Stet's Reader remembers the kinds that it asks for, but normalizing comes before that, and asks
# about the same few characters in word after word.
@functools.lru_cache
def is_accent(char):
    return classify(char) == Kind.accent


def classify(char):
    category = unicodedata.category(char)
    label = unicodedata.name(char, "")
    if char in " \t":
        return Kind.space
    if label in ("ZERO WIDTH JOINER", "ZERO WIDTH NON-JOINER"):
        return Kind.joiner
    if category in ("Cc", "Cf", "Zl", "Zp"):
        return Kind.invisible
    if category == "Nd":
        return Kind.digit
    if category.startswith("M"):
        return classify_mark(label)
    if INDEPENDENT_VOWEL.fullmatch(label):
        return Kind.vowel
    if label.startswith("DEVANAGARI LETTER "):
        return Kind.consonant
    return Kind.other


def classify_mark(label):
    if label.startswith("DEVANAGARI VOWEL SIGN "):
        return Kind.vowel_sign
    if label == "DEVANAGARI SIGN NUKTA":
        return Kind.nukta
    if label == "DEVANAGARI SIGN VIRAMA":
        return Kind.virama
    if MODIFIER.fullmatch(label):
        return Kind.modifier
    return Kind.accent


def name(char):
    return unicodedata.name(char, None)
