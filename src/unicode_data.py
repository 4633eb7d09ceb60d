"""The Python side of unicode_data.stet."""
import functools
import itertools
import re
import unicodedata

from stet import Kind

# unicodedata has no syllabic categories, so the character's name stands in for them.
INDEPENDENT_VOWEL = re.compile(r"DEVANAGARI LETTER (VOCALIC .*|(SHORT |CANDRA )?[AEIOU]+[WY]?)")
MODIFIER = re.compile(r"DEVANAGARI SIGN ((INVERTED )?CANDRABINDU|ANUSVARA|VISARGA)")

# unicodedata takes quadratic time to put a run of marks in order, so it gets this much at a time.
PIECE_SIZE = 500

# The nukta and the virama, in order. Devanagari's own accents are never left before one of them.
SIGN_ORDER = {"\u093c": 0, "\u094d": 1}
MAY_FOLLOW_ACCENT = re.compile("[\u093c\u094d](?<=[^\u0900-\u097f].)")


def normalize(text):
    decomposed = decompose(text)
    if not MAY_FOLLOW_ACCENT.search(decomposed):
        return decomposed

    # Reordering is slow, so it's kept to the few words that may need it.
    return " ".join(
        put_signs_first(word) if MAY_FOLLOW_ACCENT.search(word) else word
        for word in decomposed.split(" ")
    )


def decompose(text):
    pieces = (text[at:at + PIECE_SIZE] for at in range(0, len(text), PIECE_SIZE))
    decomposed = "".join(unicodedata.normalize("NFD", piece) for piece in pieces)
    if unicodedata.is_normalized("NFD", decomposed):
        return decomposed

    # Some marks are out of order across a cut. Canonical order is a stable sort of each run.
    runs = itertools.groupby(decomposed, key=lambda char: unicodedata.combining(char) == 0)
    return "".join(char for _, run in runs for char in sorted(run, key=unicodedata.combining))


def put_signs_first(text):
    """Puts each nukta and virama before the accents that are on it, which keep their order."""
    runs, has_sign = [[]], False
    for char in text:
        # An accent with no combining class is only on a sign if it was typed after one.
        if unicodedata.combining(char) or (has_sign and classify(char) == Kind.accent):
            runs[-1].append(char)
            has_sign = has_sign or char in SIGN_ORDER
        else:
            runs += [char], []
            has_sign = False

    for run in runs:
        run.sort(key=lambda char: SIGN_ORDER.get(char, len(SIGN_ORDER)))
    return "".join(itertools.chain.from_iterable(runs))


@functools.lru_cache
def classify(char):
    category = unicodedata.category(char)
    label = unicodedata.name(char, "")
    if char in " \t":
        return Kind.space
    if label in ("ZERO WIDTH JOINER", "ZERO WIDTH NON-JOINER"):
        return Kind.joiner
    if category in ("Cc", "Cf", "Zl", "Zp"):
        return Kind.invisible
    if category == "Nd":
        return Kind.digit
    if category.startswith("M"):
        return classify_mark(label)
    if INDEPENDENT_VOWEL.fullmatch(label):
        return Kind.vowel
    if label.startswith("DEVANAGARI LETTER "):
        return Kind.consonant
    return Kind.other


def classify_mark(label):
    if label.startswith("DEVANAGARI VOWEL SIGN "):
        return Kind.vowel_sign
    if label == "DEVANAGARI SIGN NUKTA":
        return Kind.nukta
    if label == "DEVANAGARI SIGN VIRAMA":
        return Kind.virama
    if MODIFIER.fullmatch(label):
        return Kind.modifier
    return Kind.accent


def name(char):
    return unicodedata.name(char, None)
