"""The Python side of unicode_data.stet."""
import re
import unicodedata

from stet import Kind

# unicodedata has no syllabic categories, so the character's name stands in for them.
INDEPENDENT_VOWEL = re.compile(r"DEVANAGARI LETTER (VOCALIC .*|(SHORT |CANDRA )?[AEIOU]+[WY]?)")
MODIFIER = re.compile(r"DEVANAGARI SIGN ((INVERTED )?CANDRABINDU|ANUSVARA|VISARGA)")


def normalize(text):
    return unicodedata.normalize("NFD", text)


def classify(char):
    category = unicodedata.category(char)
    label = unicodedata.name(char, "")
    if char in " \t":
        return Kind.space
    if label in ("ZERO WIDTH JOINER", "ZERO WIDTH NON-JOINER"):
        return Kind.joiner
    if category in ("Cc", "Cf", "Zl", "Zp"):
        return Kind.invisible
    if category == "Nd":
        return Kind.digit
    if category.startswith("M"):
        return classify_mark(label)
    if INDEPENDENT_VOWEL.fullmatch(label):
        return Kind.vowel
    if label.startswith("DEVANAGARI LETTER "):
        return Kind.consonant
    return Kind.other


def classify_mark(label):
    if label.startswith("DEVANAGARI VOWEL SIGN "):
        return Kind.vowel_sign
    if label == "DEVANAGARI SIGN NUKTA":
        return Kind.nukta
    if label == "DEVANAGARI SIGN VIRAMA":
        return Kind.virama
    if MODIFIER.fullmatch(label):
        return Kind.modifier
    return Kind.accent


def name(char):
    return unicodedata.name(char, None)
