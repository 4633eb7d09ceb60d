// What can be wrong at a place in a manuscript.

pub table Problem    | message: Str {
  no_rule            | "no rule in the table"
  doubled_vowel_sign | "doubled vowel sign"
  doubled_sign       | "doubled sign"
  second_vowel_sign  | "second vowel sign in one syllable"
  sign_on_vowel      | "sign that needs a consonant is on an independent vowel"
  sign_after_virama  | "sign after a virama"
  misplaced_sign     | "sign out of place"
  no_letter          | "sign with no letter to carry it"
  vowel_after_virama | "independent vowel after a virama"
  colon_for_visarga  | "colon in place of a visarga"
  stray_joiner       | "stray joiner"
  invisible          | "invisible character"
  too_wide           | "syllable or number is wider than a braille line, and isn't set"
}

// `at` counts the characters of the normalized manuscript line.
pub data Fault { at: Size, problem: Problem }

// A fault, in an editor's terms. Its place is a word and not a column, which normalizing can move.
pub data Finding {
  problem: Problem,
  line_number: Int,
  word_number: Int,
  character: Char,
  excerpt: Text,
}
