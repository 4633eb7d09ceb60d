// Asks Python's unicodedata about text. unicode_data.py answers the port.

// The part that a character plays in a syllable.
pub type Kind =
  | consonant
  | vowel       // an independent vowel, such as इ
  | vowel_sign  // a dependent vowel, such as ि
  | nukta
  | virama
  | modifier   // candrabindu, anusvara or visarga
  | accent     // any other combining mark, in any script
  | joiner     // the zero width joiner or non-joiner
  | invisible  // any other control or format character
  | digit
  | space  // a space or a tab
  | other

pub port UnicodeData {
  // Returns the canonical decomposition (NFD), which canonically equivalent texts share, but with
  // every accent that's on a nukta or a virama after it. NFD puts a few, such as U+1CD4, before.
  normalize(text: Str) readonly -> Text

  classify(char: Char) readonly -> Kind

  // Returns none for a character that has no name, such as a control.
  name(char: Char) readonly -> Text?
}
