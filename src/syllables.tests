import unicode
import ./helpers { characters_of, one_of_each_kind, text_of, words_over }
import ./spelling

fn syllables_of(text: Str) -> Text {
  line = characters_of(text)
  split(line).map(span => text_of(line[span.start..span.end])).join("|")
}

test "signs stay with their letter" {
  expect syllables_of("") == ""
  expect syllables_of("नेपाल") == "ने|पा|ल"
  expect syllables_of("काठमाडौँ") == "का|ठ|मा|डौँ"
  expect syllables_of("आउँछ।") == "आ|उँ|छ|।"
  expect syllables_of("दुःख") == "दुः|ख"
}

test "a conjunct is one syllable, with or without a joiner" {
  expect syllables_of("स्त्री") == "स्त्री"
  expect syllables_of("राष्ट्रिय") == "रा|ष्ट्रि|य"
  expect syllables_of("गर्\u{200d}यो") == "ग|र्\u{200d}यो"
  expect syllables_of("सम्\u{200c}झना") == "स|म्\u{200c}झ|ना"
  expect syllables_of("छन्।") == "छ|न्|।"
}

test "a number is one syllable" { expect syllables_of("२०८३मा") == "२०८३|मा" }

test "a malformed syllable is kept together" {
  expect syllables_of("कििताब") == "किि|ता|ब"
  expect syllables_of("क\u{200b}ित") == "क\u{200b}ि|त"
  expect syllables_of("िकत") == "ि|क|त"
}

test "nothing joins across a space" { expect syllables_of("छन् त  ि१ २") == "छ|न्| |त| | |ि|१| |२" }

fn is_well_formed_or_doubled_accent(word: [Character], at: Int) -> Bool {
  problem = spelling.problem_at(word, at)
  problem is none or (problem == :doubled_sign and word[at].kind is :accent)
}

// Unicode's own rules (UAX 29) keep a conjunct together too, and owe nothing to this program's.
test "a word with no faults but doubled accents is never cut inside a grapheme cluster" {
  for word in words_over(characters_of(one_of_each_kind), 5) {
    if any at in 0..word.size { not is_well_formed_or_doubled_accent(word, at) } { continue }
    text = text_of(word)
    for span in split(word) {
      cut = text_of(word[..span.start]).size
      expect (text, unicode.grapheme_start(text, cut)) == (text, cut)
    }
  }
}
