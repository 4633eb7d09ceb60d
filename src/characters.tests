// These tests call the real Python.
import random
import unicode
import ./helpers { characters_of, text_of }

fn kinds_of(text: Str) -> List<Kind> { characters_of(text).map(character => character.kind) }

// The ranges are those of Unicode's IndicSyllabicCategory.txt.
table kind_in_standard(code: u32) -> Kind {
  0x900..=0x903 => :modifier
  0x904..=0x914 or 0x960..=0x961 or 0x972..=0x977 => :vowel
  0x915..=0x939 or 0x958..=0x95f or 0x978..=0x97f => :consonant
  0x93a..=0x93b or 0x93e..=0x94c or 0x94e..=0x94f or 0x955..=0x957 => :vowel_sign
  0x962..=0x963 => :vowel_sign
  0x93c         => :nukta
  0x94d         => :virama
  0x951..=0x954 => :accent
  0x966..=0x96f => :digit
  else          => :other
}

test "every character of the Devanagari block has the standard's kind" {
  for code in 0x900..0x980 {
    char = Char.of(u32(code)) else panic("the block has no surrogates")
    expect (code, UnicodeData.classify(char)) == (code, kind_in_standard(u32(code)))
  }
}

test "characters from outside the block are classified too" {
  expect kinds_of(" \t7") == [:space, :space, :digit]
  expect kinds_of("\u{200c}\u{200d}") == [:joiner, :joiner]
  expect kinds_of("\u{200b}\u{ad}\0\r\u{2028}").all(kind => kind is :invisible)
  expect kinds_of("é\u{a0}\u{10ffff}") == [:other, :accent, :other, :other]
}

test "equivalent spellings are read as the same characters" {
  expect characters_of("\u{95b}") == characters_of("ज\u{93c}")
  expect characters_of("\u{929}\u{94d}") == characters_of("न\u{94d}\u{93c}")
}

type DevanagariOffset = u32 where it < 0x80

test "text from the Devanagari block is normalized to plain NFD" (offsets: List<DevanagariOffset>) {
  var text = ""
  for offset in offsets {
    text.push_char(Char.of(0x900 + offset) else panic("it's in the block"))
  }

  expect text_of(characters_of(text)) == unicode.nfd(text)
}

test "unlike in NFD, a virama or a nukta comes before every accent on it" {
  sign = each("\u{93c}", "\u{94d}")
  typed = each("क{sign}\u{1cd4}", "क\u{1cd4}{sign}")
  expect unicode.nfd(typed) == "क\u{1cd4}{sign}"
  expect UnicodeData.normalize(typed) == "क{sign}\u{1cd4}"
}

// The glue cuts a long line into pieces. U+0951 and U+0953 tie, so they have to stay as they were.
test "a long line is normalized as a whole" (seed: u64) {
  var rng = random.new(seed), text = ""
  alphabet = "कि\u{958}\u{f73}\u{93c}\u{94d}\u{951}\u{952}\u{953}".char_list()
  first = rng.below(4)  // Without the first three, it's all one run of marks.
  for _ in 0..rng.below(2000) {
    text.push_char(rng.choice(alphabet[first..]) else panic("there are some"))
  }

  expect UnicodeData.normalize(text) == unicode.nfd(text)
}

expect UnicodeData.name('\u{200d}') == "ZERO WIDTH JOINER"
expect UnicodeData.name('\0') is none

// Lines are cut before they're normalized, so equivalent manuscripts need equivalent lines.
test "normalizing never moves anything across a line end or a byte-order mark" {
  marks = ["\u{951}", "\u{94d}", "\u{93c}", "\u{958}"]
  edge = each("\n", "\r\n", "\r", "\u{feff}")
  for before in marks {
    for after in marks {
      for text in ["{before}{edge}{after}", "{edge}{before}{after}"] {
        expect UnicodeData.normalize(text).lines().map(line => copy line)
          == text.lines().map(line => UnicodeData.normalize(line))
      }
    }
  }
}
