// Turns text into normalized, classified characters. Manuscripts and tables are both read through
// here, so nothing later can tell two canonically equivalent texts apart.
import ./unicode_data { Kind, UnicodeData }

pub data Character { value: Char, kind: Kind }

// Remembers Python's answers, since a book uses the same hundred characters throughout.
pub type Reader { pub readonly kinds: Map<Char, Kind> }

pub fn Reader.new() -> Reader {
  claim result.kinds.is_empty()

  Reader { kinds: Map() }
}

pub spec fn was_classified(value: Char, kind: Kind) -> Bool {
  any UnicodeData.classify(asked) returned answer { asked == value and answer == kind }
}

pub fn Reader.read(edit self, text: Str) -> List<Character> {
  // The characters are those of Python's normal form of the text.
  claim UnicodeData.normalize.calls.size == 1
  claim any UnicodeData.normalize(asked) returned normal {
    asked == text and result.map(character => character.value) == normal.char_list()
  }

  // Each has the kind that Python gave for it, in this call or an earlier one.
  claim every character in result { @kinds.get(character.value) == character.kind }
  claim every value, kind in @kinds {
    (old @kinds).get(value) == kind or was_classified(value, kind)
  }

  UnicodeData.normalize(text).char_list().map(value => {
    Character { value, kind: @kinds.get_or_insert_by(value, () => UnicodeData.classify(value)) }
  })
}

pub fn Character.is_invisible(self) -> Bool { @kind is :joiner | :invisible }

// It's written on the character before it. The fault messages call such a character a sign.
pub fn Character.is_combining(self) -> Bool {
  @kind is :vowel_sign | :nukta | :virama | :modifier | :accent
}

// The kind of the last character before `at` that shows in print, if there is one.
pub fn visible_kind_before(line: [Character], at: Int) -> Kind? {
  require 0 <= at <= line.size
  claim (result is none) == every place in 0..at { line[place].kind is :joiner | :invisible }
  claim every place in 0..at {
    if line[place].kind is not (:joiner | :invisible)
        and every later in place + 1..at { line[later].kind is :joiner | :invisible } {
      result == line[place].kind
    }
  }

  line[..at].last_where(character => not character.is_invisible())?.kind
}

// The same, but it looks past accents too.
pub fn unaccented_kind_before(line: [Character], at: Int) -> Kind? {
  require 0 <= at <= line.size

  line[..at].last_where(each => each.kind is not (:accent | :joiner | :invisible))?.kind
}

// There's a virama before `at`, with only accents and invisible characters since. An accent that's
// typed before a virama is normalized to after it, so it can't be what ends a conjunct.
pub spec fn has_open_virama(line: [Character], at: Int) -> Bool {
  require 0 <= at <= line.size

  any virama in 0..at {
    line[virama].kind is :virama
      and every between in virama + 1..at { line[between].kind is :accent | :joiner | :invisible }
  }
}

pub fn follows_virama(line: [Character], at: Int) -> Bool {
  require 0 <= at <= line.size
  claim result == has_open_virama(line, at)

  unaccented_kind_before(line, at) == :virama
}
