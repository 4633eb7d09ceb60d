// Has Python normalize and classify a manuscript, a line at a time.
import ./characters { Character, Reader }
import ./unicode_data { UnicodeData }

// The characters of each manuscript line so far, as Python normalized and classified them.
pub spec fn lines_read() -> [List<Character>] { Reader.read.calls.map(call => call.result else []) }

spec fn has_pythons_kinds(line: [Character]) -> Bool {
  every character in line { characters.was_classified(character.value, character.kind) }
}

// Every line of the manuscript was read, and each character has the kind that Python gave it.
pub spec fn was_read_in_full(manuscript: Str) -> Bool {
  UnicodeData.normalize.calls.map(call => call.args.text) == manuscript.lines()
    and lines_read().size == manuscript.lines().size
    and every line in lines_read() { has_pythons_kinds(line) }
}

pub fn read_lines(manuscript: Str) -> List<List<Character>> {
  claim was_read_in_full(manuscript) and result == lines_read()

  var lines = List<List<Character>>(), reader = Reader()
  for index, text in manuscript.lines() {
    invariant UnicodeData.normalize.calls.map(call => call.args.text) == manuscript.lines()[..index]
    invariant lines == lines_read() and lines.size == index
    invariant every value, kind in reader.kinds { characters.was_classified(value, kind) }
    invariant every line in lines { has_pythons_kinds(line) }

    line = reader.read(text)

    // Without this step and the invariants about kinds, a fresh search may not find their proof.
    prove has_pythons_kinds(line)
    lines.push(line)
  }

  lines
}
