// The printing house's rules, and the file that they're read from. README.md gives its format.
import ./braille { Cell }
import ./characters { Character, Reader }
import ./reordering { Pattern }
import ./syllables
import ./unicode_data { Kind }

pub type HouseTable {
  pub readonly cells: Map<List<Character>, List<Cell>> = Map(),
  pub readonly longest_key: Size = 0,
  pub readonly reorderings: List<reordering.Rule> = [],
  insertions: List<Insertion> = [],

  // Stands in the braille for what couldn't be transcribed.
  pub readonly fault_mark: Cell,
}
  claim every key, _ in @cells { key.size <= @longest_key }

// A joiner, an accent or an invisible character is silent if its own rule prints nothing.
pub fn HouseTable.is_silent(self, character: Character) -> Bool {
  character.kind is :joiner | :accent | :invisible
    and @cells.get([character]) is some(cells)
    and cells.is_empty()
}

// Cells that print has no character for, such as the number sign. They go at the start of a
// syllable that begins with `before`, if it follows `after`, or wherever it is if that's none.
data Insertion { cells: List<Cell>, after: Kind?, before: Kind }

// The kinds that a syllable follows, if this is the one before it. A nukta is part of its
// consonant.
spec fn counts_as(previous: Kind) -> [Kind] {
  if previous is :nukta { [:nukta, :consonant] } else { [previous] }
}

spec fn Insertion.applies(self, previous: Kind, first: Kind) -> Bool {
  @before == first and if @after is some(kind) { counts_as(previous).has(kind) }
}

// The cells of the first insertion that applies to a syllable that begins with `first`.
pub fn HouseTable.inserted_cells(self, previous: Kind, first: Kind) -> List<Cell> {
  claim match @insertions.find_where(each => each.applies(previous, first)) {
    some(at) => result == @insertions[at].cells
    none => result.is_empty()
  }

  insertion = @insertions.first_where(each => {
    each.before == first
      and (each.after is none
        or each.after == previous
        or (each.after == :consonant and previous is :nukta))
  })

  insertion?.cells else []
}

pub table Mistake   | message: Str {
  unknown_rule      | "expected a cell, reorder, insert or fault-mark rule"
  bad_dots          | "expected dots from 1 to 6, as in 13 or 5-1235, or 0 for a blank cell, or none"
  bad_code_point    | "expected code points, as in U+200D or U+0930,U+094D"
  never_matches     | "these characters aren't within one syllable, so the rule would never apply"
  second_rule       | "there's already a rule for these characters, or for an equivalent spelling"
  unknown_kind      | "expected a kind of character, such as consonant, vowel or digit"
  unknown_pattern   | "expected a kind of character, or characters that have a cell rule above"
  bad_order         | "expected `->` and then each position once, as in `consonant virama -> 2 1`"
  bad_fault_mark    | "the fault mark has to be one cell that isn't blank"
  second_fault_mark | "there's already a fault mark"
}

pub type TableError = on_line(Int, Mistake) | no_fault_mark

pub fn parse(source: Str) -> HouseTable {
  // A reader can feel the fault mark.
  claim if succeeds { result.fault_mark != braille.blank }

  var house = HouseTable { fault_mark: braille.blank }, reader = Reader()
  for index, line in source.lines() {
    words = line.words().list()
    rule = words[..words.find("#") else words.size]
    house.add_rule(rule, edit reader) catch mistake { fail TableError.on_line(index + 1, mistake) }
  }

  if house.fault_mark == braille.blank { fail TableError.no_fault_mark }
  house
}

fn HouseTable.add_rule(edit self, words: [Str], edit reader: Reader) {
  match words {
    [] => {}
    ["cell", key, dots] => @add_cells(parse_key(key, edit reader), parse_dots(dots))
    ["reorder", ..] => @reorderings.push(@parse_reordering(words[1..], edit reader))
    ["insert", dots, "before", kind] => @add_insertion(dots, none, parse_kind(kind))
    ["insert", dots, "between", a, b] => @add_insertion(dots, parse_kind(a), parse_kind(b))
    ["fault-mark", dots] => @set_fault_mark(parse_dots(dots))
    else => fail Mistake.unknown_rule
  }
}

fn HouseTable.add_cells(edit self, take key: List<Character>, take cells: List<Cell>) {
  if @cells.has(key) { fail Mistake.second_rule }
  @longest_key = max(@longest_key, key.size)
  @cells[key] = cells
}

fn HouseTable.add_insertion(edit self, dots: Str, after: Kind?, before: Kind) {
  @insertions.push(Insertion { cells: parse_dots(dots), after, before })
}

fn HouseTable.set_fault_mark(edit self, cells: [Cell]) {
  if @fault_mark != braille.blank { fail Mistake.second_fault_mark }
  if cells.size != 1 or cells[0] == braille.blank { fail Mistake.bad_fault_mark }
  @fault_mark = cells[0]
}

fn HouseTable.parse_reordering(self, words: [Str], edit reader: Reader) -> reordering.Rule {
  arrow = words.find("->") else fail Mistake.bad_order
  patterns = words[..arrow].map(word => @parse_pattern(word, edit reader))
  order = words[arrow + 1..].map(word => (word.parse_digits(10) else fail Mistake.bad_order) - 1)
  reordering.Rule.of(patterns, order) else fail Mistake.bad_order
}

fn HouseTable.parse_pattern(self, word: Str, edit reader: Reader) -> Pattern {
  if Kind.from_name(word) is some(kind) { return :of_kind(kind) }
  key = parse_key(word, edit reader) catch :never_matches { fail Mistake.unknown_pattern }
  if not @cells.has(key) { fail Mistake.unknown_pattern }
  :exactly(key)
}

fn parse_kind(word: Str) -> Kind { Kind.from_name(word) else fail Mistake.unknown_kind }

fn parse_dots(dots: Str) -> List<Cell> { braille.parse_cells(dots) else fail Mistake.bad_dots }

// Reads the characters that a rule is for, written as themselves or by their code points.
fn parse_key(written: Str, edit reader: Reader) -> List<Character> {
  key = if written.starts_with("U+") {
    reader.read(parse_code_points(written) else fail Mistake.bad_code_point)
  } else {
    reader.read(written)
  }

  if not syllables.can_share_one(key) or key[0].kind is :space { fail Mistake.never_matches }
  key
}

fn parse_code_points(written: Str) -> Text? {
  var text = ""
  for part in written.split(',') {
    digits = try part.strip_prefix("U+")
    code = try digits.parse_digits(16)
    text.push_char(try Char.of(try u32.of(code)))
  }

  text
}
