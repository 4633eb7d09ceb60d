// Quotes a manuscript so that an editor can see what print hides, and so that no control character
// in it reaches the terminal.
import ./characters { Character }
import ./spelling

pub fn code_point(char: Char) -> Text { "U+{Int(char).hex(4).upper_ascii()}" }

// Spells out each invisible character, apart from a joiner that's doing its job.
pub fn quote(line: [Character], start: Int, end: Int) -> Text {
  require 0 <= start <= end <= line.size

  var text = ""
  for at in start..end {
    character = line[at]
    if character.is_invisible() and spelling.problem_at(line, at) is not none {
      text.add("<{code_point(character.value)}>")
    } else {
      text.push_char(if character.kind is :space { ' ' } else { character.value })
    }
  }

  text
}

// How many characters are quoted on each side of a fault. Without a limit, a long run of faults
// with no space in it would be quoted in full for each of them.
const reach = 20

// Quotes the word around one character, with brackets around that character.
pub fn point_at(line: [Character], at: Int) -> Text {
  require 0 <= at < line.size

  var start = at, end = at + 1
  while at - start < reach and is_in_word(line, start - 1) { start -= 1 }
  while end - at <= reach and is_in_word(line, end) { end += 1 }

  before = if is_in_word(line, start - 1) { "…" } else { "" }
  after = if is_in_word(line, end) { "…" } else { "" }

  // A combining mark would otherwise be drawn on the bracket.
  carrier = if line[at].is_combining() { "◌" } else { "" }
  pointed = if line[at].is_invisible() {
    code_point(line[at].value)
  } else {
    quote(line, at, at + 1)
  }

  "{before}{quote(line, start, at)}[{carrier}{pointed}]{quote(line, at + 1, end)}{after}"
}

fn is_in_word(line: [Character], at: Int) -> Bool {
  0 <= at < line.size and line[at].kind is not :space
}
