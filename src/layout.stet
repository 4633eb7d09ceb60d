// Breaks the syllables of one manuscript line into braille lines.
import ./braille { Cell }
import ./faults { Fault }
import ./transcription { Syllable }

pub type Width = Int where it >= 1, "has to be at least 1"

pub type Line { pub readonly syllables: List<Syllable> = [], pub readonly cells: List<Cell> = [] }
  // A line holds whole syllables, and nothing else but a blank between words.
  claim @cells == joined(@syllables)

pub spec fn joined(syllables: [Syllable]) -> [Cell] {
  last = syllables.last() else return []
  before = syllables[..syllables.size - 1]
  joined(before)
    + (if last.starts_word and before.size > 0 { [braille.blank] } else { [] })
    + last.cells
}

fn Line.add(edit self, take syllable: Syllable) {
  if syllable.starts_word and not @syllables.is_empty() { @cells.push(braille.blank) }
  @cells.extend(syllable.cells)
  @syllables.push(syllable)
}

// A syllable that's wider than a line can be neither broken nor set, so it becomes a fault.
pub fn fitted(take syllable: Syllable, width: Width, fault_mark: Cell) -> Syllable {
  claim result.cells.size <= width and result.span == old syllable.span
  claim result.starts_word == old syllable.starts_word
  claim if old syllable.cells.size <= width {
    result == old syllable
  } else {
    result.cells == [fault_mark]
      and result.faults
        == old syllable.faults + [Fault { at: result.span.start, problem: :too_wide }]
  }

  if syllable.cells.size > width {
    syllable.cells = [fault_mark]
    syllable.faults.push(Fault { at: syllable.span.start, problem: :too_wide })
  }

  syllable
}

// A word is only broken if it has a line to itself, and its next syllable still doesn't fit.
pub spec fn may_break(line: [Syllable], next: [Syllable], width: Width) -> Bool {
  next.first() is some(first)
    and (first.starts_word
      or (not has_second_word(line) and joined(line).size + first.cells.size > width))
}

spec fn has_second_word(line: [Syllable]) -> Bool {
  any at in 1..line.size { line[at].starts_word }
}

// The number of cells before the next word starts.
spec fn rest_of_word(syllables: [Syllable]) -> Int {
  claim result >= 0
  claim result
    == syllables[..syllables.find_where(each => each.starts_word) else syllables.size].sum(
      each => each.cells.size
    )

  first = syllables.first() else return 0
  if first.starts_word { 0 } else { first.cells.size + rest_of_word(syllables[1..]) }
}

// A word that doesn't fit starts a new line, and is only broken if it's wider than that too.
// No syllables give one empty line.
pub fn wrap(syllables: [Syllable], width: Width) -> List<Line> {
  proved require every syllable in syllables { syllable.cells.size <= width }
  claim every line in result { line.cells.size <= width }
  claim result.flat_map(line => line.syllables) == syllables
  claim if syllables.is_empty() {
    result.size == 1
  } else {
    every line in result { line.syllables.size > 0 }
  }

  claim every at in 1..result.size {
    may_break(result[at - 1].syllables, result[at].syllables, width)
  }

  var lines = List<Line>(), line = Line {}
  for at, syllable in syllables {
    invariant if has_second_word(line.syllables) {
      line.cells.size + rest_of_word(syllables[at..]) <= width
    }

    needed = if syllable.starts_word {
      1 + word_width(syllables[at..])
    } else {
      syllable.cells.size
    }

    if not line.syllables.is_empty() and needed > width - line.cells.size {
      lines.push(replace(edit line, Line {}))
    }

    line.add(syllable)
  }

  lines.push(line)
  lines
}

// The number of cells in the word that these syllables begin with.
fn word_width(syllables: [Syllable]) -> Int {
  require syllables.size > 0
  claim result == syllables[0].cells.size + rest_of_word(syllables[1..])

  rest = syllables[1..]
  end = rest.find_where(syllable => syllable.starts_word) else rest.size
  syllables[0].cells.size + rest[..end].sum(syllable => syllable.cells.size)
}
