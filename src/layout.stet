// Breaks a run of syllables into braille lines.
import ./braille { Cell }
import ./faults { Fault, Finding }
import ./transcription { Syllable }

pub type Width = Int where it >= 1, "has to be at least 1"

// A syllable, with all that the proof says about it, so that layout can't change any of that.
pub data Piece {
  syllable: Syllable,
  starts_mark: Bool,  // it begins a closing mark, which is a word such as a danda
  manuscript_line: Int,
  print: Text,  // with the spaces before it
  findings: List<Finding>,
}

pub type Line { pub readonly pieces: [Piece], pub readonly cells: List<Cell> }
  // A line holds whole syllables, and nothing else but a blank between words.
  claim @cells == joined(@pieces)

pub spec fn joined(pieces: [Piece]) -> [Cell] {
  last = pieces.last() else return []
  before = pieces[..pieces.size - 1]
  joined(before)
    + (if last.syllable.starts_word and before.size > 0 { [braille.blank] } else { [] })
    + last.syllable.cells
}

fn Line.new(pieces: [Piece]) -> Line {
  claim result.pieces == pieces

  var cells = List<Cell>()
  for at, piece in pieces {
    if piece.syllable.starts_word and at > 0 { cells.push(braille.blank) }
    cells.extend(piece.syllable.cells)
  }

  Line { pieces, cells }
}

// A syllable that's wider than a line can be neither broken nor set, so it becomes a fault.
pub fn fitted(take syllable: Syllable, width: Width, fault_mark: Cell) -> Syllable {
  claim result.cells.size <= width and result.span == old syllable.span
  claim result.starts_word == old syllable.starts_word
  claim if old syllable.cells.size <= width {
    result == old syllable
  } else {
    result.cells == [fault_mark]
      and result.faults
        == old syllable.faults + [Fault { at: result.span.start, problem: :too_wide }]
  }

  if syllable.cells.size > width {
    syllable.cells = [fault_mark]
    syllable.faults.push(Fault { at: syllable.span.start, problem: :too_wide })
  }

  syllable
}

// A word is only broken if it has a line to itself, and its next syllable still doesn't fit.
pub spec fn may_break(line: [Piece], next: [Piece], width: Width) -> Bool {
  next.first() is some(first)
    and (first.syllable.starts_word
      or (not has_second_word(line) and joined(line).size + first.syllable.cells.size > width))
}

spec fn has_second_word(line: [Piece]) -> Bool {
  any at in 1..line.size { line[at].syllable.starts_word }
}

// The number of cells before the next word starts.
spec fn rest_of_word(pieces: [Piece]) -> Int {
  claim result >= 0
  claim result
    == pieces[..pieces.find_where(each => each.syllable.starts_word) else pieces.size].sum(
      each => each.syllable.cells.size
    )

  first = pieces.first() else return 0
  if first.syllable.starts_word { 0 } else { first.syllable.cells.size + rest_of_word(pieces[1..]) }
}

// The number of cells in the first word.
pub spec fn first_word(pieces: [Piece]) -> Int {
  first = pieces.first() else return 0
  first.syllable.cells.size + rest_of_word(pieces[1..])
}

// A word that doesn't fit starts a new line, and is only broken if it's wider than that too.
// Its closing marks have to fit with it, or with its last syllable if it's broken.
// The first line leaves room for an indent. No syllables give one empty line.
pub fn wrap(pieces: [Piece], width: Width, indent: Size = 0) -> List<Line> {
  proved require every piece in pieces { piece.syllable.cells.size <= width }
  proved require indent == 0 or indent + first_word(pieces) <= width
  claim every line in result { line.cells.size <= width }
  claim result.size > 0 and indent + result[0].cells.size <= width
  claim result.flat_map(line => line.pieces) == pieces
  claim if pieces.is_empty() {
    result.size == 1
  } else {
    every line in result { line.pieces.size > 0 }
  }

  claim every at in 1..result.size { may_break(result[at - 1].pieces, result[at].pieces, width) }

  // The line that's being filled begins at `start`, and has `used` cells so far. Until a word
  // starts on it, it holds the rest of a broken one.
  var lines = List<Line>(), start = 0, used = Int(indent), has_word = false
  for at, piece in pieces {
    invariant 0 <= start <= at
      and used == (if start == 0 { indent } else { 0 }) + joined(pieces[start..at]).size
    invariant lines.flat_map(line => line.pieces) == pieces[..start]
    invariant used <= width and (start < at or at == 0) and (start == 0) == lines.is_empty()

    // The finished lines are already as the claims have them.
    invariant every line in lines { line.pieces.size > 0 and line.cells.size <= width }
    invariant lines.is_empty() or indent + lines[0].cells.size <= width
    invariant every done in 1..lines.size {
      may_break(lines[done - 1].pieces, lines[done].pieces, width)
    }

    invariant lines.is_empty() or may_break(lines[lines.size - 1].pieces, pieces[start..at], width)

    // A word that follows another, or an indent, has room for the rest of it.
    invariant if has_second_word(pieces[start..at]) or (at > 0 and start == 0 and indent > 0) {
      used + rest_of_word(pieces[at..]) <= width
    }

    syllable = piece.syllable
    needed = if piece.starts_mark and syllable.starts_word {
      1 + word_width(pieces[at..])  // If it can stay with its word, that has left room for it.
    } else if syllable.starts_word {
      1 + kept_width(pieces[at..], width)
    } else if not has_word and ends_word(pieces[at..]) {
      kept_width(pieces[at..], width)
    } else {
      syllable.cells.size
    }

    if at > start and needed > width - used {
      lines.push(Line(pieces[start..at]))
      start = at
      used = 0
      has_word = false
    }

    if syllable.starts_word { has_word = true }
    if syllable.starts_word and at > start { used += 1 }
    used += syllable.cells.size
  }

  lines.push(Line(pieces[start..]))
  lines
}

// The number of cells in the word that these syllables begin with.
fn word_width(pieces: [Piece]) -> Int {
  require pieces.size > 0
  claim result == first_word(pieces)

  rest = pieces[1..]
  end = rest.find_where(piece => piece.syllable.starts_word) else rest.size
  pieces[0].syllable.cells.size + rest[..end].sum(piece => piece.syllable.cells.size)
}

// The first of these syllables is the last in its word that has cells.
fn ends_word(pieces: [Piece]) -> Bool {
  require pieces.size > 0

  if pieces[0].syllable.cells.is_empty() { return false }
  next = pieces[1..].first_where(each => each.syllable.starts_word or each.syllable.cells.size > 0)
  next?.syllable.starts_word else true
}

// The number of cells in the first word, and in as many of its marks as one line can hold with it.
fn kept_width(pieces: [Piece], width: Width) -> Int {
  require pieces.size > 0

  var kept = word_width(pieces)
  for at in 1..pieces.size {
    if not pieces[at].syllable.starts_word { continue }
    if not pieces[at].starts_mark { break }
    mark = 1 + word_width(pieces[at..])
    if mark > width - kept { break }
    kept += mark
  }

  kept
}

// The number of cells in the first word and all of its marks.
pub fn marked_width(pieces: [Piece]) -> Int {
  require pieces.size > 0

  rest = pieces[1..]
  end = rest.find_where(piece => piece.syllable.starts_word and not piece.starts_mark)
    else rest.size
  Line(pieces[..1 + end]).cells.size
}
