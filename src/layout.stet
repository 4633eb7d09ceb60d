// Breaks a run of syllables into rows of braille.
part proofs/layout

import ./braille { Cell, Width }
import ./pieces { Piece }
import ./word_widths {
  cells_in_all_marks, cells_in_first_word, cells_in_marks_that_fit, cells_left_in_word,
  width_with_blank, width_with_marks_that_fit, width_without_marks,
}

// The pieces that go on one row, and their cells before any indent.
pub type WrappedRow { pub readonly pieces: [Piece], pub readonly cells: List<Cell> }
  // A row holds whole syllables, and nothing else but a blank between words.
  claim @cells == joined(@pieces)

pub spec fn joined(pieces: [Piece]) -> [Cell] {
  last = pieces.last() else return []
  before = pieces[..pieces.size - 1]
  joined(before)
    + (if last.syllable.starts_word and before.size > 0 { [braille.blank] } else { [] })
    + last.syllable.cells
}

fn WrappedRow.new(pieces: [Piece]) -> WrappedRow {
  claim result.pieces == pieces

  var cells = List<Cell>()
  for at, piece in pieces {
    if piece.syllable.starts_word and at > 0 { cells.push(braille.blank) }
    cells.extend(piece.syllable.cells)
  }

  WrappedRow { pieces, cells }
}

// Each of these rows ends where it may, given all that follows it, down to the end of `rest`.
// Only the first can be empty.
pub spec fn breaks_well(rows: [List<Piece>], rest: [Piece], width: Width) -> Bool {
  last = rows.last() else return true
  (rows.size == 1 or last.size > 0)
    and ends_well(last, rest, width)
    and breaks_well(rows[..rows.size - 1], last + rest, width)
}

spec fn ends_well(row: [Piece], rest: [Piece], width: Width) -> Bool {
  rest.is_empty() or (may_break(row, rest, width) and keeps_mark(row, rest, width))
}

// A word is only broken if it has a row to itself, and its next syllable still doesn't fit. If
// it's already been broken, its last syllable has to fit with the marks that a row could hold.
spec fn may_break(row: [Piece], rest: [Piece], width: Width) -> Bool {
  first = rest.first() else return false
  size = first.syllable.cells.size
  is_last = is_mid_word(row) and size > 0 and cells_left_in_word(rest[1..]) == 0
  marks = if is_last { cells_in_marks_that_fit(rest[1..], width - size) } else { 0 }
  first.syllable.starts_word
    or (not has_second_word(row) and joined(row).size + size + marks > width)
}

// A mark only starts a row if no row could hold it with what it follows.
spec fn keeps_mark(row: [Piece], rest: [Piece], width: Width) -> Bool {
  if rest.first() is some(first) and first.syllable.starts_word and first.starts_mark {
    cells_tied_to_mark(row) + 1 + cells_in_first_word(rest) > width
  }
}

// The number of cells that a mark after this row has to stay with. That's its last word and any
// marks since, or just the last syllable that shows of a word that was broken onto this row.
spec fn cells_tied_to_mark(row: [Piece]) -> Int {
  claim 0 <= result <= joined(row).size

  last = row.last() else return 0
  before = row[..row.size - 1]
  size = last.syllable.cells.size
  if last.syllable.starts_word {
    if last.starts_mark and before.size > 0 { cells_tied_to_mark(before) + 1 + size } else { size }
  } else {
    if is_mid_word(before) and size > 0 { size } else { cells_tied_to_mark(before) + size }
  }
}

spec fn is_mid_word(row: [Piece]) -> Bool {
  every piece in row { not piece.syllable.starts_word }
}

spec fn has_second_word(row: [Piece]) -> Bool {
  any at in 1..row.size { row[at].syllable.starts_word }
}

// An indent has to leave room for the first word and all its marks, so it never parts or breaks
// them.
spec fn may_indent(pieces: [Piece], width: Width, indent: Size) -> Bool {
  indent == 0
    or (pieces.size > 0
      and indent + cells_in_first_word(pieces) + cells_in_all_marks(pieces[1..]) <= width)
}

// A word that doesn't fit starts a new row, and is only broken if it's wider than that too.
// Its closing marks have to fit with it, or with its last syllable if it's broken.
// The first row leaves room for an indent. No syllables give one empty row.
pub fn wrap(pieces: [Piece], width: Width, indent: Size = 0) -> List<WrappedRow> {
  proved require every piece in pieces { piece.syllable.cells.size <= width }
  proved require may_indent(pieces, width, indent)
  claim every row in result { row.cells.size <= width }
  claim result.size > 0 and indent + result[0].cells.size <= width
  claim result.flat_map(row => row.pieces) == pieces
  claim if pieces.is_empty() {
    result.size == 1
  } else {
    every row in result { row.pieces.size > 0 }
  }

  claim breaks_well(result.map(row => row.pieces), [], width)

  if pieces.is_empty() { return [WrappedRow(pieces)] }

  var start = count_on_row(pieces, width, indent)
  var rows: List<WrappedRow> = [WrappedRow(pieces[..start])]
  while start < pieces.size {
    invariant start <= pieces.size and rows.flat_map(row => row.pieces) == pieces[..start]

    // Each break is judged by all the pieces after it, so later rows can't spoil one.
    invariant breaks_well(rows.map(row => row.pieces), pieces[start..], width)

    end = start + count_on_row(pieces[start..], width, 0)
    rows.push(WrappedRow(pieces[start..end]))
    start = end
  }

  rows
}

// How many of these pieces go on a row that begins with the first of them, after the indent.
fn count_on_row(pieces: [Piece], width: Width, indent: Size) -> Int {
  require pieces.size > 0
  proved require pieces[0].syllable.cells.size <= width and may_indent(pieces, width, indent)
  claim 0 < result <= pieces.size and indent + joined(pieces[..result]).size <= width
  claim ends_well(pieces[..result], pieces[result..], width)

  // Until a word starts on the row, it holds the rest of a broken one.
  var used = indent + pieces[0].syllable.cells.size, has_word = pieces[0].syllable.starts_word
  proof first_piece_leaves_room(pieces, width, indent)
  for at in 1..pieces.size {
    invariant used == indent + joined(pieces[..at]).size and used <= width
    invariant has_word == not is_mid_word(pieces[..at])

    // Whatever has to stay with the row's last word was allowed for when that word was begun.
    invariant leaves_room(pieces[..at], pieces[at..], used, width)

    if room_needed(pieces[at..], has_word, width) > width - used {
      proof break_is_good(pieces[..at], pieces[at..], used, width)
      return at
    }

    proof next_piece_leaves_room(pieces, at, used, width)
    if pieces[at].syllable.starts_word { has_word = true }
    used += width_with_blank(pieces[at])
  }

  pieces.size
}

// The cells that have to be free for the first of these syllables to follow others on a row.
fn room_needed(pieces: [Piece], has_word: Bool, width: Width) -> Int {
  require pieces.size > 0
  claim result == expected_room(pieces, has_word, width)

  first = pieces[0]
  if not first.syllable.starts_word {
    carries_marks = not has_word and ends_word(pieces)
    if carries_marks { return width_with_marks_that_fit(pieces, width) }
    return first.syllable.cells.size
  }

  // If a mark can stay with its word, that has left room for it.
  if first.starts_mark { return 1 + width_without_marks(pieces) }
  1 + width_with_marks_that_fit(pieces, width)
}

// The first of these syllables is the last in its word that has cells.
fn ends_word(pieces: [Piece]) -> Bool {
  require pieces.size > 0
  claim result == (pieces[0].syllable.cells.size > 0 and cells_left_in_word(pieces[1..]) == 0)

  if pieces[0].syllable.cells.is_empty() { return false }
  next = pieces[1..].first_where(each => each.syllable.starts_word or each.syllable.cells.size > 0)
  next?.syllable.starts_word else true
}
