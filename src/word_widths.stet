// Measures a word and the closing marks after it, in cells. Each mark counts with its blank.
//
// The `cells_` functions define the counts for claims, and the `width_` functions work them out.
import ./braille { Width }
import ./pieces { Piece }

// The number of cells before the next word starts.
pub spec fn cells_left_in_word(pieces: [Piece]) -> Int {
  claim result >= 0
  claim result
    == pieces[..pieces.find_where(each => each.syllable.starts_word) else pieces.size].sum(
      each => each.syllable.cells.size
    )

  first = pieces.first() else return 0
  if first.syllable.starts_word { return 0 }
  first.syllable.cells.size + cells_left_in_word(pieces[1..])
}

pub spec fn cells_in_first_word(pieces: [Piece]) -> Int {
  first = pieces.first() else return 0
  first.syllable.cells.size + cells_left_in_word(pieces[1..])
}

// The number of cells in as many of the marks after this word as fit in `room`.
pub spec fn cells_in_marks_that_fit(pieces: [Piece], room: Int) -> Int {
  claim 0 <= result <= max(room, 0)

  first = pieces.first() else return 0
  if not first.syllable.starts_word { return cells_in_marks_that_fit(pieces[1..], room) }
  mark = 1 + cells_in_first_word(pieces)
  if not first.starts_mark or mark > room { return 0 }
  mark + cells_in_marks_that_fit(pieces[1..], room - mark)
}

// The same for all of its marks.
pub spec fn cells_in_all_marks(pieces: [Piece]) -> Int {
  claim result >= 0

  spec end =
    pieces.find_where(each => each.syllable.starts_word and not each.starts_mark) else pieces.size
  claim cells_left_in_word(pieces) + result == pieces[..end].sum(each => width_with_blank(each))

  first = pieces.first() else return 0
  if not first.syllable.starts_word { return cells_in_all_marks(pieces[1..]) }
  if not first.starts_mark { return 0 }
  1 + cells_in_first_word(pieces) + cells_in_all_marks(pieces[1..])
}

// The word that these pieces begin with, by itself.
pub fn width_without_marks(pieces: [Piece]) -> Int {
  require pieces.size > 0
  claim result == cells_in_first_word(pieces)

  rest = pieces[1..]
  end = rest.find_where(piece => piece.syllable.starts_word) else rest.size
  pieces[0].syllable.cells.size + rest[..end].sum(piece => piece.syllable.cells.size)
}

// That word, and as many of its marks as one row can hold with it.
pub fn width_with_marks_that_fit(pieces: [Piece], width: Width) -> Int {
  require pieces.size > 0
  spec word = cells_in_first_word(pieces)
  claim result == word + cells_in_marks_that_fit(pieces[1..], width - word)

  var kept = width_without_marks(pieces)
  for at in 1..pieces.size {
    invariant kept + cells_in_marks_that_fit(pieces[at..], width - kept)
      == word + cells_in_marks_that_fit(pieces[1..], width - word)

    if not pieces[at].syllable.starts_word { continue }
    if not pieces[at].starts_mark { break }
    mark = 1 + width_without_marks(pieces[at..])
    if mark > width - kept { break }
    kept += mark
  }

  kept
}

// That word and all of its marks, whether or not a row could hold them.
pub fn width_with_all_marks(pieces: [Piece]) -> Int {
  require pieces.size > 0
  claim result == cells_in_first_word(pieces) + cells_in_all_marks(pieces[1..])

  rest = pieces[1..]
  end = rest.find_where(piece => piece.syllable.starts_word and not piece.starts_mark)
    else rest.size
  pieces[0].syllable.cells.size + rest[..end].sum(piece => width_with_blank(piece))
}

// One piece, and the blank before it if it starts a word.
pub fn width_with_blank(piece: Piece) -> Int {
  piece.syllable.cells.size + if piece.syllable.starts_word { 1 } else { 0 }
}
