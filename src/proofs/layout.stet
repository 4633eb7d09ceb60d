part of layout

// What `room_needed` returns.
spec fn expected_room(rest: [Piece], has_word: Bool, width: Width) -> Int {
  first = rest.first() else return 0
  size = first.syllable.cells.size
  word = cells_in_first_word(rest)
  kept = word + cells_in_marks_that_fit(rest[1..], width - word)
  if first.syllable.starts_word {
    return 1 + if first.starts_mark { word } else { kept }
  }

  if not has_word and size > 0 and word == size { kept } else { size }
}

// The row has room for every mark that would fit if its end were moved to a new row. That isn't
// settled for a broken word until its last syllable is set.
spec fn has_room_for_marks(row: [Piece], rest: [Piece], used: Int, width: Width) -> Bool {
  held = cells_tied_to_mark(row)
  word = cells_left_in_word(rest)
  held == used
    or (is_mid_word(row) and word > 0)
    or used + word + cells_in_marks_that_fit(rest, width - held - word) <= width
}

// The row has room for the rest of its last word, unless that word has all of the row to itself. If
// an indent is followed by the middle of a word, its marks have room too, so it isn't taken for
// broken.
spec fn has_room_for_word(row: [Piece], rest: [Piece], used: Int, width: Width) -> Bool {
  marks = if is_mid_word(row) { cells_in_all_marks(rest) } else { 0 }
  (used == joined(row).size and not has_second_word(row))
    or used + cells_left_in_word(rest) + marks <= width
}

// A row that has `used` cells so far has room for all of `rest` that has to stay with it.
spec fn leaves_room(row: [Piece], rest: [Piece], used: Int, width: Width) -> Bool {
  has_room_for_word(row, rest, used, width) and has_room_for_marks(row, rest, used, width)
}

proof fn first_piece_leaves_room(pieces: [Piece], width: Width, indent: Size) {
  require pieces.size > 0 and may_indent(pieces, width, indent)
  claim leaves_room(pieces[..1], pieces[1..], indent + pieces[0].syllable.cells.size, width)

  within_all_marks(pieces[1..], width - cells_in_first_word(pieces))
}

proof fn next_piece_leaves_room(pieces: [Piece], at: Int, used: Int, width: Width) {
  require 0 < at < pieces.size and joined(pieces[..at]).size <= used
  require leaves_room(pieces[..at], pieces[at..], used, width)
  require expected_room(pieces[at..], not is_mid_word(pieces[..at]), width) <= width - used
  claim leaves_room(pieces[..at + 1], pieces[at + 1..], used + width_with_blank(pieces[at]), width)
}

proof fn break_is_good(row: [Piece], rest: [Piece], used: Int, width: Width) {
  require row.size > 0 and rest.size > 0 and used <= width
  require leaves_room(row, rest, used, width)
  require expected_room(rest, not is_mid_word(row), width) > width - used
  claim may_break(row, rest, width) and keeps_mark(row, rest, width)

  within_all_marks(rest[1..], width - cells_in_first_word(rest))
}

proof fn within_all_marks(pieces: [Piece], room: Int) {
  claim cells_in_marks_that_fit(pieces, room) <= cells_in_all_marks(pieces)

  if pieces.size > 0 {
    within_all_marks(pieces[1..], room)
    within_all_marks(pieces[1..], room - 1 - cells_in_first_word(pieces))
  }
}
