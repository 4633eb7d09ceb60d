// Sets a manuscript with --book, as the paragraphs and headings of a finished book.
import ./braille { Width }
import ./characters { Character }
import ./house_table { HouseTable }
import ./layout { WrappedRow }
import ./pieces { Piece, pieces_of }
import ./reading
import ./rows { Row, breaks_well, pieces_in, row_of, rows_keep_pieces, shows_its_pieces }
import ./word_widths { cells_in_all_marks, cells_in_first_word, width_with_all_marks }

pub type Style = paragraph | chapter | section

pub data Block { style: Style, rows: List<Row> }

// The first word of a heading, which ends just before `end`.
data Marker { style: Style, end: Size }

// The line's first word is `count` hashes that end before `end`, and it has another word.
spec fn is_marked(line: [Character], count: Int, end: Int) -> Bool {
  0 < count <= end < line.size
    and every at in 0..end - count { line[at].kind is :space }
    and every at in end - count..end { line[at].value == '#' and line[at].kind is not :space }
    and line[end].kind is :space
    and any at in end..line.size { line[at].kind is not :space }
}

// Returns none if the line isn't a heading.
fn marker_of(line: [Character]) -> Marker? {
  claim if result is some(marker) {
    marker.style is not :paragraph
      and is_marked(line, if marker.style is :chapter { 1 } else { 2 }, marker.end)
  }

  claim if result is none {
    every end in 0..line.size { not is_marked(line, 1, end) and not is_marked(line, 2, end) }
  }

  start = try line.find_where(each => each.kind is not :space)
  end = start + try line[start..].find_where(each => each.kind is :space)
  if line[end..].all(each => each.kind is :space) { return none }
  match line[start..end] {
    [only] if only.value == '#' => Marker { style: :chapter, end }
    [first, second] if first.value == '#' and second.value == '#' => Marker { style: :section, end }
    else => none
  }
}

// The line is empty, or begins with a space. Either way, it doesn't carry on a paragraph.
fn ends_paragraph(line: [Character]) -> Bool { line.is_empty() or line[0].kind is :space }

pub spec fn rows_in(blocks: [Block]) -> [Row] { blocks.flat_map(block => block.rows) }

// The very pieces that these lines have when they aren't set as a book, apart from their markers.
spec fn pieces_to_set(house: HouseTable, lines: [List<Character>], width: Width) -> [Piece] {
  last = lines.last() else return []
  start = marker_of(last)?.end else 0
  pieces_to_set(house, lines[..lines.size - 1], width)
    + pieces_of(house, last, Int.of(lines.size) else 0, width)
      .filter(piece => piece.syllable.span.start >= start)
}

spec fn indent_of(row: Row) -> Int { row.cells.size - layout.joined(row.pieces).size }

// The block's rows are within the width, and only add an indent to their pieces.
spec fn is_set(block: Block, width: Width) -> Bool {
  opaque
  block.rows.size > 0 and breaks_well(block.rows, width) and every row in block.rows {
    row.cells.size <= width
      and row.pieces.size > 0
      and row.line_number == row.pieces[0].line_number
      and shows_its_pieces(row, indent_of(row))
  }
}

pub fn typeset(house: HouseTable, manuscript: Str, width: Width) -> List<Block> {
  claim reading.was_read_in_full(manuscript)

  // The blocks depend on nothing else in the manuscript, so equivalent ones give the same book.
  claim result == blocks_of(house, reading.lines_read(), width)

  blocks_of(house, reading.read_lines(manuscript), width)
}

fn blocks_of(house: HouseTable, lines: [List<Character>], width: Width) -> List<Block> {
  // Each syllable is set once and in order, with its own cells, line and findings.
  claim pieces_in(rows_in(result)) == pieces_to_set(house, lines, width)
  claim every block in result { is_set(block, width) }

  // `open` holds the paragraph so far.
  var blocks = List<Block>(), open = List<Piece>()
  for index, line in lines {
    invariant pieces_in(rows_in(blocks)) + open == pieces_to_set(house, lines[..index], width)
    invariant every piece in open { piece.syllable.cells.size <= width }
    invariant every block in blocks { is_set(block, width) }

    marker = marker_of(line)
    if not open.is_empty() and (marker is not none or ends_paragraph(line)) {
      blocks.push(paragraph(open, width))
      open.clear()
    }

    // These three steps follow the invariant through, which saves a long search.
    prove pieces_in(rows_in(blocks)) + open == pieces_to_set(house, lines[..index], width)
    var pieces = pieces_of(house, line, index + 1, width)
    if marker is some(found) {
      pieces.retain(piece => piece.syllable.span.start >= found.end)
      prove pieces_to_set(house, lines[..index + 1], width)
        == pieces_to_set(house, lines[..index], width) + pieces
      blocks.push(heading(found.style, pieces, width))
    } else {
      prove pieces_to_set(house, lines[..index + 1], width)
        == pieces_to_set(house, lines[..index], width) + pieces
      open.append(pieces)
    }
  }

  if not open.is_empty() { blocks.push(paragraph(open, width)) }
  blocks
}

const paragraph_indent = 2

fn paragraph(pieces: [Piece], width: Width) -> Block {
  require pieces.size > 0
  proved require every piece in pieces { piece.syllable.cells.size <= width }
  claim pieces_in(result.rows) == pieces and is_set(result, width)
  spec opening = cells_in_first_word(pieces) + cells_in_all_marks(pieces[1..])
  claim every at, row in result.rows {
    indent_of(row) == if at == 0 and 2 + opening <= width { 2 } else { 0 }
  }

  has_room = width_with_all_marks(pieces) <= width - paragraph_indent
  indent = if has_room { paragraph_indent } else { 0 }
  wrapped = layout.wrap(pieces, width, indent)
  rows = List.filled_by(wrapped.size, at => {
    indented_row(wrapped[at], if at == 0 { indent } else { 0 })
  })

  proof rows_keep_pieces(wrapped, rows)
  Block { style: :paragraph, rows }
}

fn heading(style: Style, pieces: [Piece], width: Width) -> Block {
  require pieces.size > 0
  proved require every piece in pieces { piece.syllable.cells.size <= width }
  claim pieces_in(result.rows) == pieces and is_set(result, width)

  // There are as many spare cells after each row as before it, or one more.
  claim every row in result.rows { 0 <= (width - row.cells.size) - indent_of(row) <= 1 }

  wrapped = layout.wrap(pieces, width)
  rows = wrapped.map(each => indented_row(each, (width - each.cells.size) / 2))
  proof rows_keep_pieces(wrapped, rows)
  Block { style, rows }
}

// A row is shown under the manuscript line that it begins on.
fn indented_row(wrapped: WrappedRow, indent: Size) -> Row {
  require wrapped.pieces.size > 0

  row_of(wrapped, wrapped.pieces[0].line_number, indent)
}
