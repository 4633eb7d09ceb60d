// Sets a manuscript as the paragraphs and headings of a finished book.
import ./book { Row }
import ./characters { Character, Reader }
import ./house_table { HouseTable }
import ./layout { Line, Piece, Width }

pub type Style = paragraph | chapter | section

pub data Block { style: Style, rows: List<Row> }

// The first word of a heading, which ends just before `end`.
data Marker { style: Style, end: Size }

// Returns none if the line isn't a heading.
fn marker_of(source: [Character]) -> Marker? {
  start = try source.find_where(each => each.kind is not :space)
  end = start + try source[start..].find_where(each => each.kind is :space)
  if source[end..].all(each => each.kind is :space) { return none }
  match source[start..end] {
    [only] if only.value == '#' => Marker { style: :chapter, end }
    [first, second] if first.value == '#' and second.value == '#' => Marker { style: :section, end }
    else => none
  }
}

// The line is empty, or begins with a space. Either way, it doesn't carry on a paragraph.
fn ends_paragraph(source: [Character]) -> Bool { source.is_empty() or source[0].kind is :space }

pub fn typeset(house: HouseTable, manuscript: Str, width: Width) -> List<Block> {
  var blocks = List<Block>(), open = List<Piece>(), reader = Reader()
  for index, text in manuscript.lines() {
    source = reader.read(text)
    marker = marker_of(source)
    if not open.is_empty() and (marker is not none or ends_paragraph(source)) {
      blocks.push(paragraph(open, width))
      open.clear()
    }

    var pieces = book.pieces_of(house, source, index + 1, width)
    if marker is some(found) {
      pieces.retain(piece => piece.syllable.span.start >= found.end)
      blocks.push(heading(found.style, pieces, width))
    } else {
      open.append(pieces)
    }
  }

  if not open.is_empty() { blocks.push(paragraph(open, width)) }
  blocks
}

const paragraph_indent = 2

fn paragraph(pieces: [Piece], width: Width) -> Block {
  require pieces.size > 0

  indent = if layout.word_width(pieces) <= width - paragraph_indent { paragraph_indent } else { 0 }
  var rows = List<Row>()
  for at, line in layout.wrap(pieces, width, indent) {
    rows.push(row_of(line, if at == 0 { indent } else { 0 }))
  }

  Block { style: :paragraph, rows }
}

fn heading(style: Style, pieces: [Piece], width: Width) -> Block {
  require pieces.size > 0

  rows = layout.wrap(pieces, width).map(line => row_of(line, (width - line.cells.size) / 2))
  Block { style, rows }
}

// A row is shown under the manuscript line that it begins on.
fn row_of(line: Line, indent: Size) -> Row {
  require line.pieces.size > 0

  book.row_of(line, line.pieces[0].manuscript_line, indent)
}
