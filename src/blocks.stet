// Sets a manuscript as the paragraphs of a finished book.
import ./book { Row }
import ./characters { Character, Reader }
import ./house_table { HouseTable }
import ./layout { Line, Piece, Width }

// What a manuscript line does in a book.
type Role = blank | indented | running_on

fn role_of(source: [Character]) -> Role {
  start = source.find_where(character => character.kind is not :space) else return :blank
  if start > 0 { :indented } else { :running_on }
}

pub fn typeset(house: HouseTable, manuscript: Str, width: Width) -> List<Row> {
  var rows = List<Row>(), paragraph = List<Piece>(), reader = Reader()
  for index, text in manuscript.lines() {
    source = reader.read(text)
    if role_of(source) is not :running_on {
      rows.append(paragraph_rows(replace(edit paragraph, []), width))
    }

    paragraph.append(book.pieces_of(house, source, index + 1, width))
  }

  rows.append(paragraph_rows(paragraph, width))
  rows
}

const paragraph_indent = 2

fn paragraph_rows(pieces: [Piece], width: Width) -> List<Row> {
  if pieces.is_empty() { return [] }

  indent = if layout.word_width(pieces) <= width - paragraph_indent { paragraph_indent } else { 0 }
  var rows = List<Row>()
  for at, line in layout.wrap(pieces, width, indent) {
    rows.push(row_of(line, if at == 0 { indent } else { 0 }))
  }

  rows
}

// A row is shown under the manuscript line that it begins on.
fn row_of(line: Line, indent: Size) -> Row {
  require line.pieces.size > 0

  book.row_of(line, line.pieces[0].manuscript_line, indent)
}
