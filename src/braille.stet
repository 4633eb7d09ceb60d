// Six-dot braille cells, and rows of them.

// Dot n is bit n - 1, as in Unicode's Braille Patterns.
pub type Cell = u8 where it < 64

pub const blank: Cell = 0

// The most cells in a row.
pub type Width = Int where it >= 1, "has to be at least 1"

// The cells, after that many blank ones.
pub fn indented(cells: [Cell], indent: Size) -> List<Cell> {
  claim is_indented(result, cells, indent)

  List.filled(indent, blank) + cells
}

pub spec fn is_indented(row: [Cell], cells: [Cell], indent: Int) -> Bool {
  0 <= indent <= row.size and row[indent..] == cells and every at in 0..indent { row[at] == blank }
}

// Reads one cell by its dots, such as "1245", or "0" for the blank one.
pub fn parse_cell(dots: Str) -> Cell? {
  if dots == "0" { return blank }
  var cell: u8 = 0
  for digit in dots.bytes {
    if digit is not '1'..='6' { return none }
    dot = u8(1) << (digit - '1')
    if (cell & dot) != 0 { return none }
    cell |= dot
  }

  if cell == 0 { none } else { Cell(cell) }
}

// Reads cells that are joined by hyphens, such as "5-1235", or "none" for no cells.
pub fn parse_cells(text: Str) -> List<Cell>? {
  var cells = List<Cell>()
  if text == "none" { return cells }
  for dots in text.split('-') { cells.push(try parse_cell(dots)) }
  cells
}

// Each cell's own character in UTF-8, from U+2800 on.
pub spec fn in_utf8(cells: [Cell]) -> [u8] { cells.flat_map(cell => [0xe2, 0xa0, u8(0x80 + cell)]) }

// Writes one character for each cell.
pub fn patterns(cells: [Cell]) -> Text {
  claim result == in_utf8(cells)

  var text = ""
  for cell in cells {
    text.push_char(Char.of(0x2800 + u32(cell)) else panic("the block has every six-dot cell"))
  }

  text
}

// North American Braille ASCII, by cell.
const ascii_chart = ` A1B'K2L@CIF/MSP"E3H9O6R^DJG>NTQ,*5<-U8V.%[$+X!&;:4\0Z7(_?W]#Y)=`

pub spec fn in_ascii(cells: [Cell]) -> [u8] { cells.map(cell => ascii_chart[cell]) }

// Writes one ASCII character for each cell, as an embosser reads them.
pub fn ascii(cells: [Cell]) -> Text {
  claim result == in_ascii(cells)

  var text = ""
  for cell in cells { text.push(ascii_chart[cell]) }
  text
}

// Each cell has a character of its own, and none of them can end a row or a page.
expect ascii(List.filled_by(64, at => Cell(at))).bytes.sorted()
  == List.filled_by(64, at => u8(0x20 + at))

expect patterns(parse_cells("5-1235-0-654321") else []) == "⠐⠗\u{2800}⠿"
expect parse_cells("none") == []
expect parse_cells(each("", "7", "11", "01", "1-", "-1", "a")) is none
