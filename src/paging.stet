// Divides rows into numbered pages, which the proof, the braille and the fault list all share.
import ./book { Block }
import ./braille { Width }
import ./house_table { HouseTable }
import ./page_numbers
import ./rows { Row, added_row }

pub type Height = Int where it >= 1, "has to be at least 1"
pub type FirstPage = Int where 1 <= it <= 9999, "has to be from 1 to 9999"

pub data Page { number: Int, rows: List<Row> }

pub spec fn rows_on(pages: [Page]) -> [Row] { pages.flat_map(page => page.rows) }

// Fills one page after another, and adds nothing to them.
pub fn plain(take rows: List<Row>, height: Height) -> List<Page> {
  // Every row is on a page, once and in order, and only the last page may be short.
  claim rows_on(result) == old rows
  claim every at, page in result {
    page.number == at + 1
      and 0 < page.rows.size <= height
      and (page.rows.size == height or at == result.size - 1)
  }

  var pages = List<Page>(), filling = List<Row>()
  for row in take rows {
    if filling.size == height {
      pages.push(Page { number: pages.size + 1, rows: replace(edit filling, []) })
    }

    filling.push(row)
  }

  if not filling.is_empty() { pages.push(Page { number: pages.size + 1, rows: filling }) }
  pages
}

// The row has no line, print or findings.
spec fn is_added(row: Row) -> Bool {
  row.line_number is none
    and row.print.is_empty()
    and row.findings.is_empty()
    and row.pieces.is_empty()
}

// Leaves out the empty rows that go before sections.
spec fn without_gaps(rows: [Row]) -> [Row] {
  rows.filter(row => not (is_added(row) and row.cells.is_empty()))
}

spec fn below_numbers(pages: [Page]) -> [Row] {
  pages.flat_map(page => if page.rows.is_empty() { [] } else { page.rows[1..] })
}

// The pages of a finished book, each of which begins with a row for its number.
pub fn numbered(
  house: HouseTable,
  take blocks: List<Block>,
  width: Width,
  height: Height,
  first: FirstPage,
) -> List<Page> {
  require height >= 2

  // The pages are numbered without a gap, and none is too long or holds only its number.
  claim if succeeds {
    every at, page in result {
      page.number == first + at
        and 2 <= page.rows.size <= height
        and is_added(page.rows[0])
        and page.rows[0].cells.size == width
        and page_numbers.shows_number(page.rows[0].cells, house, page.number, width)
    }
  }

  // Every row of every block is there once and in order, and only empty rows come between them.
  claim if succeeds {
    without_gaps(below_numbers(result)) == without_gaps(book.rows_in(old blocks))
  }

  var bodies = bodies_of(blocks, height - 1)
  spec given = bodies
  var pages = List<Page>()
  for at, body in take bodies {
    invariant pages.size == at and below_numbers(pages) == given[..at].flat_map(each => each)

    number = first + at
    var rows = body
    rows.insert(0, added_row(page_numbers.row_cells(house, number, width)))
    pages.push(Page { number, rows })
  }

  pages
}

// The rows that go below each page's number, where there's `room` for that many.
fn bodies_of(take blocks: List<Block>, room: Height) -> List<List<Row>> {
  claim every body in result { 0 < body.size <= room }
  claim without_gaps(result.flat_map(body => body)) == without_gaps(book.rows_in(old blocks))

  needed = List.filled_by(blocks.size, index => rows_needed(blocks, index))
  var bodies = List<List<Row>>(), filling = List<Row>()
  for index, block in take blocks {
    invariant without_gaps(bodies.flat_map(body => body) + filling)
      == without_gaps(book.rows_in((old blocks)[..index]))

    if not filling.is_empty() {
      match block.style {
        :paragraph => {}
        :section if needed[index] <= room - filling.size => filling.push(added_row([]))
        :section | :chapter => bodies.push(replace(edit filling, []))
      }
    }

    spec before = bodies.flat_map(body => body) + filling
    for at, row in take block.rows {
      invariant bodies.flat_map(body => body) + filling == before + (old blocks)[index].rows[..at]

      if filling.size == room { bodies.push(replace(edit filling, [])) }
      filling.push(row)
    }
  }

  if not filling.is_empty() { bodies.push(filling) }
  bodies
}

// A section needs room for its empty row, its heading and one more row. The first of several in a
// row needs room for the others' empty rows and headings too.
fn rows_needed(blocks: [Block], index: Int) -> Int {
  require 0 <= index < blocks.size

  rest = blocks[index..]
  follows_section = index > 0 and blocks[index - 1].style is :section
  count = if follows_section {
    1
  } else {
    rest.find_where(block => block.style is not :section) else rest.size
  }

  rest[..count].sum(block => 1 + block.rows.size) + 1
}
