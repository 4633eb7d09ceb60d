// Divides rows into numbered pages, which the proof, the braille and the fault list all share.
import ./blocks { Block }
import ./book { Row }
import ./house_table { HouseTable }
import ./layout { Width }
import ./page_numbers

pub type Height = Int where it >= 1, "has to be at least 1"
pub type FirstPage = Int where 1 <= it <= 9999, "has to be from 1 to 9999"

pub data Page { number: Int, rows: List<Row> }

pub spec fn rows_on(pages: [Page]) -> [Row] { pages.flat_map(page => page.rows) }

// Fills one page after another, and adds nothing to them.
pub fn plain(take rows: List<Row>, height: Height) -> List<Page> {
  // Every row is on a page, once and in order, and only the last page may be short.
  claim rows_on(result) == old rows
  claim every at, page in result {
    page.number == at + 1
      and 0 < page.rows.size <= height
      and (page.rows.size == height or at == result.size - 1)
  }

  var pages = List<Page>(), filling = List<Row>()
  for row in take rows {
    if filling.size == height {
      pages.push(Page { number: pages.size + 1, rows: replace(edit filling, []) })
    }

    filling.push(row)
  }

  if not filling.is_empty() { pages.push(Page { number: pages.size + 1, rows: filling }) }
  pages
}

// The pages of a finished book, each of which begins with a row for its number.
pub fn numbered(
  house: HouseTable,
  take all: List<Block>,
  width: Width,
  height: Height,
  first: FirstPage,
) -> List<Page> {
  require height >= 2

  var pages = List<Page>()
  for body in take bodies_of(all, height - 1) {
    number = first + pages.size
    var rows = body
    rows.insert(0, book.added_row(page_numbers.row_cells(house, number, width)))
    pages.push(Page { number, rows })
  }

  pages
}

// The rows that go below each page's number, where there's `room` for that many.
fn bodies_of(take all: List<Block>, room: Height) -> List<List<Row>> {
  var bodies = List<List<Row>>(), filling = List<Row>()
  for block in take all {
    if not filling.is_empty() {
      match block.style {
        :paragraph => {}

        // There has to be room for the empty row, the heading and one more row.
        :section if 1 + block.rows.size + 1 <= room - filling.size =>
          filling.push(book.added_row([]))
        :section | :chapter => bodies.push(replace(edit filling, []))
      }
    }

    for row in take block.rows {
      if filling.size == room { bodies.push(replace(edit filling, [])) }
      filling.push(row)
    }
  }

  if not filling.is_empty() { bodies.push(filling) }
  bodies
}
