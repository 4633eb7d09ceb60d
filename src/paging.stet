// Divides rows into numbered pages, which the proof, the braille and the fault list all share.
import ./book { Row }

pub type Height = Int where it >= 1, "has to be at least 1"

pub data Page { number: Int, rows: List<Row> }

pub spec fn rows_on(pages: [Page]) -> [Row] { pages.flat_map(page => page.rows) }

// Fills one page after another, and adds nothing to them.
pub fn plain(take rows: List<Row>, height: Height) -> List<Page> {
  // Every row is on a page, once and in order, and only the last page may be short.
  claim rows_on(result) == old rows
  claim every at, page in result {
    page.number == at + 1
      and 0 < page.rows.size <= height
      and (page.rows.size == height or at == result.size - 1)
  }

  var pages = List<Page>(), filling = List<Row>()
  for row in take rows {
    if filling.size == height {
      pages.push(Page { number: pages.size + 1, rows: replace(edit filling, []) })
    }

    filling.push(row)
  }

  if not filling.is_empty() { pages.push(Page { number: pages.size + 1, rows: filling }) }
  pages
}
