// Writes out a book's pages and its faults.
import ./book { Finding, Row }
import ./braille
import ./excerpts
import ./unicode_data { UnicodeData }

pub type Height = Int where it >= 1, "has to be at least 1"

// Every row is on a page, once and in order, and only the last page may be short.
spec fn pages_of(rows: [Row], height: Height) -> [List<Row>] {
  decreases rows.size
  claim result.flat_map(page => page) == rows
  claim every at, page in result {
    0 < page.size <= height and (page.size == height or at == result.size - 1)
  }

  claim result == rows.chunks(height).remaining()

  if rows.size <= height {
    return if rows.is_empty() { [] } else { [rows] }
  }

  [rows[..height]] + pages_of(rows[height..], height)
}

pub spec fn proof_of(rows: [Row], height: Height) -> [u8] {
  pages = pages_of(rows, height)
  proof_sheets(pages, pages.size)
}

spec fn proof_sheets(pages: [List<Row>], total: Int) -> [u8] {
  last = pages.last() else return []
  proof_sheets(pages[..pages.size - 1], total)
    + "Page {pages.size} of {total}\nrow   line\n"
    + proof_rows(last)
    + "\n"
}

spec fn proof_rows(page: [Row]) -> [u8] {
  last = page.last() else return []
  proof_rows(page[..page.size - 1]) + shown(last, page.size)
}

spec fn shown(row: Row, number: Int) -> [u8] {
  opaque
  numbers = "{number}".pad_start(3, ' ') + " " + "{row.manuscript_line}".pad_start(6, ' ')
  flag = if not row.findings.is_empty() { " !" } else if row.cells.is_empty() { "" } else { "  " }
  cells = if row.cells.is_empty() { "" } else { " " + braille.in_utf8(row.cells) }
  indent = repeated_byte(' ', numbers.size) + "   "
  numbers
    + flag
    + cells
    + (if row.print.is_empty() { "" } else { "\n" + indent + row.print })
    + "\n"
}

pub fn proof_pages(rows: [Row], height: Height) -> Text {
  claim result == proof_of(rows, height)

  pages = rows.chunks(height).list()
  var text = ""
  for index, page in pages {
    invariant text == proof_sheets(pages[..index], pages.size)

    text.add("Page {index + 1} of {pages.size}\nrow   line\n")
    spec before = text
    for at, row in page {
      invariant text == before + proof_rows(page[..at])

      text.add(proof_row(row, at + 1))
    }

    text.add("\n")
  }

  text
}

// Shows a row of braille above its print, with its manuscript line and a ! if it has a fault.
fn proof_row(row: Row, number: Int) -> Text {
  claim result == shown(row, number)

  numbers = "{"{number}".pad_start(3)} {"{row.manuscript_line}".pad_start(6)}"
  flag = if row.findings.is_empty() { " " } else { "!" }
  var text = copy numbers
  if not row.cells.is_empty() or not row.findings.is_empty() { text.add(" {flag}") }
  if not row.cells.is_empty() { text.add(" {braille.patterns(row.cells)}") }
  if not row.print.is_empty() { text.add("\n{" ".repeat(numbers.size)}   {row.print}") }
  text.add("\n")
  text
}

// How bare pages are written: as Unicode braille, or as an embosser's file.
pub type Format = unicode | brf

pub spec fn bare_pages(rows: [Row], height: Height, format: Format) -> [u8] {
  pages_of(rows, height).flat_map(page => bare_page(page, format))
}

spec fn bare_page(page: [Row], format: Format) -> [u8] {
  page.flat_map(row => bare_row(row, format)) + "\x0c"
}

spec fn bare_row(row: Row, format: Format) -> [u8] {
  match format {
    :unicode => braille.in_utf8(row.cells) + "\n"
    :brf => braille.in_ascii(row.cells) + "\r\n"
  }
}

// Just the braille, with a form feed after each page.
pub fn braille_pages(rows: [Row], height: Height, format: Format = :unicode) -> Text {
  claim result == bare_pages(rows, height, format)

  var text = ""
  for page in rows.chunks(height).list() { text.add(braille_page(page, format)) }
  text
}

fn braille_page(page: [Row], format: Format) -> Text {
  claim result == bare_page(page, format)

  var text = ""
  for row in page {
    text.add(match format {
      :unicode => "{braille.patterns(row.cells)}\n"
      :brf => "{braille.ascii(row.cells)}\r\n"
    })
  }

  text.add("\x0c")
  text
}

pub fn fault_count(rows: [Row]) -> Int {
  claim (result == 0) == every row in rows { row.findings.is_empty() }

  rows.sum(row => row.findings.size)
}

// Python's name for each character that's at fault, if it has one. They're looked up first, since a
// claim can't call Python.
pub type Names = Map<Char, Text?>

fn names_of_faults(rows: [Row]) -> Names {
  var names = Names()
  for row in rows {
    for finding in row.findings {
      _ = names.get_or_insert_by(finding.character, () => UnicodeData.name(finding.character))
    }
  }

  names
}

// A heading, and then one entry for each finding of each row, in order.
pub spec fn listing(rows: [Row], height: Height, names: Names) -> [u8] {
  count = rows.sum(row => row.findings.size)
  if count == 0 { return "No faults.\n" }
  decimal_with_commas(count)
    + (if count == 1 { " fault:\n" } else { " faults:\n" })
    + entries(rows, height, names)
}

spec fn entries(rows: [Row], height: Height, names: Names) -> [u8] {
  row = rows.last() else return []
  before = rows[..rows.size - 1]
  entries(before, height, names) + row.findings.flat_map(
    finding => entry(row.manuscript_line, before.size, height, finding, names)
  )
}

spec fn entry(line: Int, index: Int, height: Height, finding: Finding, names: Names) -> [u8] {
  opaque
  "line {line}, word {finding.word_number} (page {index / height + 1}, row {index % height + 1}): "
    + "{finding.problem.message}: {describe(finding.character, names)} in {finding.excerpt}\n"
}

pub fn fault_list(rows: [Row], height: Height) -> Text {
  claim any names_of_faults(_) returned names { result == listing(rows, height, names) }

  list_faults(rows, height, names_of_faults(rows))
}

fn list_faults(rows: [Row], height: Height, names: Names) -> Text {
  claim result == listing(rows, height, names)

  count = fault_count(rows)
  if count == 0 { return "No faults.\n" }

  var text = "{count.with_noun("fault", "faults")}:\n"
  spec heading = text
  for index, row in rows {
    invariant text == heading + entries(rows[..index], height, names)

    spec before = text
    for at, finding in row.findings {
      invariant text
        == before + row.findings[..at].flat_map(
          each => entry(row.manuscript_line, index, height, each, names)
        )

      text.add(entry_for(row.manuscript_line, index, height, finding, names))
    }
  }

  text
}

fn entry_for(line: Int, index: Size, height: Height, finding: Finding, names: Names) -> Text {
  claim result == entry(line, index, height, finding, names)

  in_print = "line {line}, word {finding.word_number}"
  in_braille = "page {index / height + 1}, row {index % height + 1}"
  problem = "{finding.problem.message}: {describe(finding.character, names)}"
  "{in_print} ({in_braille}): {problem} in {finding.excerpt}\n"
}

fn describe(char: Char, names: Names) -> Text {
  claim result.starts_with(excerpts.code_point(char))

  code = excerpts.code_point(char)
  if names.get(char) is some(some(name)) { "{code} {name}" } else { code }
}
