// Writes out the pages and their faults.
//
// Each `expected_` function is a spec, which says what the code of the same name has to write.
import ./braille
import ./excerpts
import ./faults { Finding }
import ./paging { Page }
import ./rows { Row }
import ./unicode_data { UnicodeData }

pub spec fn expected_proof_pages(pages: [Page]) -> [u8] {
  last = pages.last() else return []
  expected_proof_sheets(pages, last.number)
}

spec fn expected_proof_sheets(pages: [Page], last_number: Int) -> [u8] {
  page = pages.last() else return []
  expected_proof_sheets(pages[..pages.size - 1], last_number)
    + "Page {page.number} of {last_number}\nrow   line\n"
    + expected_proof_rows(page.rows)
    + "\n"
}

spec fn expected_proof_rows(page: [Row]) -> [u8] {
  last = page.last() else return []
  expected_proof_rows(page[..page.size - 1]) + expected_proof_row(last, page.size)
}

spec fn expected_proof_row(row: Row, number: Int) -> [u8] {
  opaque
  begun_on = if row.line_number is some(begun) { "{begun}" } else { "-" }
  numbers = "{number}".pad_start(3, ' ') + " " + begun_on.pad_start(6, ' ')
  flag = if not row.findings.is_empty() { " !" } else if row.cells.is_empty() { "" } else { "  " }
  cells = if row.cells.is_empty() { "" } else { " " + braille.in_utf8(row.cells) }
  indent = repeated_byte(' ', numbers.size) + "   "
  numbers
    + flag
    + cells
    + (if row.print.is_empty() { "" } else { "\n" + indent + row.print })
    + "\n"
}

pub fn proof_pages(pages: [Page]) -> Text {
  claim result == expected_proof_pages(pages)

  last_number = pages.last()?.number else return ""
  var text = ""
  for index, page in pages {
    invariant text == expected_proof_sheets(pages[..index], last_number)

    text.add("Page {page.number} of {last_number}\nrow   line\n")
    spec before = text
    for at, row in page.rows {
      invariant text == before + expected_proof_rows(page.rows[..at])

      text.add(proof_row(row, at + 1))
    }

    text.add("\n")
  }

  text
}

// Shows a row of braille above its print, with its manuscript line and a ! if it has a fault.
fn proof_row(row: Row, number: Int) -> Text {
  claim result == expected_proof_row(row, number)

  begun_on = if row.line_number is some(begun) { "{begun}" } else { "-" }
  numbers = "{"{number}".pad_start(3)} {begun_on.pad_start(6)}"
  flag = if row.findings.is_empty() { " " } else { "!" }
  var text = copy numbers
  if not row.cells.is_empty() or not row.findings.is_empty() { text.add(" {flag}") }
  if not row.cells.is_empty() { text.add(" {braille.patterns(row.cells)}") }
  if not row.print.is_empty() { text.add("\n{" ".repeat(numbers.size)}   {row.print}") }
  text.add("\n")
  text
}

// How bare pages are written: as Unicode braille, or as an embosser's file.
pub type Format = unicode | brf

pub spec fn expected_bare_pages(pages: [Page], format: Format) -> [u8] {
  pages.flat_map(page => expected_bare_page(page.rows, format))
}

spec fn expected_bare_page(page: [Row], format: Format) -> [u8] {
  page.flat_map(row => expected_bare_row(row, format)) + "\x0c"
}

spec fn expected_bare_row(row: Row, format: Format) -> [u8] {
  match format {
    :unicode => braille.in_utf8(row.cells) + "\n"
    :brf => braille.in_ascii(row.cells) + "\r\n"
  }
}

// Just the braille, with a form feed after each page.
pub fn bare_pages(pages: [Page], format: Format) -> Text {
  claim result == expected_bare_pages(pages, format)

  var text = ""
  for page in pages { text.add(bare_page(page.rows, format)) }
  text
}

fn bare_page(page: [Row], format: Format) -> Text {
  claim result == expected_bare_page(page, format)

  var text = ""
  for row in page {
    text.add(match format {
      :unicode => "{braille.patterns(row.cells)}\n"
      :brf => "{braille.ascii(row.cells)}\r\n"
    })
  }

  text.add("\x0c")
  text
}

pub spec fn has_no_faults(pages: [Page]) -> Bool {
  every row in paging.rows_on(pages) { row.findings.is_empty() }
}

pub fn fault_count(pages: [Page]) -> Int {
  claim (result == 0) == has_no_faults(pages)

  pages.sum(page => page.rows.sum(row => row.findings.size))
}

// Python's name for each character that's at fault, if it has one. They're looked up first, since a
// claim can't call Python.
pub type Names = Map<Char, Text?>

fn names_of_faults(pages: [Page]) -> Names {
  var names = Names()
  for page in pages {
    for row in page.rows {
      for finding in row.findings {
        _ = names.get_or_insert_by(finding.character, () => UnicodeData.name(finding.character))
      }
    }
  }

  names
}

// A heading, and then one entry for each finding of each row, in order.
pub spec fn expected_fault_list(pages: [Page], names: Names) -> [u8] {
  count = pages.sum(page => page.rows.sum(row => row.findings.size))
  if count == 0 { return "No faults.\n" }
  decimal_with_commas(count)
    + (if count == 1 { " fault:\n" } else { " faults:\n" })
    + pages.flat_map(page => expected_entries(page.number, page.rows, names))
}

spec fn expected_entries(page: Int, rows: [Row], names: Names) -> [u8] {
  row = rows.last() else return []
  expected_entries(page, rows[..rows.size - 1], names)
    + row.findings.flat_map(finding => expected_entry(page, rows.size, finding, names))
}

spec fn expected_entry(page: Int, row: Int, finding: Finding, names: Names) -> [u8] {
  opaque
  "line {finding.line_number}, word {finding.word_number} (page {page}, row {row}): "
    + "{finding.problem.message}: {describe(finding.character, names)} in {finding.excerpt}\n"
}

pub fn fault_list(pages: [Page]) -> Text {
  claim any names_of_faults(_) returned names { result == expected_fault_list(pages, names) }

  fault_list_with_names(pages, names_of_faults(pages))
}

fn fault_list_with_names(pages: [Page], names: Names) -> Text {
  claim result == expected_fault_list(pages, names)

  count = fault_count(pages)
  if count == 0 { return "No faults.\n" }

  var text = "{count.with_noun("fault", "faults")}:\n"
  for page in pages { text.add(entries(page, names)) }
  text
}

fn entries(page: Page, names: Names) -> Text {
  claim result == expected_entries(page.number, page.rows, names)

  var text = ""
  for index, row in page.rows {
    spec before = text
    for at, finding in row.findings {
      invariant text
        == before
          + row.findings[..at].flat_map(each => expected_entry(page.number, index + 1, each, names))

      text.add(entry(page.number, index + 1, finding, names))
    }
  }

  text
}

fn entry(page: Int, row: Int, finding: Finding, names: Names) -> Text {
  claim result == expected_entry(page, row, finding, names)

  in_print = "line {finding.line_number}, word {finding.word_number}"
  problem = "{finding.problem.message}: {describe(finding.character, names)}"
  "{in_print} (page {page}, row {row}): {problem} in {finding.excerpt}\n"
}

fn describe(char: Char, names: Names) -> Text {
  claim result.starts_with(excerpts.code_point(char))

  code = excerpts.code_point(char)
  if names.get(char) is some(some(name)) { "{code} {name}" } else { code }
}
