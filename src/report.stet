// Writes out a book's pages and its faults.
import ./book { Finding, Row }
import ./braille
import ./excerpts
import ./unicode_data { UnicodeData }

pub type Height = Int where it >= 1, "has to be at least 1"

// Shows each row of braille above its print, with its manuscript line and a ! if it has a fault.
pub fn proof_pages(rows: [Row], height: Height) -> Text {
  var text = ""
  for index, page in rows.chunks(height).list() {
    text.add("Page {index + 1} of {rows.size.ceil_div(height)}\nrow   line\n")
    for at, row in page {
      flag = if row.findings.is_empty() { " " } else { "!" }
      margin = "{"{at + 1}".pad_start(3)} {"{row.manuscript_line}".pad_start(6)} {flag} "
      text.add("{margin}{braille.patterns(row.cells)}".trim_end())
      if not row.print.is_empty() { text.add("\n{" ".repeat(margin.size)}{row.print}") }
      text.add("\n")
    }

    text.add("\n")
  }

  text
}

// Just the braille, with a form feed after each page.
pub fn braille_pages(rows: [Row], height: Height) -> Text {
  var text = ""
  for page in rows.chunks(height) {
    for row in page { text.add("{braille.patterns(row.cells)}\n") }
    text.add("\x0c")
  }

  text
}

pub fn fault_count(rows: [Row]) -> Int {
  claim (result == 0) == every row in rows { row.findings.is_empty() }

  rows.sum(row => row.findings.size)
}

// Python's name for each character that's at fault, if it has one. They're looked up first, since a
// claim can't call Python.
pub type Names = Map<Char, Text?>

fn names_of_faults(rows: [Row]) -> Names {
  var names = Names()
  for row in rows {
    for finding in row.findings {
      _ = names.get_or_insert_by(finding.character, () => UnicodeData.name(finding.character))
    }
  }

  names
}

// A heading, and then one entry for each finding of each row, in order.
pub spec fn listing(rows: [Row], height: Height, names: Names) -> [u8] {
  count = rows.sum(row => row.findings.size)
  if count == 0 { return "No faults.\n" }
  decimal_with_commas(count)
    + (if count == 1 { " fault:\n" } else { " faults:\n" })
    + entries(rows, height, names)
}

spec fn entries(rows: [Row], height: Height, names: Names) -> [u8] {
  row = rows.last() else return []
  before = rows[..rows.size - 1]
  entries(before, height, names) + row.findings.flat_map(
    finding => entry(row.manuscript_line, before.size, height, finding, names)
  )
}

spec fn entry(line: Int, index: Int, height: Height, finding: Finding, names: Names) -> [u8] {
  opaque
  "line {line}, word {finding.word_number} (page {index / height + 1}, row {index % height + 1}): "
    + "{finding.problem.message}: {describe(finding.character, names)} in {finding.excerpt}\n"
}

pub fn fault_list(rows: [Row], height: Height) -> Text {
  claim any names_of_faults(_) returned names { result == listing(rows, height, names) }

  list_faults(rows, height, names_of_faults(rows))
}

fn list_faults(rows: [Row], height: Height, names: Names) -> Text {
  claim result == listing(rows, height, names)

  count = fault_count(rows)
  if count == 0 { return "No faults.\n" }

  var text = "{count.with_noun("fault", "faults")}:\n"
  spec heading = text
  for index, row in rows {
    invariant text == heading + entries(rows[..index], height, names)

    spec before = text
    for at, finding in row.findings {
      invariant text
        == before + row.findings[..at].flat_map(
          each => entry(row.manuscript_line, index, height, each, names)
        )

      text.add(entry_for(row.manuscript_line, index, height, finding, names))
    }
  }

  text
}

fn entry_for(line: Int, index: Size, height: Height, finding: Finding, names: Names) -> Text {
  claim result == entry(line, index, height, finding, names)

  in_print = "line {line}, word {finding.word_number}"
  in_braille = "page {index / height + 1}, row {index % height + 1}"
  problem = "{finding.problem.message}: {describe(finding.character, names)}"
  "{in_print} ({in_braille}): {problem} in {finding.excerpt}\n"
}

fn describe(char: Char, names: Names) -> Text {
  claim result.starts_with(excerpts.code_point(char))

  code = excerpts.code_point(char)
  if names.get(char) is some(some(name)) { "{code} {name}" } else { code }
}
