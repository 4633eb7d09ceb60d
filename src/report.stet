// Writes out a book's pages and its faults.
import ./book { Row }
import ./braille
import ./excerpts
import ./unicode_data { UnicodeData }

pub type Height = Int where it >= 1, "has to be at least 1"

// Shows each row of braille above its print, with its manuscript line and a ! if it has a fault.
pub fn proof_pages(rows: [Row], height: Height) -> Text {
  var text = ""
  for index, page in rows.chunks(height).list() {
    text.add("Page {index + 1} of {rows.size.ceil_div(height)}\nrow   line\n")
    for at, row in page {
      flag = if row.findings.is_empty() { " " } else { "!" }
      margin = "{"{at + 1}".pad_start(3)} {"{row.manuscript_line}".pad_start(6)} {flag} "
      text.add("{margin}{braille.patterns(row.cells)}".trim_end())
      if not row.print.is_empty() { text.add("\n{" ".repeat(margin.size)}{row.print}") }
      text.add("\n")
    }

    text.add("\n")
  }

  text
}

// Just the braille, with a form feed after each page.
pub fn braille_pages(rows: [Row], height: Height) -> Text {
  var text = ""
  for page in rows.chunks(height) {
    for row in page { text.add("{braille.patterns(row.cells)}\n") }
    text.add("\x0c")
  }

  text
}

pub fn fault_count(rows: [Row]) -> Int { rows.sum(row => row.findings.size) }

pub fn fault_list(rows: [Row], height: Height) -> Text {
  count = fault_count(rows)
  if count == 0 { return "No faults.\n" }

  var text = "{count.with_noun("fault", "faults")}:\n"
  for index, row in rows {
    for finding in row.findings {
      in_print = "line {row.manuscript_line}, word {finding.word_number}"
      in_braille = "page {index / height + 1}, row {index % height + 1}"
      problem = "{finding.problem.message}: {describe(finding.character)}"
      text.add("{in_print} ({in_braille}): {problem} in {finding.excerpt}\n")
    }
  }

  text
}

fn describe(char: Char) -> Text {
  code = excerpts.code_point(char)
  if UnicodeData.name(char) is some(name) { "{code} {name}" } else { code }
}
