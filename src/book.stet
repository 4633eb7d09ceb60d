// Sets a whole manuscript as rows of braille, each tied to the manuscript line that it came from.
import ./braille { Cell }
import ./characters { Character, Reader }
import ./excerpts
import ./faults { Problem }
import ./house_table { HouseTable }
import ./layout { Line, Width }
import ./syllables
import ./transcription

// One braille line. `print` is the part of the manuscript that it holds.
pub data Row { manuscript_line: Int, cells: List<Cell>, print: Text, findings: List<Finding> }

// A fault, in an editor's terms. Its place is a word and not a column, which normalizing can move.
pub data Finding { problem: Problem, word_number: Int, character: Char, excerpt: Text }

pub fn typeset(house: HouseTable, manuscript: Str, width: Width) -> List<Row> {
  claim every row in result { row.cells.size <= width }

  var rows = List<Row>(), reader = Reader()
  for index, text in manuscript.lines() {
    source = reader.read(text)
    var word_number = 0
    for line in set_line(house, source, width) {
      rows.push(row_of(line, source, index + 1, edit word_number))
    }
  }

  rows
}

fn set_line(house: HouseTable, source: [Character], width: Width) -> List<Line> {
  claim every line in result { line.cells.size <= width }

  // Lines are made of whole syllables of the manuscript.
  claim every line in result {
    every syllable in line.syllables { syllables.is_syllable(source, syllable.span) }
  }

  // Every character but a space is on a line, along with any fault that it has.
  claim every at in 0..source.size {
    source[at].kind is :space or any line in result {
      any syllable in line.syllables { transcription.accounts_for(house, source, at, syllable) }
    }
  }

  fitted = transcription.transcribe(house, source)
    .map(syllable => layout.fitted(syllable, width, house.fault_mark))
  layout.wrap(fitted, width)
}

// `word_number` counts the words of the manuscript line so far.
fn row_of(line: Line, source: [Character], manuscript_line: Int, edit word_number: Int) -> Row {
  claim result.cells == line.cells and result.manuscript_line == manuscript_line
  claim result.findings.map(finding => finding.problem)
    == line.syllables.flat_map(syllable => syllable.faults.map(fault => fault.problem))

  var findings = List<Finding>()
  for syllable in line.syllables {
    if syllable.starts_word { word_number += 1 }
    for fault in syllable.faults {
      character = source[fault.at].value
      excerpt = excerpts.point_at(source, fault.at)
      findings.push(Finding { problem: fault.problem, word_number, character, excerpt })
    }
  }

  print = match (line.syllables.first()?.span, line.syllables.last()?.span) {
    (some(first), some(last)) => excerpts.quote(source, first.start, last.end)
    else => ""
  }

  Row { manuscript_line, cells: line.cells, print, findings }
}
