// Turns one manuscript line into the pieces that layout puts on rows, with or without --book.
part proofs/pieces

import ./braille { Cell, Width }
import ./characters { Character }
import ./excerpts
import ./faults { Fault, Finding, Problem }
import ./house_table { HouseTable }
import ./spelling
import ./syllables
import ./transcription { Syllable }

// A syllable, with all that the proof says about it, so that layout can't change any of that.
pub data Piece {
  syllable: Syllable,
  starts_mark: Bool,  // it begins a closing mark, which is a word such as a danda
  line_number: Int,
  print: Text,  // with the spaces before it
  findings: List<Finding>,
}

pub spec fn are_pieces_of(
  house: HouseTable,
  line: [Character],
  line_number: Int,
  width: Width,
  pieces: [Piece],
) -> Bool {
  holds_line(house, line, width, pieces.map(piece => piece.syllable)) and every piece in pieces {
    piece.line_number == line_number
      and reports_its_faults(piece, line)
      and piece.starts_mark == begins_mark(piece.syllable, line)
  }
}

spec fn begins_mark(syllable: Syllable, line: [Character]) -> Bool {
  syllable.starts_word
    and line.get(syllable.span.start)?.value is some(first)
    and ['।', '॥', '?', '!', ',', ';', ':'].has(first)
}

// Every character but a space is there once and in order, in whole syllables with the right cells.
spec fn holds_line(house: HouseTable, line: [Character], width: Width, all: [Syllable]) -> Bool {
  syllables.places_in(all.map(syllable => syllable.span)) == syllables.places_to_set(line)
    and every syllable in all {
      syllables.is_syllable(line, syllable.span) and is_fitted(house, line, width, syllable)
    }
}

// The syllable is as the table has it, or else it's too wide, and is marked and reported.
spec fn is_fitted(house: HouseTable, line: [Character], width: Width, syllable: Syllable) -> Bool {
  span = syllable.span
  span.end <= line.size
    and if transcription.cells_for(house, line, span).size <= width {
      transcription.is_transcribed(house, line, syllable)
    } else {
      syllable.starts_word == transcription.starts_word(line, span)
        and syllable.cells == [house.fault_mark]
        and syllable.faults
          == transcription.faults_for(house, line, span)
            + [Fault { at: span.start, problem: :too_wide }]
    }
}

// The piece has one finding for each of its syllable's faults, under its own line.
spec fn reports_its_faults(piece: Piece, line: [Character]) -> Bool {
  piece.findings.map(finding => (finding.problem, some(finding.character)))
      == piece.syllable.faults.map(fault => (fault.problem, line.get(fault.at)?.value))
    and every finding in piece.findings { finding.line_number == piece.line_number }
}

pub spec fn findings_in(pieces: [Piece]) -> [Finding] { pieces.flat_map(piece => piece.findings) }

// No character without a rule, and no misspelled one, is missing from these findings.
pub spec fn lists_every_fault(house: HouseTable, line: [Character], findings: [Finding]) -> Bool {
  opaque
  every at, character in line {
    character.kind is :space
      or ((transcription.has_rule(house, line, at)
          or is_listed(findings, :no_rule, character.value))
        and if spelling.problem_at(line, at) is some(problem) {
          is_listed(findings, problem, character.value)
        })
  }
}

spec fn is_listed(findings: [Finding], problem: Problem, character: Char) -> Bool {
  any finding in findings {
    finding.problem == problem and finding.character == character
  }
}

// The syllables of one manuscript line, each with its print and its findings.
pub fn pieces_of(
  house: HouseTable,
  line: [Character],
  line_number: Int,
  width: Width,
) -> List<Piece> {
  claim are_pieces_of(house, line, line_number, width, result)
  claim every piece in result { piece.syllable.cells.size <= width }
  claim lists_every_fault(house, line, findings_in(result))

  var to_set = fitted_syllables(house, line, width)
  spec all = to_set
  var pieces = List<Piece>(), word_number = 0, quoted = 0
  for syllable in take to_set {
    if syllable.starts_word { word_number += 1 }
    findings = syllable.faults.map(fault => Finding {
      problem: fault.problem,
      line_number,
      word_number,
      character: line[fault.at].value,
      excerpt: excerpts.point_at(line, fault.at),
    })

    print = excerpts.quote(line, quoted, syllable.span.end)
    quoted = syllable.span.end
    starts_mark = syllable.starts_word and is_closing(line[syllable.span.start].value)
    pieces.push(Piece { syllable, starts_mark, line_number, print, findings })
  }

  proof faults_reach_findings(house, line, all, pieces)
  pieces
}

// A word that begins with one of these is a closing mark.
fn is_closing(char: Char) -> Bool { char is '।' | '॥' | '?' | '!' | ',' | ';' | ':' }

fn fitted_syllables(house: HouseTable, line: [Character], width: Width) -> List<Syllable> {
  claim holds_line(house, line, width, result)
  claim every syllable in result { syllable.cells.size <= width }
  claim every at in 0..line.size {
    line[at].kind is :space
      or any syllable in result { transcription.accounts_for(house, line, at, syllable) }
  }

  transcription.transcribe(house, line).map(syllable => fitted(syllable, width, house.fault_mark))
}

// A syllable that's wider than a row can be neither broken nor set, so it becomes a fault.
fn fitted(take syllable: Syllable, width: Width, fault_mark: Cell) -> Syllable {
  claim result.cells.size <= width and result.span == old syllable.span
  claim result.starts_word == old syllable.starts_word
  claim if old syllable.cells.size <= width {
    result == old syllable
  } else {
    result.cells == [fault_mark]
      and result.faults
        == old syllable.faults + [Fault { at: result.span.start, problem: :too_wide }]
  }

  if syllable.cells.size > width {
    syllable.cells = [fault_mark]
    syllable.faults.push(Fault { at: syllable.span.start, problem: :too_wide })
  }

  syllable
}
