// brailleproof --table TABLE [--width CELLS] [--height ROWS] [--braille-only] [MANUSCRIPT]
//
// Prints a braille proof of a Nepali manuscript, and then a list of its faults.
import cli
import io
import system
import unix { Stderr }
import ./book
import ./house_table { HouseTable }
import ./layout
import ./report

// Prints a braille proof of a Nepali manuscript, and then a list of its faults.
data Options {
  manuscript: cli.File?,       // UTF-8 text, or standard input if it's left out
  house: cli.File,             // the house's cells and reordering rules
  width: layout.Width = 40,    // the most cells on a line
  height: report.Height = 25,  // the lines on a page
  braille_only: Bool,          // print bare pages, and list any faults on standard error
}

Options is cli.Cli {
  manuscript as "MANUSCRIPT",
  house as "-t --table TABLE",
  width as "--width CELLS",
  height as "--height ROWS"
}

// The ways that a run can fail. Each one holds the message for the user.
type Failure = bad_input(Text) | write_failed(Text)

// Reads standard input if there's no file.
fn read_text(file: cli.File?) -> Text {
  bytes = io.reader_or_stdin(file?.path()).read_all() catch e { fail Failure.bad_input("{e}") }
  if bytes.utf8() is some(text) { return text }

  name = if file is some(named) { "{named}" } else { "standard input" }
  index = bytes.split('\n').list().find_where(line => line.utf8() is none)
    else panic("a line end is never inside a character")
  fail Failure.bad_input("{name}: line {index + 1}: this isn't UTF-8")
}

fn read_table(file: cli.File) -> HouseTable {
  source = read_text(file)
  house_table.parse(source) catch e {
    fail Failure.bad_input(match e {
      :on_line(number, mistake) => "{file}: line {number}: {mistake.message}"
      :no_fault_mark => "{file}: expected a rule such as `fault-mark 12456`"
    })
  }
}

fn print(text: Str) {
  io.write_stdout(text) catch e { fail Failure.write_failed("the output is incomplete: {e}") }
}

// Returns the number of faults.
fn run(options: Options) -> Int {
  house = read_table(options.house)
  rows = book.typeset(house, read_text(options.manuscript), options.width)
  fault_count = report.fault_count(rows)
  if options.braille_only {
    // Each is still written if the other is lost.
    is_listed = fault_count == 0 or Stderr.write(report.fault_list(rows, options.height)) is :done
    print(report.braille_pages(rows, options.height))
    if not is_listed { fail Failure.write_failed("the fault list is incomplete") }
  } else {
    print(report.proof_pages(rows, options.height))
    print(report.fault_list(rows, options.height))
  }

  fault_count
}

// Prints the message on standard error, with any control characters escaped, and returns the code.
fn report_error(exit_code: u8, message: Str) -> u8 {
  io.report(exit_code, "brailleproof: {system.unquoted_line(message)}")
}

fn main() -> u8 {
  options = cli.read<Options>("brailleproof") catch e { return cli.report(e) }
  fault_count = run(options) catch failure {
    return match failure {
      :bad_input(message) => report_error(2, message)
      :write_failed(message) => report_error(3, message)
    }
  }

  if fault_count == 0 { 0 } else { 1 }
}
