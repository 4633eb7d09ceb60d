// brailleproof --table TABLE [--width CELLS] [--height ROWS] [--book [--first-page N]]
//              [--braille-only] [--brf] [MANUSCRIPT]
//
// Prints a braille proof of a Nepali manuscript, and then a list of its faults.
import cli
import io
import system
import unix { Stderr }
import ./book
import ./braille
import ./excerpts
import ./house_table { HouseTable }
import ./paging { Page }
import ./plain
import ./report

// Prints a braille proof of a Nepali manuscript, and then a list of its faults.
data Options {
  manuscript: cli.File?,          // UTF-8 text, or standard input if it's left out
  house: cli.File,                // the house's cells and reordering rules
  width: braille.Width = 40,      // the most cells on a line
  height: paging.Height = 25,     // the lines on a page
  is_book: Bool,                  // set a finished book
  first_page: paging.FirstPage?,  // the number of the book's first page, or else 1
  braille_only: Bool,             // print bare pages, and list any faults on standard error
  brf: Bool,                      // the same, but in Braille ASCII for an embosser
}
  where is_book or first_page is none, "--first-page needs --book",
    not is_book or height >= 2, "--height has to be at least 2 with --book",
    not is_book or width <= 1000, "--width has to be at most 1000 with --book"

Options is cli.Cli {
  manuscript as "MANUSCRIPT",
  house as "-t --table TABLE",
  width as "--width CELLS",
  height as "--height ROWS",
  is_book as "--book",
  first_page as "--first-page N"
}

// Returns none if the proof is wanted.
fn Options.bare_format(self) -> report.Format? {
  if @brf { :brf } else if @braille_only { :unicode } else { none }
}

// The ways that a run can fail. Each one holds the message for the user.
type Failure = bad_input(Text) | write_failed(Text)

// Reads standard input if there's no file.
fn read_text(file: cli.File?) -> Text {
  claim before io.reader_or_stdin(path) { identical(path, file?.path()) }
  claim if succeeds {
    any io.Reader.read_all(_, _) returned bytes { result == bytes }
  }

  // Nothing is taken from the input beforehand.
  claim never uses files except [io.reader_or_stdin, io.Reader.read_all]
  claim never uses Stdin except [io.reader_or_stdin, io.Reader.read_all]
  claim io.Reader.read_all.calls.size <= 1

  bytes = io.reader_or_stdin(file?.path()).read_all() catch e { fail Failure.bad_input("{e}") }
  if bytes.utf8() is some(text) { return text }

  name = if file is some(named) { "{named}" } else { "standard input" }
  index = bytes.split('\n').list().find_where(line => line.utf8() is none)
    else panic("a line end is never inside a character")
  fail Failure.bad_input("{name}: line {index + 1}: this isn't UTF-8")
}

spec fn was_read(file: cli.File?, text: Str) -> Bool {
  any read_text(named) returned contents { identical(named, file) and contents == text }
}

fn read_table(file: cli.File) -> HouseTable {
  claim before house_table.parse(source) { was_read(some(file), source) }
  claim if succeeds {
    any house_table.parse(_) returned house { identical(result, house) }
  }

  source = read_text(file)
  house_table.parse(source) catch e {
    fail Failure.bad_input(match e {
      :on_line(number, mistake) => "{file}: line {number}: {mistake.message}"
      :no_fault_mark => "{file}: expected a rule such as `fault-mark 12456`"
    })
  }
}

fn print(text: Str) {
  io.write_stdout(text) catch e { fail Failure.write_failed("the output is incomplete: {e}") }
}

// All of these pages and their faults were written, and nothing else went to standard output.
spec fn was_printed(pages: [Page], options: Options) -> Bool {
  if options.bare_format() is some(format) {
    io.printed() == report.expected_bare_pages(pages, format)
      and (report.has_no_faults(pages) or any report.names_of_faults(_) returned names {
        any Stderr.write(bytes) returned :done { bytes == report.expected_fault_list(pages, names) }
      })
  } else {
    any report.names_of_faults(_) returned names {
      io.printed() == report.expected_proof_pages(pages) + report.expected_fault_list(pages, names)
    }
  }
}

fn set_pages(house: HouseTable, manuscript: Str, options: Options) -> List<Page> {
  // They're the pages of this table and manuscript, in the size that was asked for.
  claim if not options.is_book {
    succeeds and any plain.typeset(its_house, its_manuscript, width) returned rows {
      identical(its_house, house)
        and its_manuscript == manuscript
        and width == options.width
        and result == paging.plain(rows, options.height)
    }
  }

  claim if options.is_book and succeeds {
    any book.typeset(its_house, its_manuscript, width) returned blocks {
      identical(its_house, house)
        and its_manuscript == manuscript
        and width == options.width
        and result
          == paging.numbered(house, blocks, width, options.height, options.first_page else 1)
    }
  }

  if not options.is_book {
    return paging.plain(plain.typeset(house, manuscript, options.width), options.height)
  }

  blocks = book.typeset(house, manuscript, options.width)
  paging.numbered(house, blocks, options.width, options.height, options.first_page else 1) catch e {
    fail Failure.bad_input(match e {
      :no_rule(number, digit) =>
        "page number {number}: no rule in the table: {excerpts.code_point(digit)}"
      :too_wide(number) => "page number {number} is wider than a row"
    })
  }
}

// Returns the number of faults.
fn run(options: Options) -> Int {
  // It sets the whole of the manuscript that was named, with the given table and options.
  claim before set_pages(house, manuscript, given) {
    identical(given, options)
      and was_read(options.manuscript, manuscript)
      and any read_table(file) returned named {
        identical(file, options.house) and identical(named, house)
      }
  }

  claim if succeeds {
    any set_pages(_, _, _) returned pages {
      was_printed(pages, options) and (result == 0) == report.has_no_faults(pages)
    }
  }

  house = read_table(options.house)
  pages = set_pages(house, read_text(options.manuscript), options)
  fault_count = report.fault_count(pages)
  if options.bare_format() is some(format) {
    // Each is still written if the other is lost.
    is_listed = fault_count == 0 or Stderr.write(report.fault_list(pages)) is :done
    print(report.bare_pages(pages, format))
    if not is_listed { fail Failure.write_failed("the fault list is incomplete") }
  } else {
    print(report.proof_pages(pages))
    print(report.fault_list(pages))
  }

  fault_count
}

// Prints the message on standard error, with any control characters escaped, and returns the code.
fn report_error(exit_code: u8, message: Str) -> u8 {
  io.report(exit_code, "brailleproof: {system.unquoted_line(message)}")
}

fn main() -> u8 {
  claim before run(options) {
    any cli.read<Options>(_, _, _, _, _) returned given { identical(options, given) }
  }

  claim never uses Stdout except [run, cli.read, cli.report]
  claim run.calls.size <= 1

  // Once it has its options it runs, and it only exits with 0 or 1 if all was read and written.
  claim cli.read<Options> called and (not cli.read<Options> returned _ or run called)
  claim every run(_) returned count {
    result == if count == 0 { 0 } else { 1 }
  }

  claim if run failed _ { result >= 2 }
  claim if result < 2 {
    run returned _ or any cli.read<Options>(_, _, _, _, _) failed e { e.reason is :help }
  }

  options = cli.read<Options>("brailleproof") catch e { return cli.report(e) }
  fault_count = run(options) catch failure {
    return match failure {
      :bad_input(message) => report_error(2, message)
      :write_failed(message) => report_error(3, message)
    }
  }

  if fault_count == 0 { 0 } else { 1 }
}
