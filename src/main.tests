// Runs the real main, and the real Python, on a simulated machine. The tests here are of its
// options, its input and its output. Those in end_to_end/ use the same helpers, and are of what it
// sets.
import server/scenarios { CommandResult, run_command, start_command, write_file }
import ./helpers { sample_table }

// The machine has the sample table in the file `table`, and a manuscript with no faults in `clean`.
pub fn with_tool(scene: fn()) {
  scenarios.run(main, autostart: false, files: [("clean", "नेपाल\n")], () => {
    write_file("table", sample_table)
    scene()
  })
}

// The tests' own table. It has no rule for !, #, a colon, an accent or the digits from 4 to 8, and
// its only insertion is the number sign.
const small_table = """
  fault-mark 12456
  cell अ 1
  cell इ 24
  cell ई 35
  cell उ 136
  cell क 13
  cell ख 46
  cell ग 1245
  cell घ 126
  cell ज 245
  cell ड 1246
  cell त 2345
  cell द 145
  cell न 1345
  cell प 1234
  cell ब 12
  cell म 134
  cell य 13456
  cell र 1235
  cell ल 123
  cell ष 12346
  cell स 234
  cell ह 125
  cell क्ष 12345
  cell U+093E 345
  cell U+093F 24
  cell U+0940 35
  cell U+0941 136
  cell U+0947 15
  cell U+094B 135
  cell U+0901 3
  cell U+0903 6
  cell U+093C 5
  cell U+094D 4
  cell U+200C none
  cell U+200D none
  cell ० 245
  cell १ 1
  cell २ 12
  cell ३ 14
  cell ९ 24
  cell । 256
  cell ॥ 256-256
  cell ? 236
  cell , 2
  cell ; 23
  cell - 36
  cell ” 356
  reorder consonant virama -> 2 1
  insert 3456 before digit
  """

// Rules that several tests add to it.
pub const silent_accents = "cell U+0951 none\ncell U+0952 none"
pub const inherent_vowel = "insert 1 between consonant vowel"
pub const nukta_first = "reorder consonant nukta -> 2 1"

// Sets the manuscript under the small table, with any more rules at the end of that.
pub fn run_tool(options: Str, manuscript: Str, more_rules: [Str] = []) -> CommandResult {
  write_file("house", "{small_table}\n{more_rules.join("\n")}\n")
  run_command("--table house {options}".trim(), input: manuscript)
}

// Turns each _ into a blank cell.
pub fn with_blanks(text: Str) -> Text { text.replace("_", "\u{2800}") }

// A clean run's result, from its pages' rows with _ for each blank cell.
pub fn bare(pages: [List<Str>]) -> CommandResult {
  CommandResult { stdout: with_blanks(pages.map(rows => "{rows.join("\n")}\n\x0c").join("")) }
}

pub fn refusal(message: Str) -> CommandResult {
  CommandResult { exit_code: 2, stderr: "brailleproof: {message}\n" }
}

test "a clean manuscript gives a proof and exits with 0" with scenarios {
  with_tool(() => {
    stdout = """
      Page 1 of 1
      row   line
        1      1   ⠝⠑⠏⠜⠇
                   नेपाल

      No faults.

      """
    expect run_command("--table table clean") == CommandResult { stdout }
    expect run_command("--table table", input: "") == CommandResult { stdout: "No faults.\n" }
  })
}

test "a manuscript can have a byte-order mark, tabs and CR LF" with scenarios {
  with_tool(() => {
    stdout = """
      Page 1 of 1
      row   line
        1      1   ⠍⠑⠗⠕_⠣⠗
                   मेरो   घर
        2      2
        3      3   ⠅⠇⠍
                   कलम

      No faults.

      """
    write_file("manuscript", "\u{feff}मेरो \t घर\r\n\r\n  कलम\r\n")
    expect run_tool("manuscript", "") == CommandResult { stdout: with_blanks(stdout) }
  })
}

test "bare pages go to standard output, and their faults to standard error" with scenarios {
  with_tool(() => {
    expect run_command("-t table --braille-only clean") == CommandResult { stdout: "⠝⠑⠏⠜⠇\n\x0c" }
    expect run_command("-t table --braille-only --height 2", input: "क\n\nर्\u{200d}यx")
      == CommandResult {
        exit_code: 1,
        stdout: "⠅\n\n\x0c⠈⠗⠽⠻\n\x0c",
        stderr: """
          1 fault:
          line 3, word 1 (page 2, row 1): no rule in the table: U+0078 LATIN SMALL LETTER X in र्\u{200d}य[x]

          """,
      }
  })
}

test "the embosser's file is in Braille ASCII, and wins over bare pages" with scenarios {
  with_tool(() => {
    options = each("--brf", "--brf --braille-only", "--braille-only --brf")
    expect run_command("-t table {options} --height 2", input: "# नेपाल १२\n\nप्रेम।\n")
      == CommandResult {
        exit_code: 1,
        stdout: "] NEP>L #AB\r\n\r\n\x0c@PREM4\r\n\x0c",
        stderr: """
          1 fault:
          line 1, word 1 (page 1, row 1): no rule in the table: U+0023 NUMBER SIGN in [#]

          """,
      }
  })
}

test "input that can't be read is refused, and nothing is printed" with scenarios {
  with_tool(() => {
    expect run_command("-t table x") == refusal("\"x\": no such file or folder")
    expect run_command("-t x clean") == refusal("\"x\": no such file or folder")
    expect run_command("-t table", input: concat(["क\n\n", [0xe0, 0xa4], "\n"]))
      == refusal("standard input: line 3: this isn't UTF-8")
  })
}

test "a table with a mistake is refused" with scenarios {
  with_tool(() => {
    write_file("bad", "fault-mark 1\nfault-mark 2\n")
    expect run_command("-t bad clean") == refusal("bad: line 2: there's already a fault mark")
    write_file("bad", "")
    expect run_command("-t bad clean") == refusal("bad: expected a rule such as `fault-mark 12456`")
    write_file("bad", "fault-mark 12456\ncell U+095B 1356\ncell ज\u{93c} 245-5\n")
    expect run_command("-t bad", input: "घर\n") == refusal(
      "bad: line 3: there's already a rule for these characters, or for an equivalent spelling"
    )
  })
}

test "the options are checked" with scenarios {
  with_tool(() => {
    for arguments in ["clean", "-t table --width 0 clean", "-t table --height 0 clean"] {
      expect run_command(arguments) is CommandResult { exit_code: 2, stdout: "", .. }
    }

    expect run_command("--help").stdout.contains("usage")
  })
}

test "the largest page is no trouble" with scenarios {
  with_tool(() => {
    largest = Int.max_value()
    expect run_command("-t table --width {largest} --height {largest} clean")
      == run_command("-t table clean")
  })
}

test "output that's lost is an error" with scenarios {
  with_tool(() => {
    process = start_command("-t table clean")
    process.close_output()
    expect process.wait_for_exit(1m) == 3
  })
}

test "a book's options are checked" with scenarios {
  with_tool(() => {
    for (options, named) in [
      ("--first-page 2", "--first-page"),
      ("--first-page 1", "--first-page"),
      ("--book --first-page 0", "--first-page"),
      ("--book --first-page 10000", "--first-page"),
      ("--book --height 1", "--height"),
      ("--book --width 1001", "--width"),
      ("--book --width {Int.max_value()}", "--width"),
    ] {
      result = run_command("-t table {options} clean")
      expect result.exit_code == 2 and result.stdout == ""
      expect result.stderr.lines()[0].contains(named)
    }

    expect run_command("-t table --book --height 2 --first-page 9999 clean").exit_code == 0
    expect run_command("-t table --height 1 clean").exit_code == 0
    expect run_command("-t table --width 1001 clean").exit_code == 0
  })
}
