// These tests run the real main, and the real Python, on a simulated machine.
import server/scenarios { CommandResult, run_command, start_command, write_file }
import ./helpers { sample_table }

fn with_tool(scene: fn()) {
  scenarios.run(main, autostart: false, files: [("clean", "नेपाल\n")], () => {
    write_file("table", sample_table)
    scene()
  })
}

// The tests' own table. It has no rule for !, #, a colon, an accent or the digits from 4 to 8, and
// its only insertion is the number sign.
const small_table = """
  fault-mark 12456
  cell अ 1
  cell इ 24
  cell ई 35
  cell उ 136
  cell क 13
  cell ख 46
  cell ग 1245
  cell घ 126
  cell ज 245
  cell ड 1246
  cell त 2345
  cell द 145
  cell न 1345
  cell प 1234
  cell ब 12
  cell म 134
  cell य 13456
  cell र 1235
  cell ल 123
  cell ष 12346
  cell स 234
  cell ह 125
  cell क्ष 12345
  cell U+093E 345
  cell U+093F 24
  cell U+0940 35
  cell U+0941 136
  cell U+0947 15
  cell U+094B 135
  cell U+0901 3
  cell U+0903 6
  cell U+093C 5
  cell U+094D 4
  cell U+200C none
  cell U+200D none
  cell ० 245
  cell १ 1
  cell २ 12
  cell ३ 14
  cell ९ 24
  cell । 256
  cell ॥ 256-256
  cell ? 236
  cell , 2
  cell ; 23
  cell - 36
  cell ” 356
  reorder consonant virama -> 2 1
  insert 3456 before digit
  """

// Rules that several tests add to it.
const silent_accents = "cell U+0951 none\ncell U+0952 none"
const inherent_vowel = "insert 1 between consonant vowel"
const nukta_first = "reorder consonant nukta -> 2 1"

// Sets the manuscript under the small table, with any more rules at the end of that.
fn run_tool(options: Str, manuscript: Str, more_rules: [Str] = []) -> CommandResult {
  write_file("house", "{small_table}\n{more_rules.join("\n")}\n")
  run_command("--table house {options}".trim(), input: manuscript)
}

// Turns each _ into a blank cell.
fn with_blanks(text: Str) -> Text { text.replace("_", "\u{2800}") }

// A clean run's result, from its pages' rows with _ for each blank cell.
fn bare(pages: [List<Str>]) -> CommandResult {
  CommandResult { stdout: with_blanks(pages.map(rows => "{rows.join("\n")}\n\x0c").join("")) }
}

fn refusal(message: Str) -> CommandResult {
  CommandResult { exit_code: 2, stderr: "brailleproof: {message}\n" }
}

test "a clean manuscript gives a proof and exits with 0" with scenarios {
  with_tool(() => {
    stdout = """
      Page 1 of 1
      row   line
        1      1   ⠝⠑⠏⠜⠇
                   नेपाल

      No faults.

      """
    expect run_command("--table table clean") == CommandResult { stdout }
    expect run_command("--table table", input: "") == CommandResult { stdout: "No faults.\n" }
  })
}

test "faults are flagged and listed, and it exits with 1" with scenarios {
  with_tool(() => {
    stdout = """
      Page 1 of 2
      row   line
        1      1   ⠍⠑⠗⠕
                   मेरो
        2      1 ! ⠅⠊⠊⠞⠜⠃
                   कििताब
        3      2

      Page 2 of 2
      row   line
        1      3 ! ⠅⠇⠍⠻
                   क<U+200D>लम<U+001B>

      4 faults:
      line 1, word 2 (page 1, row 2): doubled vowel sign: U+093F DEVANAGARI VOWEL SIGN I in कि[◌\u{93f}]ताब
      line 3, word 1 (page 2, row 1): stray joiner: U+200D ZERO WIDTH JOINER in क[U+200D]लम<U+001B>
      line 3, word 1 (page 2, row 1): invisible character: U+001B in क<U+200D>लम[U+001B]
      line 3, word 1 (page 2, row 1): no rule in the table: U+001B in क<U+200D>लम[U+001B]

      """
    expect run_command("-t table --width 8 --height 3", input: "मेरो कििताब\n\nक\u{200d}लम\x1b")
      == CommandResult { exit_code: 1, stdout }
  })
}

test "bare pages go to standard output, and their faults to standard error" with scenarios {
  with_tool(() => {
    expect run_command("-t table --braille-only clean") == CommandResult { stdout: "⠝⠑⠏⠜⠇\n\x0c" }
    expect run_command("-t table --braille-only --height 2", input: "क\n\nर्\u{200d}यx")
      == CommandResult {
        exit_code: 1,
        stdout: "⠅\n\n\x0c⠈⠗⠽⠻\n\x0c",
        stderr: """
          1 fault:
          line 3, word 1 (page 2, row 1): no rule in the table: U+0078 LATIN SMALL LETTER X in र्\u{200d}य[x]

          """,
      }
  })
}

test "the embosser's file is in Braille ASCII, and wins over bare pages" with scenarios {
  with_tool(() => {
    options = each("--brf", "--brf --braille-only", "--braille-only --brf")
    expect run_command("-t table {options} --height 2", input: "# नेपाल १२\n\nप्रेम।\n")
      == CommandResult {
        exit_code: 1,
        stdout: "] NEP>L #AB\r\n\r\n\x0c@PREM4\r\n\x0c",
        stderr: """
          1 fault:
          line 1, word 1 (page 1, row 1): no rule in the table: U+0023 NUMBER SIGN in [#]

          """,
      }
  })
}

test "an insertion looks back past accents" with scenarios {
  with_tool(() => {
    rules = [
      silent_accents,
      inherent_vowel,
      "insert 1 between nukta vowel",
      "insert 56 between digit consonant",
    ]

    expect run_tool("--braille-only", "ग\u{951}ई प्र\u{952}उग\n", rules)
      == CommandResult { stdout: "⠛⠁⠔\u{2800}⠈⠏⠗⠁⠥⠛\n\x0c" }

    words = "१\u{951}ब १\u{951}२ गा\u{951}ई ग\u{93c}\u{951}\u{952}ई\n"
    expect run_tool("--braille-only", words, rules)
      == CommandResult { stdout: "⠼⠁⠰⠃\u{2800}⠼⠁⠼⠃\u{2800}⠛⠜⠔\u{2800}⠛⠐⠁⠔\n\x0c" }
  })
}

test "inserted cells follow an accent's own, and stay with the later syllable" with scenarios {
  with_tool(() => {
    expect run_tool("--braille-only --width 3", "ग\u{951}ई\n", ["cell U+0951 45", inherent_vowel])
      == CommandResult { stdout: "⠛⠘\n⠁⠔\n\x0c" }
  })
}

test "an insertion that can never apply is accepted, and does nothing" with scenarios {
  with_tool(() => {
    rules = [
      silent_accents,
      inherent_vowel,
      "insert 6 between accent vowel",
      "insert 6 between virama consonant",
    ]
    expect run_tool("--braille-only", "गा\u{951}ई क्क\n", rules)
      == CommandResult { stdout: "⠛⠜⠔\u{2800}⠈⠅⠅\n\x0c" }
  })
}

const udatta = "U+0951 DEVANAGARI STRESS SIGN UDATTA"

test "a doubled accent is reported, and two different ones aren't" with scenarios {
  with_tool(() => {
    stdout = """
      Page 1 of 1
      row   line
        1      1   ⠅
                   क\u{952}\u{951}
        2      2 ! ⠛\u{2800}⠅
                   ग क\u{951}\u{951}

      1 fault:
      line 2, word 2 (page 1, row 2): doubled sign: {udatta} in क\u{951}[◌\u{951}]

      """
    expect run_tool("", "क\u{951}\u{952}\nग क\u{951}\u{951}\n", [silent_accents])
      == CommandResult { exit_code: 1, stdout }
  })
}

test "an accent is doubled if normalizing puts it beside the same one" with scenarios {
  with_tool(() => {
    stdout = """
      Page 1 of 1
      row   line
        1      1 ! ⠅
                   क\u{952}\u{951}\u{951}

      1 fault:
      line 1, word 1 (page 1, row 1): doubled sign: {udatta} in क\u{952}\u{951}[◌\u{951}]

      """
    expect run_tool("", "क\u{951}\u{952}\u{951}\n", [silent_accents])
      == CommandResult { exit_code: 1, stdout }
  })
}

test "a doubled accent with no rule is reported for both, the doubling first" with scenarios {
  with_tool(() => {
    stdout = """
      Page 1 of 1
      row   line
        1      1 ! ⠛⠻⠻⠁⠔
                   ग\u{951}\u{951}ई

      3 faults:
      line 1, word 1 (page 1, row 1): no rule in the table: {udatta} in ग[◌\u{951}]\u{951}ई
      line 1, word 1 (page 1, row 1): doubled sign: {udatta} in ग\u{951}[◌\u{951}]ई
      line 1, word 1 (page 1, row 1): no rule in the table: {udatta} in ग\u{951}[◌\u{951}]ई

      """
    expect run_tool("", "ग\u{951}\u{951}ई\n", [inherent_vowel])
      == CommandResult { exit_code: 1, stdout }
  })
}

test "input that can't be read is refused, and nothing is printed" with scenarios {
  with_tool(() => {
    expect run_command("-t table x") == refusal("\"x\": no such file or folder")
    expect run_command("-t x clean") == refusal("\"x\": no such file or folder")
    expect run_command("-t table", input: concat(["क\n\n", [0xe0, 0xa4], "\n"]))
      == refusal("standard input: line 3: this isn't UTF-8")
  })
}

test "a table with a mistake is refused" with scenarios {
  with_tool(() => {
    write_file("bad", "fault-mark 1\nfault-mark 2\n")
    expect run_command("-t bad clean") == refusal("bad: line 2: there's already a fault mark")
    write_file("bad", "")
    expect run_command("-t bad clean") == refusal("bad: expected a rule such as `fault-mark 12456`")
  })
}

test "the options are checked" with scenarios {
  with_tool(() => {
    for arguments in ["clean", "-t table --width 0 clean", "-t table --height 0 clean"] {
      expect run_command(arguments) is CommandResult { exit_code: 2, stdout: "", .. }
    }

    expect run_command("--help").stdout.contains("usage")
  })
}

test "the largest page is no trouble" with scenarios {
  with_tool(() => {
    largest = Int.max_value()
    expect run_command("-t table --width {largest} --height {largest} clean")
      == run_command("-t table clean")
  })
}

test "output that's lost is an error" with scenarios {
  with_tool(() => {
    process = start_command("-t table clean")
    process.close_output()
    expect process.wait_for_exit(1m) == 3
  })
}

test "a book's lines run together as paragraphs, on numbered pages" with scenarios {
  with_tool(() => {
    manuscript = "\nमेरो घर\nनेपाल मा।\n \t\n\nकिताब\n  कलम र\nकिताब\n"
    expect run_tool("--book --braille-only --width 12 --height 4", manuscript) == bare([
      ["__________⠼⠁", "__⠍⠑⠗⠕_⠣⠗", "⠝⠑⠏⠜⠇_⠍⠜⠲", "__⠅⠊⠞⠜⠃"],
      ["__________⠼⠃", "__⠅⠇⠍_⠗", "⠅⠊⠞⠜⠃"],
    ])
    expect run_tool("--book --braille-only --width 5", "कलम\n\nमेरो\n\nकिताबमा र\n")
      == bare([["___⠼⠁", "__⠅⠇⠍", "⠍⠑⠗⠕", "⠅⠊⠞⠜⠃", "⠍⠜_⠗"]])
  })
}

test "a book's headings are centered, and start pages" with scenarios {
  with_tool(() => {
    manuscript = "# मेरो घर नेपाल\nकलम\n## घर\nकिताब\n## नाम\nकलम\n# किताब\n## घर\nकलम\n"
    expect run_tool("--book --braille-only --width 10 --height 7", manuscript) == bare([
      ["________⠼⠁", "_⠍⠑⠗⠕_⠣⠗", "__⠝⠑⠏⠜⠇", "__⠅⠇⠍", "", "____⠣⠗", "__⠅⠊⠞⠜⠃"],
      ["________⠼⠃", "___⠝⠜⠍", "__⠅⠇⠍"],
      ["________⠼⠉", "__⠅⠊⠞⠜⠃", "", "____⠣⠗", "__⠅⠇⠍"],
    ])
    expect run_tool("--book --brf --width 8 --height 5 --first-page 9", "कलम\n\nघर\n## नाम\nकलम\n")
      == CommandResult {
        stdout: "      #I\r\n  KLM\r\n  <R\r\n\x0c     #AJ\r\n  N>M\r\n  KLM\r\n\x0c",
      }
  })
}

test "a book's proof and faults have its embossed pages and rows" with scenarios {
  with_tool(() => {
    stdout = """
      Page 12 of 13
      row   line
        1      -   _____________⠼⠁⠃
        2      1 ! ____⠍⠑⠑⠗⠕_⠣⠗
                   मेेरो घर
        3      2 ! __⠅⠇⠍_⠗_⠅⠊⠊⠞⠜⠃
                   कलम र कििताब
        4      3   ⠝⠑⠏⠜⠇
                   नेपाल
        5      -
        6      4   ______⠝⠜⠍
                   नाम
        7      5 ! __⠣⠗_⠻
                   घर #

      Page 13 of 13
      row   line
        1      -   _____________⠼⠁⠉
        2      7   ______⠅⠇⠍
                   कलम

      3 faults:
      line 1, word 2 (page 12, row 2): doubled vowel sign: U+0947 DEVANAGARI VOWEL SIGN E in मे[◌\u{947}]रो
      line 3, word 2 (page 12, row 3): doubled vowel sign: U+093F DEVANAGARI VOWEL SIGN I in कि[◌\u{93f}]ताब
      line 6, word 1 (page 12, row 7): no rule in the table: U+0023 NUMBER SIGN in [#]

      """
    manuscript = "# मेेरो घर\nकलम  \nर कििताब नेपाल\n## नाम\nघर\n#\n# कलम\n"
    expect run_tool("--book --width 16 --height 7 --first-page 12", manuscript)
      == CommandResult { exit_code: 1, stdout: with_blanks(stdout) }
  })
}

test "a book with no words has no pages" with scenarios {
  with_tool(() => {
    expect run_tool("--book --first-page 4", " \n\n") == CommandResult { stdout: "No faults.\n" }
    expect run_tool("--book --first-page 4 --brf", " \n\n") == CommandResult {}
  })
}

test "a page number that can't be set is refused, and nothing is printed" with scenarios {
  with_tool(() => {
    options = "--height 2 {each("", "--braille-only", "--brf")} --first-page"
    expect run_tool("--book {options} 3", each("# घर\n# कलम\n", "घर\n कलम x\n"))
      == refusal("page number 4: no rule in the table: U+096A")
    expect run_tool("--book {options} 9 --width 2", "घर\n घर\n")
      == refusal("page number 10 is wider than a row")
  })
}

test "a book's options are checked" with scenarios {
  with_tool(() => {
    for (options, named) in [
      ("--first-page 2", "--first-page"),
      ("--first-page 1", "--first-page"),
      ("--book --first-page 0", "--first-page"),
      ("--book --first-page 10000", "--first-page"),
      ("--book --height 1", "--height"),
      ("--book --width 1001", "--width"),
      ("--book --width {Int.max_value()}", "--width"),
    ] {
      result = run_command("-t table {options} clean")
      expect result.exit_code == 2 and result.stdout == ""
      expect result.stderr.lines()[0].contains(named)
    }

    expect run_command("-t table --book --height 2 --first-page 9999 clean").exit_code == 0
    expect run_command("-t table --height 1 clean").exit_code == 0
    expect run_command("-t table --width 1001 clean").exit_code == 0
  })
}

test "a book can be 1000 cells wide" with scenarios {
  with_tool(() => {
    expect run_tool("--book --brf --width 1000", "घर ।\n")
      == CommandResult { stdout: "{" ".repeat(998)}#A\r\n  <R 4\r\n\x0c" }
  })
}

test "a closing mark stays with the word before it" with scenarios {
  with_tool(() => {
    expect run_tool("--braille-only --width 9", "मेरो घर ।\nमेरो कलम ।\nकलम र घर। र\n")
      == bare([["⠍⠑⠗⠕_⠣⠗_⠲", "⠍⠑⠗⠕", "⠅⠇⠍_⠲", "⠅⠇⠍_⠗_⠣⠗⠲", "⠗"]])

    for (mark, cells) in [("?", "⠦"), (",", "⠂"), (";", "⠆"), (":", "⠒"), ("॥", "⠲⠲")] {
      expect run_tool("--braille-only --width 8", "मेरो कलम {mark}\n", ["cell : 25"])
        == bare([["⠍⠑⠗⠕", "⠅⠇⠍_{cells}"]])
    }

    expect run_tool("--braille-only --width 8", "मेरो कलम -\nकलम घर ।”\nकलम घर ? ।\n")
      == bare([["⠍⠑⠗⠕_⠅⠇⠍", "⠤", "⠅⠇⠍", "⠣⠗_⠲⠴", "⠅⠇⠍", "⠣⠗_⠦_⠲"]])
  })
}

test "without --book, a mark that begins a line begins a row" with scenarios {
  with_tool(() => {
    expect run_tool("--brf --width 8", "मेरो कलम\n। घर नाम ,\n")
      == CommandResult { stdout: "MERO KLM\r\n4 <R\r\nN>M 1\r\n\x0c" }
  })
}

test "a book keeps marks in headings, across line ends and after an indent" with scenarios {
  with_tool(() => {
    expect run_tool(
      "--book --braille-only --width 10",
      "मेरो कलम\n। घर\n\nकलम नाम\n\n। घर\n\nकिताबमा ।\n\nनेपाल ॥\n",
    )
      == bare([
        ["________⠼⠁", "__⠍⠑⠗⠕", "⠅⠇⠍_⠲_⠣⠗", "__⠅⠇⠍_⠝⠜⠍", "__⠲_⠣⠗", "⠅⠊⠞⠜⠃⠍⠜_⠲", "__⠝⠑⠏⠜⠇_⠲⠲"],
      ])
    expect run_tool("--book --brf --width 9", "# मेरो कलम ?\n। घर\n")
      == CommandResult { stdout: "       #A\r\n  MERO\r\n  KLM 8\r\n  4 <R\r\n\x0c" }
  })
}

test "a mark counts as a word, and faults move with their words" with scenarios {
  with_tool(() => {
    stdout = """
      Page 1 of 3
      row   line
        1      -   ________⠼⠁
        2      1   __⠣⠗
                   घर

      Page 2 of 3
      row   line
        1      -   ________⠼⠃
        2      2 ! ⠍⠑⠑⠗⠕_⠻
                   मेेरो !

      Page 3 of 3
      row   line
        1      -   ________⠼⠉
        2      3   ⠅⠇⠍
                   कलम

      2 faults:
      line 2, word 1 (page 2, row 2): doubled vowel sign: U+0947 DEVANAGARI VOWEL SIGN E in मे[◌\u{947}]रो
      line 3, word 1 (page 2, row 2): no rule in the table: U+0021 EXCLAMATION MARK in [!]

      """
    expect run_tool("--book --width 10 --height 2", "घर\nमेेरो\n! कलम\n")
      == CommandResult { exit_code: 1, stdout: with_blanks(stdout) }
  })
}

test "a colon between letters is reported, and set as it was typed" with scenarios {
  with_tool(() => {
    stdout = """
      Page 1 of 1
      row   line
        1      1   ⠙⠥⠠⠨
                   दुःख
        2      2 ! ⠍⠝_⠙⠥⠒⠨
                   मन दु:ख
        3      3   ⠏⠥⠝⠒_⠼⠁⠚⠒⠼⠉⠚_⠎⠈⠞⠒⠅
                   पुन: १०:३० सत्:क

      1 fault:
      line 2, word 2 (page 1, row 2): colon in place of a visarga: U+003A COLON in दु[:]ख

      """
    expect run_tool("", "दुःख\nमन दु:ख\nपुन: १०:३० सत्:क\n", [inherent_vowel, "cell : 25"])
      == CommandResult { exit_code: 1, stdout: with_blanks(stdout) }
  })
}

test "a colon between letters that has no rule is reported for that second" with scenarios {
  with_tool(() => {
    stdout = """
      Page 1 of 1
      row   line
        1      -   ________⠼⠁
        2      1   __⠣⠗
                   घर
        3      2 ! ⠏⠥⠝⠻⠅⠍
                   पुन:कम

      2 faults:
      line 2, word 1 (page 1, row 3): colon in place of a visarga: U+003A COLON in पुन[:]कम
      line 2, word 1 (page 1, row 3): no rule in the table: U+003A COLON in पुन[:]कम

      """
    expect run_tool("--book --width 10", "घर\nपुन:कम\n", [inherent_vowel])
      == CommandResult { exit_code: 1, stdout: with_blanks(stdout) }
  })
}

test "what's inserted after a consonant is inserted after its nukta too" with scenarios {
  with_tool(() => {
    rules = [inherent_vowel, nukta_first, "cell ड\u{93c} 1246-5", "cell कि 123"]
    expect run_tool("--braille-only", "बड\u{93c}ई ब\u{95c}ई बड\u{93c}ी ज\u{93c}ई किई\n", rules)
      == bare([["⠃⠫⠐⠁⠔_⠃⠫⠐⠁⠔_⠃⠫⠐⠔_⠐⠚⠁⠔_⠇⠔"]])
  })
}

test "a cell rule looks past what prints nothing, unless a longer rule names it" with scenarios {
  with_tool(() => {
    rules = [
      inherent_vowel,
      "cell U+0951 none",
      "cell U+0952 45",
      "cell U+0930,U+094D,U+200D 1235-2",
      "cell र्य 1-2-3",
    ]

    manuscript = """
      क्षमा क्\u{200d}षमा क्\u{200c}षमा क्\u{951}षमा
      क्\u{952}षमा
      र्\u{200d}य र्\u{200c}य र्य
      """
    expect run_tool("--braille-only", manuscript, rules)
      == bare([["⠟⠍⠜_⠟⠍⠜_⠟⠍⠜_⠟⠍⠜", "⠈⠅⠘⠯⠍⠜", "⠗⠂⠽_⠁⠂⠄_⠁⠂⠄"]])
  })
}

test "a stray joiner is reported, and changes no cell" with scenarios {
  with_tool(() => {
    problem = "(page 1, row 1): stray joiner: U+200D ZERO WIDTH JOINER"
    expect run_tool("--braille-only", "पुर\u{200d}\u{94d}या क\u{200d}\u{94d}षमा\n", [inherent_vowel])
      == CommandResult {
        exit_code: 1,
        stdout: "⠏⠥⠈⠗⠽⠜\u{2800}⠟⠍⠜\n\x0c",
        stderr: """
          2 faults:
          line 1, word 1 {problem} in पुर[U+200D]\u{94d}या
          line 1, word 2 {problem} in क[U+200D]\u{94d}षमा

          """,
      }
  })
}

test "sections that follow one another stay together, if a page can hold them" with scenarios {
  with_tool(() => {
    options = "--book --braille-only --width 8 --height"
    expect run_tool("{options} 7", "घर\n\nमन\n## कम\n\n## नर\nघर\n# मन\n## कम\n## नर\nघर\n")
      == bare([
        ["______⠼⠁", "__⠣⠗", "__⠍⠝"],
        ["______⠼⠃", "___⠅⠍", "", "___⠝⠗", "__⠣⠗"],
        ["______⠼⠉", "___⠍⠝", "", "___⠅⠍", "", "___⠝⠗", "__⠣⠗"],
      ])
    expect run_tool("{options} 5", "घर\n## कम\n## मन\n## नर\nघर\n") == bare([
      ["______⠼⠁", "__⠣⠗"],
      ["______⠼⠃", "___⠅⠍", "", "___⠍⠝"],
      ["______⠼⠉", "___⠝⠗", "__⠣⠗"],
    ])
  })
}

test "an accent that's normalized to before a virama or a nukta is still on it" with scenarios {
  with_tool(() => {
    rules = [
      "insert 2 between nukta vowel",
      inherent_vowel,
      nukta_first,
      "cell U+1CD4 none",
      "cell U+1CE2 45",
      "cell U+0951 45",
    ]

    manuscript = """
      सत\u{94d}\u{1cd4}य सत\u{1cd4}\u{94d}य सत\u{94d}\u{1ce2}य सत\u{94d}\u{951}य
      ज\u{93c}\u{1ce2}ई ज\u{93c}\u{951}ई जई
      """
    expect run_tool("--braille-only", manuscript, rules)
      == bare([["⠎⠈⠞⠽_⠎⠈⠞⠽_⠎⠈⠞⠘⠽_⠎⠈⠞⠘⠽", "⠐⠚⠘⠂⠔_⠐⠚⠘⠂⠔_⠚⠁⠔"]])
  })
}
