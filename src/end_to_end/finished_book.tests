// Paragraphs, headings and page numbers, through the whole command.
import server/scenarios { CommandResult }
import ../main { bare, refusal, run_tool, with_blanks, with_tool }

test "a book's lines run together as paragraphs, on numbered pages" with scenarios {
  with_tool(() => {
    manuscript = "\nमेरो घर\nनेपाल मा।\n \t\n\nकिताब\n  कलम र\nकिताब\n"
    expect run_tool("--book --braille-only --width 12 --height 4", manuscript) == bare([
      ["__________⠼⠁", "__⠍⠑⠗⠕_⠣⠗", "⠝⠑⠏⠜⠇_⠍⠜⠲", "__⠅⠊⠞⠜⠃"],
      ["__________⠼⠃", "__⠅⠇⠍_⠗", "⠅⠊⠞⠜⠃"],
    ])
    expect run_tool("--book --braille-only --width 5", "कलम\n\nमेरो\n\nकिताबमा र\n")
      == bare([["___⠼⠁", "__⠅⠇⠍", "⠍⠑⠗⠕", "⠅⠊⠞⠜⠃", "⠍⠜_⠗"]])
  })
}

test "a book's headings are centered, and start pages" with scenarios {
  with_tool(() => {
    manuscript = "# मेरो घर नेपाल\nकलम\n## घर\nकिताब\n## नाम\nकलम\n# किताब\n## घर\nकलम\n"
    expect run_tool("--book --braille-only --width 10 --height 7", manuscript) == bare([
      ["________⠼⠁", "_⠍⠑⠗⠕_⠣⠗", "__⠝⠑⠏⠜⠇", "__⠅⠇⠍", "", "____⠣⠗", "__⠅⠊⠞⠜⠃"],
      ["________⠼⠃", "___⠝⠜⠍", "__⠅⠇⠍"],
      ["________⠼⠉", "__⠅⠊⠞⠜⠃", "", "____⠣⠗", "__⠅⠇⠍"],
    ])
    expect run_tool("--book --brf --width 8 --height 5 --first-page 9", "कलम\n\nघर\n## नाम\nकलम\n")
      == CommandResult {
        stdout: "      #I\r\n  KLM\r\n  <R\r\n\x0c     #AJ\r\n  N>M\r\n  KLM\r\n\x0c",
      }
  })
}

test "sections that follow one another stay together, if a page can hold them" with scenarios {
  with_tool(() => {
    options = "--book --braille-only --width 8 --height"
    expect run_tool("{options} 7", "घर\n\nमन\n## कम\n\n## नर\nघर\n# मन\n## कम\n## नर\nघर\n")
      == bare([
        ["______⠼⠁", "__⠣⠗", "__⠍⠝"],
        ["______⠼⠃", "___⠅⠍", "", "___⠝⠗", "__⠣⠗"],
        ["______⠼⠉", "___⠍⠝", "", "___⠅⠍", "", "___⠝⠗", "__⠣⠗"],
      ])
    expect run_tool("{options} 5", "घर\n## कम\n## मन\n## नर\nघर\n") == bare([
      ["______⠼⠁", "__⠣⠗"],
      ["______⠼⠃", "___⠅⠍", "", "___⠍⠝"],
      ["______⠼⠉", "___⠝⠗", "__⠣⠗"],
    ])
  })
}

test "a chapter's heading can be alone on its page, and a no-break space is no indent"
    with scenarios {
  with_tool(() => {
    manuscript = "# घर\n## कलम\n## नाम\nमेरो\n\u{a0}घर\n"
    expect run_tool("--book --braille-only --width 10 --height 6", manuscript, ["cell U+00A0 0"])
      == bare([["________⠼⠁", "____⠣⠗"], ["________⠼⠃", "___⠅⠇⠍", "", "___⠝⠜⠍", "__⠍⠑⠗⠕__⠣⠗"]])
  })
}

test "a book's proof and faults have its embossed pages and rows" with scenarios {
  with_tool(() => {
    stdout = """
      Page 12 of 13
      row   line
        1      -   _____________⠼⠁⠃
        2      1 ! ____⠍⠑⠑⠗⠕_⠣⠗
                   मेेरो घर
        3      2 ! __⠅⠇⠍_⠗_⠅⠊⠊⠞⠜⠃
                   कलम र कििताब
        4      3   ⠝⠑⠏⠜⠇
                   नेपाल
        5      -
        6      4   ______⠝⠜⠍
                   नाम
        7      5 ! __⠣⠗_⠻
                   घर #

      Page 13 of 13
      row   line
        1      -   _____________⠼⠁⠉
        2      7   ______⠅⠇⠍
                   कलम

      3 faults:
      line 1, word 2 (page 12, row 2): doubled vowel sign: U+0947 DEVANAGARI VOWEL SIGN E in मे[◌\u{947}]रो
      line 3, word 2 (page 12, row 3): doubled vowel sign: U+093F DEVANAGARI VOWEL SIGN I in कि[◌\u{93f}]ताब
      line 6, word 1 (page 12, row 7): no rule in the table: U+0023 NUMBER SIGN in [#]

      """
    manuscript = "# मेेरो घर\nकलम  \nर कििताब नेपाल\n## नाम\nघर\n#\n# कलम\n"
    expect run_tool("--book --width 16 --height 7 --first-page 12", manuscript)
      == CommandResult { exit_code: 1, stdout: with_blanks(stdout) }
  })
}

test "a book with no words has no pages" with scenarios {
  with_tool(() => {
    expect run_tool("--book --first-page 4", " \n\n") == CommandResult { stdout: "No faults.\n" }
    expect run_tool("--book --first-page 4 --brf", " \n\n") == CommandResult {}
  })
}

test "a page number that can't be set is refused, and nothing is printed" with scenarios {
  with_tool(() => {
    options = "--height 2 {each("", "--braille-only", "--brf")} --first-page"
    expect run_tool("--book {options} 3", each("# घर\n# कलम\n", "घर\n कलम x\n"))
      == refusal("page number 4: no rule in the table: U+096A")
    expect run_tool("--book {options} 9 --width 2", "घर\n घर\n")
      == refusal("page number 10 is wider than a row")
  })
}

test "a book can be 1000 cells wide" with scenarios {
  with_tool(() => {
    expect run_tool("--book --brf --width 1000", "घर ।\n")
      == CommandResult { stdout: "{" ".repeat(998)}#A\r\n  <R 4\r\n\x0c" }
  })
}
