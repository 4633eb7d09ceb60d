// Where rows are broken, through the whole command.
import server/scenarios { CommandResult }
import ../main { bare, run_tool, with_blanks, with_tool }

test "a closing mark stays with the word before it" with scenarios {
  with_tool(() => {
    expect run_tool("--braille-only --width 9", "मेरो घर ।\nमेरो कलम ।\nकलम र घर। र\n")
      == bare([["⠍⠑⠗⠕_⠣⠗_⠲", "⠍⠑⠗⠕", "⠅⠇⠍_⠲", "⠅⠇⠍_⠗_⠣⠗⠲", "⠗"]])

    for (mark, cells) in [("?", "⠦"), (",", "⠂"), (";", "⠆"), (":", "⠒"), ("॥", "⠲⠲")] {
      expect run_tool("--braille-only --width 8", "मेरो कलम {mark}\n", ["cell : 25"])
        == bare([["⠍⠑⠗⠕", "⠅⠇⠍_{cells}"]])
    }

    expect run_tool("--braille-only --width 8", "मेरो कलम -\nकलम घर ।”\nकलम घर ? ।\n")
      == bare([["⠍⠑⠗⠕_⠅⠇⠍", "⠤", "⠅⠇⠍", "⠣⠗_⠲⠴", "⠅⠇⠍", "⠣⠗_⠦_⠲"]])
  })
}

test "without --book, a mark that begins a line begins a row" with scenarios {
  with_tool(() => {
    expect run_tool("--brf --width 8", "मेरो कलम\n। घर नाम ,\n")
      == CommandResult { stdout: "MERO KLM\r\n4 <R\r\nN>M 1\r\n\x0c" }
  })
}

test "a book keeps marks in headings, across line ends and after an indent" with scenarios {
  with_tool(() => {
    expect run_tool(
      "--book --braille-only --width 10",
      "मेरो कलम\n। घर\n\nकलम नाम\n\n। घर\n\nकिताबमा ।\n\nनेपाल ॥\n",
    )
      == bare([
        ["________⠼⠁", "__⠍⠑⠗⠕", "⠅⠇⠍_⠲_⠣⠗", "__⠅⠇⠍_⠝⠜⠍", "__⠲_⠣⠗", "⠅⠊⠞⠜⠃⠍⠜_⠲", "__⠝⠑⠏⠜⠇_⠲⠲"],
      ])
    expect run_tool("--book --brf --width 9", "# मेरो कलम ?\n। घर\n")
      == CommandResult { stdout: "       #A\r\n  MERO\r\n  KLM 8\r\n  4 <R\r\n\x0c" }
  })
}

test "a mark counts as a word, and faults move with their words" with scenarios {
  with_tool(() => {
    stdout = """
      Page 1 of 3
      row   line
        1      -   ________⠼⠁
        2      1   __⠣⠗
                   घर

      Page 2 of 3
      row   line
        1      -   ________⠼⠃
        2      2 ! ⠍⠑⠑⠗⠕_⠻
                   मेेरो !

      Page 3 of 3
      row   line
        1      -   ________⠼⠉
        2      3   ⠅⠇⠍
                   कलम

      2 faults:
      line 2, word 1 (page 2, row 2): doubled vowel sign: U+0947 DEVANAGARI VOWEL SIGN E in मे[◌\u{947}]रो
      line 3, word 1 (page 2, row 2): no rule in the table: U+0021 EXCLAMATION MARK in [!]

      """
    expect run_tool("--book --width 10 --height 2", "घर\nमेेरो\n! कलम\n")
      == CommandResult { exit_code: 1, stdout: with_blanks(stdout) }
  })
}
