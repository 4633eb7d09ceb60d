// Where rows are broken, through the whole command.
import server/scenarios { CommandResult }
import ../main { bare, run_tool, with_blanks, with_tool }

test "a closing mark stays with the word before it" with scenarios {
  with_tool(() => {
    expect run_tool("--braille-only --width 9", "मेरो घर ।\nमेरो कलम ।\nकलम र घर। र\n")
      == bare([["⠍⠑⠗⠕_⠣⠗_⠲", "⠍⠑⠗⠕", "⠅⠇⠍_⠲", "⠅⠇⠍_⠗_⠣⠗⠲", "⠗"]])

    for (mark, cells) in [("?", "⠦"), (",", "⠂"), (";", "⠆"), (":", "⠒"), ("॥", "⠲⠲")] {
      expect run_tool("--braille-only --width 8", "मेरो कलम {mark}\n", ["cell : 25"])
        == bare([["⠍⠑⠗⠕", "⠅⠇⠍_{cells}"]])
    }

    expect run_tool("--braille-only --width 8", "मेरो कलम -\nकलम घर ।”\nकलम घर ? ।\n")
      == bare([["⠍⠑⠗⠕_⠅⠇⠍", "⠤", "⠅⠇⠍", "⠣⠗_⠲⠴", "⠅⠇⠍", "⠣⠗_⠦_⠲"]])
  })
}

test "without --book, a mark that begins a line begins a row" with scenarios {
  with_tool(() => {
    expect run_tool("--brf --width 8", "मेरो कलम\n। घर नाम ,\n")
      == CommandResult { stdout: "MERO KLM\r\n4 <R\r\nN>M 1\r\n\x0c" }
  })
}

test "a book keeps marks in headings, across line ends and after an indent" with scenarios {
  with_tool(() => {
    expect run_tool(
      "--book --braille-only --width 10",
      "मेरो कलम\n। घर\n\nकलम नाम\n\n। घर\n\nकिताबमा ।\n\nनेपाल ॥\n",
    )
      == bare([
        ["________⠼⠁", "__⠍⠑⠗⠕", "⠅⠇⠍_⠲_⠣⠗", "__⠅⠇⠍_⠝⠜⠍", "__⠲_⠣⠗", "⠅⠊⠞⠜⠃⠍⠜_⠲", "__⠝⠑⠏⠜⠇_⠲⠲"],
      ])
    expect run_tool("--book --brf --width 9", "# मेरो कलम ?\n। घर\n")
      == CommandResult { stdout: "       #A\r\n  MERO\r\n  KLM 8\r\n  4 <R\r\n\x0c" }
  })
}

test "a mark counts as a word, and faults move with their words" with scenarios {
  with_tool(() => {
    stdout = """
      Page 1 of 3
      row   line
        1      -   ________⠼⠁
        2      1   __⠣⠗
                   घर

      Page 2 of 3
      row   line
        1      -   ________⠼⠃
        2      2 ! ⠍⠑⠑⠗⠕_⠻
                   मेेरो !

      Page 3 of 3
      row   line
        1      -   ________⠼⠉
        2      3   ⠅⠇⠍
                   कलम

      2 faults:
      line 2, word 1 (page 2, row 2): doubled vowel sign: U+0947 DEVANAGARI VOWEL SIGN E in मे[◌\u{947}]रो
      line 3, word 1 (page 2, row 2): no rule in the table: U+0021 EXCLAMATION MARK in [!]

      """
    expect run_tool("--book --width 10 --height 2", "घर\nमेेरो\n! कलम\n")
      == CommandResult { exit_code: 1, stdout: with_blanks(stdout) }
  })
}

test "a syllable that's wider than a row is a fault, and a longer word is broken" with scenarios {
  with_tool(() => {
    stdout = """
      Page 1 of 1
      row   line
        1      1 ! ⠻
                   स्त्री
        2      1   ⠅⠊⠞⠜
                   किता
        3      1   ⠃⠍⠜
                   बमा

      1 fault:
      line 1, word 1 (page 1, row 1): syllable or number is wider than a braille line, and isn't set: U+0938 DEVANAGARI LETTER SA in [स]\u{94d}त्री

      """
    expect run_tool("--width 4", "स्त्री किताबमा\n") == CommandResult { exit_code: 1, stdout }
  })
}

test "a word isn't broken for its mark, but a broken word's last syllable goes down for it"
    with scenarios {
  with_tool(() => {
    expect run_tool("--braille-only --brf --width 5", "किताब । घर\nघर घर ”\nकिताबकिता ।\n")
      == CommandResult { stdout: "KIT>B\r\n4 <R\r\n<R <R\r\n0\r\nKIT>B\r\nKI\r\nT> 4\r\n\x0c" }
  })
}
