// What the fault list says, through the whole command.
import server/scenarios { CommandResult, run_command }
import ../main { inherent_vowel, run_tool, silent_accents, with_blanks, with_tool }

test "faults are flagged and listed, and it exits with 1" with scenarios {
  with_tool(() => {
    stdout = """
      Page 1 of 2
      row   line
        1      1   ⠍⠑⠗⠕
                   मेरो
        2      1 ! ⠅⠊⠊⠞⠜⠃
                   कििताब
        3      2

      Page 2 of 2
      row   line
        1      3 ! ⠅⠇⠍⠻
                   क<U+200D>लम<U+001B>

      4 faults:
      line 1, word 2 (page 1, row 2): doubled vowel sign: U+093F DEVANAGARI VOWEL SIGN I in कि[◌\u{93f}]ताब
      line 3, word 1 (page 2, row 1): stray joiner: U+200D ZERO WIDTH JOINER in क[U+200D]लम<U+001B>
      line 3, word 1 (page 2, row 1): invisible character: U+001B in क<U+200D>लम[U+001B]
      line 3, word 1 (page 2, row 1): no rule in the table: U+001B in क<U+200D>लम[U+001B]

      """
    expect run_command("-t table --width 8 --height 3", input: "मेरो कििताब\n\nक\u{200d}लम\x1b")
      == CommandResult { exit_code: 1, stdout }
  })
}

test "a stray joiner is reported, and changes no cell" with scenarios {
  with_tool(() => {
    problem = "(page 1, row 1): stray joiner: U+200D ZERO WIDTH JOINER"
    expect run_tool("--braille-only", "पुर\u{200d}\u{94d}या क\u{200d}\u{94d}षमा\n", [inherent_vowel])
      == CommandResult {
        exit_code: 1,
        stdout: "⠏⠥⠈⠗⠽⠜\u{2800}⠟⠍⠜\n\x0c",
        stderr: """
          2 faults:
          line 1, word 1 {problem} in पुर[U+200D]\u{94d}या
          line 1, word 2 {problem} in क[U+200D]\u{94d}षमा

          """,
      }
  })
}

const udatta = "U+0951 DEVANAGARI STRESS SIGN UDATTA"

test "a doubled accent is reported, and two different ones aren't" with scenarios {
  with_tool(() => {
    stdout = """
      Page 1 of 1
      row   line
        1      1   ⠅
                   क\u{952}\u{951}
        2      2 ! ⠛\u{2800}⠅
                   ग क\u{951}\u{951}

      1 fault:
      line 2, word 2 (page 1, row 2): doubled sign: {udatta} in क\u{951}[◌\u{951}]

      """
    expect run_tool("", "क\u{951}\u{952}\nग क\u{951}\u{951}\n", [silent_accents])
      == CommandResult { exit_code: 1, stdout }
  })
}

test "an accent is doubled if normalizing puts it beside the same one" with scenarios {
  with_tool(() => {
    stdout = """
      Page 1 of 1
      row   line
        1      1 ! ⠅
                   क\u{952}\u{951}\u{951}

      1 fault:
      line 1, word 1 (page 1, row 1): doubled sign: {udatta} in क\u{952}\u{951}[◌\u{951}]

      """
    expect run_tool("", "क\u{951}\u{952}\u{951}\n", [silent_accents])
      == CommandResult { exit_code: 1, stdout }
  })
}

test "a doubled accent with no rule is reported for both, the doubling first" with scenarios {
  with_tool(() => {
    stdout = """
      Page 1 of 1
      row   line
        1      1 ! ⠛⠻⠻⠁⠔
                   ग\u{951}\u{951}ई

      3 faults:
      line 1, word 1 (page 1, row 1): no rule in the table: {udatta} in ग[◌\u{951}]\u{951}ई
      line 1, word 1 (page 1, row 1): doubled sign: {udatta} in ग\u{951}[◌\u{951}]ई
      line 1, word 1 (page 1, row 1): no rule in the table: {udatta} in ग\u{951}[◌\u{951}]ई

      """
    expect run_tool("", "ग\u{951}\u{951}ई\n", [inherent_vowel])
      == CommandResult { exit_code: 1, stdout }
  })
}

test "a colon between letters is reported, and set as it was typed" with scenarios {
  with_tool(() => {
    stdout = """
      Page 1 of 1
      row   line
        1      1   ⠙⠥⠠⠨
                   दुःख
        2      2 ! ⠍⠝_⠙⠥⠒⠨
                   मन दु:ख
        3      3   ⠏⠥⠝⠒_⠼⠁⠚⠒⠼⠉⠚_⠎⠈⠞⠒⠅
                   पुन: १०:३० सत्:क

      1 fault:
      line 2, word 2 (page 1, row 2): colon in place of a visarga: U+003A COLON in दु[:]ख

      """
    expect run_tool("", "दुःख\nमन दु:ख\nपुन: १०:३० सत्:क\n", [inherent_vowel, "cell : 25"])
      == CommandResult { exit_code: 1, stdout: with_blanks(stdout) }
  })
}

test "a colon between letters that has no rule is reported for that second" with scenarios {
  with_tool(() => {
    stdout = """
      Page 1 of 1
      row   line
        1      -   ________⠼⠁
        2      1   __⠣⠗
                   घर
        3      2 ! ⠏⠥⠝⠻⠅⠍
                   पुन:कम

      2 faults:
      line 2, word 1 (page 1, row 3): colon in place of a visarga: U+003A COLON in पुन[:]कम
      line 2, word 1 (page 1, row 3): no rule in the table: U+003A COLON in पुन[:]कम

      """
    expect run_tool("--book --width 10", "घर\nपुन:कम\n", [inherent_vowel])
      == CommandResult { exit_code: 1, stdout: with_blanks(stdout) }
  })
}

test "each kind of misplaced sign has its own message" with scenarios {
  with_tool(() => {
    stdout = """
      Page 1 of 1
      row   line
        1      1 ! ⠅⠜⠑_⠁⠜_⠈⠨⠜_⠈⠗⠊_⠓⠄⠥_⠊_⠅⠍
                   काे अा ख्ा र्इ हँु ि क<U+200B>म

      7 faults:
      line 1, word 1 (page 1, row 1): second vowel sign in one syllable: U+0947 DEVANAGARI VOWEL SIGN E in का[◌\u{947}]
      line 1, word 2 (page 1, row 1): sign that needs a consonant is on an independent vowel: U+093E DEVANAGARI VOWEL SIGN AA in अ[◌\u{93e}]
      line 1, word 3 (page 1, row 1): sign after a virama: U+093E DEVANAGARI VOWEL SIGN AA in ख्[◌\u{93e}]
      line 1, word 4 (page 1, row 1): independent vowel after a virama: U+0907 DEVANAGARI LETTER I in र्[इ]
      line 1, word 5 (page 1, row 1): sign out of place: U+0941 DEVANAGARI VOWEL SIGN U in हँ[◌\u{941}]
      line 1, word 6 (page 1, row 1): sign with no letter to carry it: U+093F DEVANAGARI VOWEL SIGN I in [◌\u{93f}]
      line 1, word 7 (page 1, row 1): invisible character: U+200B ZERO WIDTH SPACE in क[U+200B]म

      """
    expect run_tool("", "काे अा ख्ा र्इ हँु ि क\u{200b}म\n", ["cell U+200B none"])
      == CommandResult { exit_code: 1, stdout: with_blanks(stdout) }
  })
}

test "an accent with no combining class stays where it was typed" with scenarios {
  with_tool(() => {
    stdout = """
      Page 1 of 1
      row   line
        1      1 ! ⠎⠈⠞⠽_⠎⠈⠞⠽
                   सत्\u{1ce1}य सत\u{1ce1}\u{94d}य
        2      2   ⠅⠤⠘_⠅⠘⠤
                   क\u{952}\u{951} क\u{951}\u{34f}\u{952}

      1 fault:
      line 1, word 2 (page 1, row 1): sign out of place: U+094D DEVANAGARI SIGN VIRAMA in सत\u{1ce1}[◌\u{94d}]य

      """
    rules = ["cell U+1CE1 none", "cell U+034F none", "cell U+0951 45", "cell U+0952 36"]
    expect run_tool(
      "",
      "सत्\u{1ce1}य सत\u{1ce1}\u{94d}य\nक\u{951}\u{952} क\u{951}\u{34f}\u{952}\n",
      rules,
    ) == CommandResult { exit_code: 1, stdout: with_blanks(stdout) }
  })
}
