// How the table's rules turn syllables into cells, through the whole command.
import server/scenarios { CommandResult }
import ../main { bare, inherent_vowel, nukta_first, run_tool, silent_accents, with_tool }

test "of two cell rules that overlap, the one that starts first wins" with scenarios {
  with_tool(() => {
    expect run_tool("--braille-only", "लक्ष्मी ष्मी ष्\u{200d}मी\n", ["cell ष्मी 1-2-3"])
      == bare([["⠇⠈⠟⠍⠔_⠁⠂⠄_⠁⠂⠄"]])
  })
}

test "a cell rule looks past what prints nothing, unless a longer rule names it" with scenarios {
  with_tool(() => {
    rules = [
      inherent_vowel,
      "cell U+0951 none",
      "cell U+0952 45",
      "cell U+0930,U+094D,U+200D 1235-2",
      "cell र्य 1-2-3",
    ]

    manuscript = """
      क्षमा क्\u{200d}षमा क्\u{200c}षमा क्\u{951}षमा
      क्\u{952}षमा
      र्\u{200d}य र्\u{200c}य र्य
      """
    expect run_tool("--braille-only", manuscript, rules)
      == bare([["⠟⠍⠜_⠟⠍⠜_⠟⠍⠜_⠟⠍⠜", "⠈⠅⠘⠯⠍⠜", "⠗⠂⠽_⠁⠂⠄_⠁⠂⠄"]])
  })
}

test "an accent on a virama or a nukta is set after it, whichever was typed first" with scenarios {
  with_tool(() => {
    rules = [
      "insert 2 between nukta vowel",
      inherent_vowel,
      nukta_first,
      "cell U+1CD4 none",
      "cell U+1CE2 45",
      "cell U+0951 45",
    ]

    manuscript = """
      सत\u{94d}\u{1cd4}य सत\u{1cd4}\u{94d}य सत\u{94d}\u{1ce2}य सत\u{94d}\u{951}य
      ज\u{93c}\u{1ce2}ई ज\u{93c}\u{951}ई जई
      """
    expect run_tool("--braille-only", manuscript, rules)
      == bare([["⠎⠈⠞⠽_⠎⠈⠞⠽_⠎⠈⠞⠘⠽_⠎⠈⠞⠘⠽", "⠐⠚⠘⠂⠔_⠐⠚⠘⠂⠔_⠚⠁⠔"]])
  })
}

test "an insertion looks back past accents" with scenarios {
  with_tool(() => {
    rules = [
      silent_accents,
      inherent_vowel,
      "insert 1 between nukta vowel",
      "insert 56 between digit consonant",
    ]

    expect run_tool("--braille-only", "ग\u{951}ई प्र\u{952}उग\n", rules)
      == CommandResult { stdout: "⠛⠁⠔\u{2800}⠈⠏⠗⠁⠥⠛\n\x0c" }

    words = "१\u{951}ब १\u{951}२ गा\u{951}ई ग\u{93c}\u{951}\u{952}ई\n"
    expect run_tool("--braille-only", words, rules)
      == CommandResult { stdout: "⠼⠁⠰⠃\u{2800}⠼⠁⠼⠃\u{2800}⠛⠜⠔\u{2800}⠛⠐⠁⠔\n\x0c" }
  })
}

test "inserted cells follow an accent's own, and stay with the later syllable" with scenarios {
  with_tool(() => {
    expect run_tool("--braille-only --width 3", "ग\u{951}ई\n", ["cell U+0951 45", inherent_vowel])
      == CommandResult { stdout: "⠛⠘\n⠁⠔\n\x0c" }
  })
}

test "what's inserted after a consonant is inserted after its nukta too" with scenarios {
  with_tool(() => {
    rules = [inherent_vowel, nukta_first, "cell ड\u{93c} 1246-5", "cell कि 123"]
    expect run_tool("--braille-only", "बड\u{93c}ई ब\u{95c}ई बड\u{93c}ी ज\u{93c}ई किई\n", rules)
      == bare([["⠃⠫⠐⠁⠔_⠃⠫⠐⠁⠔_⠃⠫⠐⠔_⠐⠚⠁⠔_⠇⠔"]])
  })
}

test "an insertion that can never apply is accepted, and does nothing" with scenarios {
  with_tool(() => {
    rules = [
      silent_accents,
      inherent_vowel,
      "insert 6 between accent vowel",
      "insert 6 between virama consonant",
    ]
    expect run_tool("--braille-only", "गा\u{951}ई क्क\n", rules)
      == CommandResult { stdout: "⠛⠜⠔\u{2800}⠈⠅⠅\n\x0c" }
  })
}
