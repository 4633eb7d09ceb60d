// These tests run the real main, and the real Python, on a simulated machine.
import server/scenarios { CommandResult, run_command, start_command, write_file }
import ./helpers { sample_table }

fn with_tool(scene: fn()) {
  scenarios.run(main, autostart: false, files: [("clean", "नेपाल\n")], () => {
    write_file("table", sample_table)
    scene()
  })
}

fn refusal(message: Str) -> CommandResult {
  CommandResult { exit_code: 2, stderr: "brailleproof: {message}\n" }
}

test "a clean manuscript gives a proof and exits with 0" with scenarios {
  with_tool(() => {
    stdout = """
      Page 1 of 1
      row   line
        1      1   ⠝⠑⠏⠜⠇
                   नेपाल

      No faults.

      """
    expect run_command("--table table clean") == CommandResult { stdout }
    expect run_command("--table table", input: "") == CommandResult { stdout: "No faults.\n" }
  })
}

test "faults are flagged and listed, and it exits with 1" with scenarios {
  with_tool(() => {
    stdout = """
      Page 1 of 2
      row   line
        1      1   ⠍⠑⠗⠕
                   मेरो
        2      1 ! ⠅⠊⠊⠞⠜⠃
                   कििताब
        3      2

      Page 2 of 2
      row   line
        1      3 ! ⠅⠇⠍⠻
                   क<U+200D>लम<U+001B>

      4 faults:
      line 1, word 2 (page 1, row 2): doubled vowel sign: U+093F DEVANAGARI VOWEL SIGN I in कि[◌\u{93f}]ताब
      line 3, word 1 (page 2, row 1): stray joiner: U+200D ZERO WIDTH JOINER in क[U+200D]लम<U+001B>
      line 3, word 1 (page 2, row 1): invisible character: U+001B in क<U+200D>लम[U+001B]
      line 3, word 1 (page 2, row 1): no rule in the table: U+001B in क<U+200D>लम[U+001B]

      """
    expect run_command("-t table --width 8 --height 3", input: "मेरो कििताब\n\nक\u{200d}लम\x1b")
      == CommandResult { exit_code: 1, stdout }
  })
}

test "bare pages go to standard output, and their faults to standard error" with scenarios {
  with_tool(() => {
    expect run_command("-t table --braille-only clean") == CommandResult { stdout: "⠝⠑⠏⠜⠇\n\x0c" }
    expect run_command("-t table --braille-only --height 2", input: "क\n\nर्\u{200d}यx")
      == CommandResult {
        exit_code: 1,
        stdout: "⠅\n\n\x0c⠈⠗⠽⠻\n\x0c",
        stderr: """
          1 fault:
          line 3, word 1 (page 2, row 1): no rule in the table: U+0078 LATIN SMALL LETTER X in र्\u{200d}य[x]

          """,
      }
  })
}

test "input that can't be read is refused, and nothing is printed" with scenarios {
  with_tool(() => {
    expect run_command("-t table x") == refusal("\"x\": no such file or folder")
    expect run_command("-t x clean") == refusal("\"x\": no such file or folder")
    expect run_command("-t table", input: concat(["क\n\n", [0xe0, 0xa4], "\n"]))
      == refusal("standard input: line 3: this isn't UTF-8")
  })
}

test "a table with a mistake is refused" with scenarios {
  with_tool(() => {
    write_file("bad", "fault-mark 1\nfault-mark 2\n")
    expect run_command("-t bad clean") == refusal("bad: line 2: there's already a fault mark")
    write_file("bad", "")
    expect run_command("-t bad clean") == refusal("bad: expected a rule such as `fault-mark 12456`")
  })
}

test "the options are checked" with scenarios {
  with_tool(() => {
    for arguments in ["clean", "-t table --width 0 clean", "-t table --height 0 clean"] {
      expect run_command(arguments) is CommandResult { exit_code: 2, stdout: "", .. }
    }

    expect run_command("--help").stdout.contains("usage")
  })
}

test "the largest page is no trouble" with scenarios {
  with_tool(() => {
    largest = Int.max_value()
    expect run_command("-t table --width {largest} --height {largest} clean")
      == run_command("-t table clean")
  })
}

test "output that's lost is an error" with scenarios {
  with_tool(() => {
    process = start_command("-t table clean")
    process.close_output()
    expect process.wait_for_exit(1m) == 3
  })
}
