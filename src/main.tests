// These tests run the real main on a simulated machine.
import server/scenarios { CommandResult, run_command, start_command }

const tune = "|: Dm7 G7 |1. C A7 :|2. C\n"

fn with_tool(scene: fn()) {
  scenarios.run(main, autostart: false, files: [("tune", tune)], scene)
}

// The listing's chord column, for the beats that start a chord.
fn chords_in(text: Str) -> Text {
  rows = text.lines().filter(row => row.size > 8 and row[7].is_digit() and row[0] == ' ')
  rows.map(row => row[10..15].trim()).filter(symbol => not symbol.is_empty()).join(" ")
}

test "every chorus follows the chart, from a file or from standard input" with scenarios {
  with_tool(() => {
    result = run_command("tune -c 2")
    expect result.exit_code == 0 and result.stderr == ""
    expect chords_in(result.stdout) == "Dm7 G7 C A7 Dm7 G7 C Dm7 G7 C A7 Dm7 G7 C"
    expect run_command("--choruses 2", input: tune) == result
  })
}

test "each kind of mistake has its message and exit code" with scenarios {
  with_tool(() => {
    expect run_command("", input: "C |\nF | H7")
      == CommandResult { exit_code: 1, stderr: "walkbass: line 2, column 5: 'H7' isn't a chord\n" }
    expect run_command("", input: [255])
      == CommandResult { exit_code: 1, stderr: "walkbass: the chart isn't UTF-8 text\n" }
    expect run_command("x")
      == CommandResult { exit_code: 2, stderr: "walkbass: \"x\": no such file or folder\n" }
    expect run_command("tune -c 0").exit_code == 2
  })
}

test "a reader that goes away ends the tool with 141" with scenarios {
  with_tool(() => {
    process = start_command("tune")
    process.close_output()
    expect process.wait_for_exit(1m) == 141
  })
}
