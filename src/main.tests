// These tests run the real main on a simulated machine. Those in command/ do too, by subject.
import server/scenarios { run_command, start_command }
import ./command/helpers { chords_in, expect_bad_chart, expect_listing, expect_track, refusal }

pub const tune = "|: Dm7 G7 |1. C A7 :|2. C\n"

pub fn with_tool(scene: fn()) {
  scenarios.run(main, autostart: false, files: [("tune", tune)], scene)
}

test "every chorus follows the chart, from a file or from standard input" with scenarios {
  with_tool(() => {
    result = run_command("tune -c 2 -t 600")
    expect result.exit_code == 0 and result.stderr == ""
    expect result.stdout.starts_with("2 choruses of 4 bars at tempo 600, with seed 1\n")
    expect chords_in(result.stdout) == "Dm7 G7 C A7 Dm7 G7 C Dm7 G7 C A7 Dm7 G7 C"
    expect run_command("--choruses 2 --tempo 600", input: tune) == result
  })
}

test "the README's first example has its listing and its track" with scenarios {
  with_tool(() => {
    input = "|: Dm7 | G7 |1. Cmaj7 | A7 :|2. C6 | % |]\n"
    expect_listing("--tempo 132 --choruses 2", input, "readme-example.txt")
    expect_track("a734e81d93fe1df78d7fe117663450e5a83af696f31d5d5faab64e8457837957")
  })
}

test "each kind of mistake has its message and exit code" with scenarios {
  with_tool(() => {
    expect_bad_chart("C |\nF | H7", "line 2, column 5: 'H7' isn't a chord")
    expect_bad_chart([255], "the chart isn't UTF-8 text")
    expect refusal("x", "", exit_code: 2) == "walkbass: \"x\": no such file or folder\n"
  })
}

test "a reader that goes away ends the tool with 141" with scenarios {
  with_tool(() => {
    process = start_command("tune")
    process.close_output()
    expect process.wait_for_exit(1m) == 141
  })
}
