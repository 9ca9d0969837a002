// The option --lowest.
import server/scenarios { run_command }
import ../main { with_tool }
import ../rows { rows_in }
import ../samples
import ./helpers { alto_blues, expect_listing, expect_track, refusal }

test "the lowest note may be E1, which gives the usual line" with scenarios {
  with_tool(() => {
    input = "Dm7 | G7 | Cmaj7 | A7\n"
    expect_listing("-c 2 --lowest E1", input, "lowest-e1.txt")
  })
}

test "the lowest note may be Fb1, which is E1, whatever the horn and the keys" with scenarios {
  with_tool(() => {
    input = "G7 | C7 | Am7 D7\n"
    expect_listing("-c 2 --horn tenor --step 5 --lowest Fb1", input, "lowest-f-flat-1.txt")
  })
}

test "the highest floor leaves one of each written bass, and its own note is allowed"
    with scenarios {
  with_tool(() => {
    input = "E7/G# F/A G/B Am/C | Bb/D C/E Dm/F C/G\n"
    expect_listing("-c 1 --lowest G#2", input, "highest-floor.txt")
  })
}

test "the lowest note is the pitch that sounds, whatever the horn" with scenarios {
  with_tool(() => {
    input = "3/4 D/F# Em/G D/A | E7/G# D/A A7/G\n"
    expect_listing("-c 1 --horn alto --lowest Db2", input, "lowest-on-alto.txt")
  })
}

test "the lowest note stays where it is when the tune moves" with scenarios {
  with_tool(() => {
    input = "2/4 G/B Am/C | Bb/D C/E\n"
    expect_listing("-c 1 --transpose -2 -t 90 --lowest F2", input, "lowest-when-moved.txt")
  })
}

test "no listed note is below the lowest, on any horn and in any key" with scenarios {
  with_tool(() => {
    lowest = each("F1", "Cb2", "C2", "G#2")
    result = run_command("--horn alto --step 5 -c 12 -t 1000 --lowest {lowest}", input: alto_blues)
    sounds = rows_in(result.stdout).map(row => samples.pitch_named(row.sounds))
    expect sounds.size == 12 * 48 and sounds.min() == samples.pitch_named(lowest)
  })
}

test "a bad lowest note is refused by its option's name, and nothing is saved" with scenarios {
  with_tool(() => {
    note = each("Eb1", "A2", "C", "c2", "36", "-1")
    expect refusal("--lowest {note}", "C | F\n", exit_code: 2).contains("--lowest")
  })
}

test "a chorus that could only repeat the one before is refused, and nothing is saved"
    with scenarios {
  with_tool(() => {
    (options, input) = each(
      ("", "2/4 G/B Am/C | Bb/D C/E"),
      ("--step 1", "2/4 G/B Am/C"),
      ("--step 6 --every 2", "2/4 G/B Am/C"),
      ("", "1/4 C(no3,no5)"),
    )
    expect refusal("-c 2 --lowest F2 {options}", input, exit_code: 2)
      == "walkbass: --lowest F2 leaves too few notes to vary this chart's line, so lower it, or play one chorus\n"
  })
}

test "a chorus with no choice isn't refused if the next key has one" with scenarios {
  with_tool(() => {
    options = "-c 2 -t 1000 -s {each(1..5)} --step 5 --lowest F2"
    rows = rows_in(run_command(options, input: "2/4 G/B Am/C").stdout)
    expect rows.map(row => row.note).join(" ") == "B2 C3 E3 F2"
  })
}

test "a bar of written basses that would only move by the step takes another octave"
    with scenarios {
  with_tool(() => {
    input = "2/4 G/B Am/C\n"
    expect_listing("-c 2 --step 5 --lowest F2", input, "next-key-has-a-choice.txt")
    expect_track("9060a00505958dd5a857d88ebed4958a39db4964a28a079ad54b7bad98350c62")
  })
}

test "one beat with a choice is enough to vary a chorus" with scenarios {
  with_tool(() => {
    input = each("2/4 G/B Am/C | Bb/D C", "2/4 G/B Am/C | Bb/D Dm/F")
    expect run_command("-c 6 -t 1000 --lowest F2", input).exit_code == 0
  })
}
