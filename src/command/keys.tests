// The options --horn, --transpose, --step and --every.
import server/scenarios { read_file_bytes, run_command }
import ../main { with_tool }
import ../rows { rows_in }
import ../samples
import ./helpers { alto_blues, chords_in, expect_listing, refusal }

test "a moved tune is listed in the spelling with the fewest signs" with scenarios {
  with_tool(() => {
    input = "Bm7b5 | E7b9 | Am6 E7/G# | Am6\n"
    expect_listing("-c 1 --transpose 9", input, "moved-spelling.txt")
  })
}

test "a moved symbol takes brackets where it would have a double flat" with scenarios {
  with_tool(() => {
    input = "F#b9 | B7\n"
    expect_listing("-c 1 --transpose 4", input, "moved-brackets.txt")
  })
}

test "a moved tune keeps the scales that it has as typed" with scenarios {
  with_tool(() => {
    input = "C | G/B | Am7 | F\n"
    expect_listing("-c 1 -s 3 --transpose -6", input, "moved-scales.txt")
  })
}

test "an alto's chart is listed as she reads it, beside the pitch that sounds" with scenarios {
  with_tool(() => {
    input = "D7 | G7 | D7 | Am7 D7\n"
    expect_listing("-c 2 --horn alto", input, "alto.txt")
  })
}

test "a tenor's chart is listed as she reads it, with its repeats, slash chords and a sus11"
    with scenarios {
  with_tool(() => {
    input = "3/4 |: G6/9 | D/F# |1. Em7 / A7 :|2. Dsus11 | G |]\n"
    expect_listing("-c 1 -s 2 --horn tenor", input, "tenor.txt")
  })
}

test "a horn, a transposition and a step combine" with scenarios {
  with_tool(() => {
    input = "Em7 A7 | Dmaj7\n"
    expect_listing(
      "-c 2 -t 90 --horn soprano --transpose 1 --step 5 --every 2",
      input,
      "horn-transpose-and-step.txt",
    )
  })
}

test "in one key, the track is that of the chart retyped in the key that sounds" with scenarios {
  with_tool(() => {
    expect run_command("-t 1000 -o retyped", input: "F7 | Bb7/D | Gm7 C7").exit_code == 0
    (options, input) = each(
      ("--horn baritone", "D7 | G7/B | Em7 A7"),
      ("--horn alto --transpose -3", "F7 | Bb7/D | Gm7 C7"),
      ("--horn tenor --transpose 7", "C7 | F7/A | Dm7 G7"),
    )
    expect run_command("-t 1000 -o moved {options}", input).exit_code == 0
    expect read_file_bytes("moved") == read_file_bytes("retyped")
  })
}

test "a step goes through the keys, as often as it's asked to" with scenarios {
  with_tool(() => {
    listed = run_command("-c 5 -t 1000 --transpose 2 --step -1 --every 2", input: "Dm7 G7").stdout
    expect chords_in(listed) == "Em7 A7 Em7 A7 Ebm7 Ab7 Ebm7 Ab7 Dm7 G7"
    expect chords_in(run_command("-c 12 -t 1000 --step 5", input: "1/4 C").stdout)
      == "C F Bb Eb Ab Db Gb B E A D G"
  })
}

test "the README's blues for alto goes through all twelve keys" with scenarios {
  with_tool(() => {
    listed = run_command("--horn alto --step 5 --choruses 12 -t 1000", input: alto_blues).stdout
    tops = rows_in(listed).filter(row => row.bar == "1")
    expect tops.map(top => top.chord).join(" ") == "G7 C7 F7 Bb7 Eb7 Ab7 Db7 F#7 B7 E7 A7 D7"
    expect tops.map(top => samples.note_named(top.sounds).text()).join(" ")
      == "Bb Eb Ab Db Gb B E A D G C F"
  })
}

test "a bad horn or key is refused by its option's name, and nothing is saved" with scenarios {
  with_tool(() => {
    (options, name) = each(
      ("--horn kazoo", "--horn"),
      ("--transpose 12", "--transpose"),
      ("--transpose -12", "--transpose"),
      ("--transpose up", "--transpose"),
      ("--step 12", "--step"),
      ("--step -12", "--step"),
      ("--step 1 --every 0", "--every"),
      ("--every 2", "--every needs --step"),
      ("--every 1", "--every needs --step"),
    )
    expect refusal(options, "C | F\n", exit_code: 2).contains(name)
  })
}
