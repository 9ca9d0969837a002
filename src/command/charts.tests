// How the command takes a chart's bars, labels, repeats, endings and meters.
import server/scenarios
import ../main { with_tool }
import ./helpers { expect_bad_chart, expect_listing, expect_track }

test "a bar that its chords don't divide evenly is refused" with scenarios {
  with_tool(() => {
    expect_bad_chart(
      "C | F G7 A7 | Dm7\n",
      "line 1, column 13: this bar's 4 beats can't be split evenly in 3: write a chord or a / for each beat",
    )
  })
}

test "barlines may meet where one section ends and another begins" with scenarios {
  with_tool(() => {
    input = "1/4 |: C :| x3 | A7 || |: Dm7 :| |: F |1. G7 :| |2. C6 |]\n"
    expect_listing("-c 1", input, "barlines-that-meet.txt")
  })
}

test "a section's letter is refused, and nothing is saved" with scenarios {
  with_tool(
    () => expect_bad_chart(
      "A\nC | F | G7 | C\nB\nE7 | A7 | D7 | G7\n",
      "line 1, column 1: this letter could be a label or a chord: write # A for a label, or | A | for a bar",
    )
  )
}

test "a letter is a bar if it's between barlines, or if none comes after it" with scenarios {
  with_tool(() => {
    input = "# A\n| A |\nBb\nD | E7\nA\n# the end | no more\n"
    expect_listing("-c 1", input, "lone-letters.txt")
  })
}

test "a :| too many before the endings is refused, and nothing is saved" with scenarios {
  with_tool(() => {
    (input, place) = each(
      ("|: C | F :|1. G7 :|2. C6 |]\n", "line 1, column 12"),
      ("|: C | F :|\n|1. G7 :|\n|2. C6 |]\n", "line 2, column 2"),
    )
    expect_bad_chart(
      input,
      "{place}: this repeat has no bar before its first ending: look for an extra :| or |:",
    )
  })
}

test "an ending may serve two passes, and the next copies the last shared bar" with scenarios {
  with_tool(() => {
    input = "3/4 |: F / D7 |1,2. Gm7 :|3. % | / / C7 |]\n"
    expect_listing("-c 1", input, "ending-for-two-passes.txt")
    expect_track("998dfe84e211fda45a8a21a3cdafe0272b64e53a55a105050ad57844906255e1")
  })
}

test "a meter ahead of the endings reaches both of them" with scenarios {
  with_tool(() => {
    input = "|: C | F |\n3/4\n|1. G7 :|\n|2. C6 | F |]\n"
    expect_listing("-c 1", input, "meter-ahead-of-endings.txt")
  })
}

test "a meter after an ending's number doesn't reach the next ending" with scenarios {
  with_tool(() => {
    input = "|: C |1. 3/4 G7 :|2. C6 |]\n"
    expect_listing("-c 1", input, "meter-after-ending-number.txt")
  })
}

test "the first ending may have a meter on both sides of its number" with scenarios {
  with_tool(() => {
    input = "|: C | 3/4 1. 2/4 G7 :|2. C6 | F |]\r\n"
    expect_listing("-c 1", input, "meters-around-first-ending.txt")
    expect_track("2f00a446576dc2406b1daf701a01619a4950e594dc13d7f28b8d1f2805da879e")
  })
}
