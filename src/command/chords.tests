// How the command plays and lists chord symbols, and which it refuses.
import server/scenarios
import ../main { with_tool }
import ./helpers { expect_bad_chart, expect_listing }

test "a sus with a number has its seventh, and is listed as it was typed" with scenarios {
  with_tool(() => {
    input = "1/4 Gsus9 | % | % | Fsus13 | % | % | Dsus7 | % | %\n"
    expect_listing("-c 1 -s 10", input, "sus-with-a-number.txt")
  })
}

test "a fake book's 6-9, mi(ma7), m9(maj7) and Madd9 are played, and listed as they were typed"
    with scenarios {
  with_tool(() => {
    expect_listing("-c 1 -s 3", "C6-9 | Ami(ma7) | Dm9(maj7) | FMadd9\n", "fake-book-symbols.txt")
  })
}

test "a double flat or sharp is refused and quoted, and nothing is saved" with scenarios {
  with_tool(() => {
    symbol = each("Bbb6", "Bbb9", "F##9", "B♭♭6", "F♯#9")
    expect_bad_chart("Db | {symbol} | Ab7\n", "line 1, column 6: '{symbol}' isn't a chord")
  })
}

test "a written bass counts by its sound, and is listed as it was typed" with scenarios {
  with_tool(() => {
    input = "Db | Db/B | Gb/Bb | Ab7\n"
    expect_listing("-c 1", input, "bass-by-sound.txt")
  })
}

test "a repeat can make a chord long enough to keep its own scale" with scenarios {
  with_tool(() => {
    expect_listing("-c 1", "|: Dm7 | % :| Ebm7 | % | % | %\n", "long-chord-by-repeat.txt")
  })
}
