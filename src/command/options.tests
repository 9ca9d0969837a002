// The seed, the tempo and the number of choruses, and what holds for the options together.
import server/scenarios { read_file_bytes, run_command }
import ../main { tune, with_tool }
import ../rows { Row, rows_in }
import ./helpers { expect_listing, expect_track, refusal }

// The listing without its heading, which names the tempo and the seed.
fn line_for(options: Str) -> List<Row> {
  result = run_command("tune {options}")
  expect result.exit_code == 0
  rows_in(result.stdout)
}

test "the seed chooses the line, and the tempo doesn't" with scenarios {
  with_tool(() => {
    usual = line_for("-t 1000")
    expect line_for("-t 900 --seed 1") == usual
    second = line_for("-t 1000 --seed 2")
    expect second != usual and line_for("-t 900 -s 2") == second
    negative = line_for("-t 1000 --seed -2")
    expect negative != usual and negative != second
  })
}

test "the heading names the options that were given" with scenarios {
  with_tool(() => {
    expect run_command("-c 1 -t 900 -s 7", input: "C").stdout
      .starts_with("1 chorus of 1 bar at tempo 900, with seed 7\n")
  })
}

test "a bad tempo or number of choruses is refused by its option's name" with scenarios {
  with_tool(() => {
    (options, name) = each(("-c 0", "--choruses"), ("-t 0", "--tempo"), ("-t 1001", "--tempo"))
    expect refusal("tune {options}", "", exit_code: 2).contains(name)
  })
}

test "options that move nothing change nothing" with scenarios {
  with_tool(() => {
    usual = run_command("tune -t 1000")
    track = read_file_bytes("practice.wav")
    options = each(
      "--horn concert",
      "--transpose 0",
      "--step 0 --every 2",
      "--step 5 --every 9000000000",
      "--lowest E1",
    )
    expect run_command("tune -t 1000 {options}") == usual
    expect read_file_bytes("practice.wav") == track
  })
}

test "a seed, a horn, a step and a lowest note combine" with scenarios {
  with_tool(() => {
    input = "Bø E7alt | Am6 G#dim7\n"
    expect_listing(
      "-c 3 -s -4 --horn baritone --step -1 --every 2 --lowest C2",
      input,
      "every-option.txt",
    )
    expect_track("9f4c458b3df856225eb1d99e619d2246ecc9b89492a907e0d184e2a95c27b3a4")
  })
}
