// The track that the command saves, and the files that it mustn't replace.
import sim
import server/scenarios {
  CommandResult, check_all_or_nothing, read_file, read_file_bytes, run_command, write_file,
}
import ../ear
import ../main { tune, with_tool }
import ../rows { rows_in }
import ../samples
import ./helpers { expect_listing, refusal }

test "the track plays the notes that the listing names" with scenarios {
  with_tool(() => {
    options = each("", "--transpose 3 --step -4", "--step 2 --lowest D2")
    rows = rows_in(
      run_command(
        "-c 2 -t 105 -o take.wav {options}",
        input: "Abm7 Db7/Cb | 3/4 F#dim7 | B7alt",
      ).stdout
    )
    sound = ear.samples(read_file_bytes("take.wav") else panic("the track is saved"))
    expect rows.size == 20 and sound.size == (4 + 20) * 25_200 + 88_200
    for at, row in rows {
      expect ear.pitch_of(sound[(4 + at) * 25_200..][..25_200]) == samples.pitch_named(row.note)
    }
  })
}

fn not_a_wav(name: Str) -> CommandResult {
  CommandResult {
    exit_code: 2,
    stderr: "walkbass: \"{name}\" isn't a WAV file, so the track won't replace it\n",
  }
}

test "the track never replaces the chart" with scenarios {
  with_tool(() => {
    expect run_command("tune -o ./tune") == not_a_wav("./tune")
    expect read_file("tune") == tune
  })
}

test "the track never replaces another chart" with scenarios {
  with_tool(() => {
    write_file("blues.txt", "| F7 | Bb7 |\n")
    write_file("waltz.txt", "3/4 C | G7\n")
    expect run_command("blues.txt -o waltz.txt") == not_a_wav("waltz.txt")
    expect_listing("waltz.txt -c 1", "", "waltz-by-name.txt")
  })
}

type Source = by_name | by_dash | by_default

test "however a chart gets to the command, the track never takes its place" (
  bars: samples.SampleChart,
  has_windows_marks: Bool,
  source: Source,
  names_out: Bool,
) with scenarios {
  plain = samples.chart_text(bars)
  text = if has_windows_marks { "\u{feff}{plain}\r\n" } else { plain }
  (file, out) = if names_out { ("song", "-o ./song") } else { ("practice.wav", "") }
  (operand, input) = match source {
    :by_name => (file, "")
    :by_dash => ("-", text[..])
    :by_default => ("", text[..])
  }

  with_tool(() => {
    write_file(file, text)
    result = run_command("{operand} {out} -c 1 -t 1000", input)
    expect read_file_bytes(file) == text.bytes
    expect result == not_a_wav(if names_out { "./song" } else { file })
  })
}

test "a file that only has the chart's size is kept" with scenarios {
  with_tool(() => {
    write_file("song", "F")
    expect run_command("-c 1 -t 1000 -o song", input: "C") == not_a_wav("song")
    expect read_file("song") == "F"
  })
}

test "the track replaces an earlier track of its name" with scenarios {
  with_tool(() => {
    expect run_command("tune -t 900 -o take").exit_code == 0
    expect run_command("-t 1000 -o take", input: "C").exit_code == 0
    sound = ear.samples(read_file_bytes("take") else panic("the track is saved"))
    expect sound.size == (4 + 3 * 4) * 2646 + 88_200
  })
}

type FlippedBits = u8 where it > 0

test "a file is replaced if it's empty or begins as a WAV does, and is otherwise left alone" (
  length: [u8; 4],
  rest: List<u8>,
  flipped: FlippedBits,
) with scenarios {
  set_time_limit(120s)

  // A WAV is cut short at one of its first 12 bytes, or has that byte changed.
  var before = concat(["RIFF", length, "WAVE", rest])
  at = each(0..12)
  is_cut = each(false, true)
  if is_cut { before.truncate(at) } else { before[at] ^= flipped }
  may_go = if is_cut { at == 0 } else { 4 <= at < 8 }

  with_tool(() => {
    write_file("take.wav", before)
    result = run_command("-c 1 -t 1000 -o take.wav", input: "1/4 C")
    after = read_file_bytes("take.wav") else panic("the file is still there")
    if may_go {
      expect result.exit_code == 0 and ear.samples(after).size == 2 * 2646 + 88_200
    } else {
      expect after == before
      expect result == not_a_wav("take.wav")
    }
  })
}

test "a chart that takes the track's name while the track is being made is kept" with scenarios {
  with_tool(() => {
    // The chart is saved just before each of the command's file operations in turn.
    var losses = 0, operation = 1
    loop {
      write_file("song", "")
      (result, saved) = sim.pause_at_file_operation(
        operation,
        1m,
        () => run_command("-c 1 -t 60 -o song", input: "C | F | G | C"),
        _ => write_file("song", tune),
      )

      if saved is none { break }
      is_kept = read_file_bytes("song") == tune.bytes
      if result.exit_code != 0 { expect is_kept and result == not_a_wav("song") }
      if not is_kept { losses += 1 }
      operation += 1
    }

    // The command can't look between a save's last two operations, its sync and its rename.
    expect operation > 10 and losses <= 2
  })
}

test "a track that no WAV file could hold is refused at once" with scenarios {
  with_tool(() => {
    (choruses, input) = each((202, "C\n"), (1_000_000, "C"), (1_000_000, "1000000/4 C :| x1000000"))
    expect refusal("-t 1 -c {choruses}", input, exit_code: 2).contains("too long for a WAV file")
  })
}

test "a track that can't be saved is reported, and has no listing" with scenarios {
  with_tool(() => {
    expect refusal("tune -o missing/take.wav", "", exit_code: 3)
      .starts_with("walkbass: the track wasn't saved: ")
  })
}

test "whatever fails, the track is whole or isn't there" with scenarios {
  with_tool(() => check_all_or_nothing("-c 1 -t 1000", input: "1/4 C"))
}
