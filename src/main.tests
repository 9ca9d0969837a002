// These tests run the real main on a simulated machine.
import codec
import sha256
import sim
import server/scenarios {
  CommandResult, check_all_or_nothing, read_file, read_file_bytes, run_command, start_command,
  write_file,
}
import ./ear
import ./rows { Row, rows_in }
import ./samples

const tune = "|: Dm7 G7 |1. C A7 :|2. C\n"

fn with_tool(scene: fn()) {
  scenarios.run(main, autostart: false, files: [("tune", tune)], scene)
}

const listings = embed "command/listings/"

// Expects the command to succeed, and to print the file of that name in command/listings/.
fn expect_listing(options: Str, input: Str, name: Str) {
  (_, listing) = listings.first_where(((file, _)) => file == name) else panic("no such listing")
  expect run_command(options, input) == CommandResult { exit_code: 0, stdout: listing.utf8_lossy() }
}

// Expects practice.wav to have that SHA-256. Any change to the sound gives it another.
fn expect_track(digest: Str) {
  track = read_file_bytes("practice.wav") else panic("the track is saved")
  expect codec.hex(sha256.sha256(track)) == digest
}

// Expects the command to end with that code, and to list and save nothing. Returns its message.
fn refusal(options: Str, input: [u8], exit_code: Int) -> Text {
  result = run_command(options, input)
  expect result.exit_code == exit_code and result.stdout == ""
  expect read_file_bytes("practice.wav") is none
  result.stderr
}

fn expect_bad_chart(input: [u8], message: Str) {
  expect refusal("", input, exit_code: 1) == "walkbass: {message}\n"
}

// The listing's chord column, for the beats that start a chord.
fn chords_in(text: Str) -> Text {
  rows_in(text).map(row => row.chord).filter(symbol => not symbol.is_empty()).join(" ")
}

test "every chorus follows the chart, from a file or from standard input" with scenarios {
  with_tool(() => {
    result = run_command("tune -c 2 -t 600")
    expect result.exit_code == 0 and result.stderr == ""
    expect result.stdout.starts_with("2 choruses of 4 bars at tempo 600, with seed 1\n")
    expect chords_in(result.stdout) == "Dm7 G7 C A7 Dm7 G7 C Dm7 G7 C A7 Dm7 G7 C"
    expect run_command("--choruses 2 --tempo 600", input: tune) == result
  })
}

// The listing without its heading, which names the tempo and the seed.
fn line_for(options: Str) -> List<Row> {
  result = run_command("tune {options}")
  expect result.exit_code == 0
  rows_in(result.stdout)
}

test "the seed chooses the line, and the tempo doesn't" with scenarios {
  with_tool(() => {
    usual = line_for("-t 1000")
    expect line_for("-t 900 --seed 1") == usual
    second = line_for("-t 1000 --seed 2")
    expect second != usual and line_for("-t 900 -s 2") == second
    negative = line_for("-t 1000 --seed -2")
    expect negative != usual and negative != second
  })
}

test "the heading names the options that were given" with scenarios {
  with_tool(() => {
    expect run_command("-c 1 -t 900 -s 7", input: "C").stdout
      .starts_with("1 chorus of 1 bar at tempo 900, with seed 7\n")
  })
}

test "the README's first example has its listing and its track" with scenarios {
  with_tool(() => {
    input = "|: Dm7 | G7 |1. Cmaj7 | A7 :|2. C6 | % |]\n"
    expect_listing("--tempo 132 --choruses 2", input, "readme-example.txt")
    expect_track("a734e81d93fe1df78d7fe117663450e5a83af696f31d5d5faab64e8457837957")
  })
}

test "each kind of mistake has its message and exit code" with scenarios {
  with_tool(() => {
    expect_bad_chart("C |\nF | H7", "line 2, column 5: 'H7' isn't a chord")
    expect_bad_chart([255], "the chart isn't UTF-8 text")
    expect refusal("x", "", exit_code: 2) == "walkbass: \"x\": no such file or folder\n"
    _ = refusal(each("tune -c 0", "tune -t 0", "tune -t 1001"), "", exit_code: 2)
  })
}

test "barlines may meet where one section ends and another begins" with scenarios {
  with_tool(() => {
    input = "1/4 |: C :| x3 | A7 || |: Dm7 :| |: F |1. G7 :| |2. C6 |]\n"
    expect_listing("-c 1", input, "barlines-that-meet.txt")
  })
}

test "a repeat can make a chord long enough to keep its own scale" with scenarios {
  with_tool(() => {
    expect_listing("-c 1", "|: Dm7 | % :| Ebm7 | % | % | %\n", "long-chord-by-repeat.txt")
  })
}

test "a sus with a number has its seventh, and is listed as it was typed" with scenarios {
  with_tool(() => {
    input = "1/4 Gsus9 | % | % | Fsus13 | % | % | Dsus7 | % | %\n"
    expect_listing("-c 1 -s 10", input, "sus-with-a-number.txt")
  })
}

test "other symbols from fake books are played, and listed as they were typed" with scenarios {
  with_tool(() => {
    expect_listing("-c 1 -s 3", "C6-9 | Ami(ma7) | Dm9(maj7) | FMadd9\n", "fake-book-symbols.txt")
  })
}

test "a moved tune is listed in the spelling with the fewest signs" with scenarios {
  with_tool(() => {
    input = "Bm7b5 | E7b9 | Am6 E7/G# | Am6\n"
    expect_listing("-c 1 --transpose 9", input, "moved-spelling.txt")
  })
}

test "a moved tune keeps the scales that it has as typed" with scenarios {
  with_tool(() => {
    input = "C | G/B | Am7 | F\n"
    expect_listing("-c 1 -s 3 --transpose -6", input, "moved-scales.txt")
  })
}

test "an alto's chart is listed as she reads it, beside the pitch that sounds" with scenarios {
  with_tool(() => {
    input = "D7 | G7 | D7 | Am7 D7\n"
    expect_listing("-c 2 --horn alto", input, "alto.txt")
  })
}

test "so is a tenor's, with its repeats, slash chords and a sus11" with scenarios {
  with_tool(() => {
    input = "3/4 |: G6/9 | D/F# |1. Em7 / A7 :|2. Dsus11 | G |]\n"
    expect_listing("-c 1 -s 2 --horn tenor", input, "tenor.txt")
  })
}

test "a horn, a transposition and a step combine" with scenarios {
  with_tool(() => {
    input = "Em7 A7 | Dmaj7\n"
    expect_listing(
      "-c 2 -t 90 --horn soprano --transpose 1 --step 5 --every 2",
      input,
      "horn-transpose-and-step.txt",
    )
  })
}

test "in one key, the track is that of the chart retyped in the key that sounds" with scenarios {
  with_tool(() => {
    expect run_command("-t 1000 -o retyped", input: "F7 | Bb7/D | Gm7 C7").exit_code == 0
    (options, input) = each(
      ("--horn baritone", "D7 | G7/B | Em7 A7"),
      ("--horn alto --transpose -3", "F7 | Bb7/D | Gm7 C7"),
      ("--horn tenor --transpose 7", "C7 | F7/A | Dm7 G7"),
    )
    expect run_command("-t 1000 -o moved {options}", input).exit_code == 0
    expect read_file_bytes("moved") == read_file_bytes("retyped")
  })
}

test "a step goes through the keys, as often as it's asked to" with scenarios {
  with_tool(() => {
    listed = run_command("-c 5 -t 1000 --transpose 2 --step -1 --every 2", input: "Dm7 G7").stdout
    expect chords_in(listed) == "Em7 A7 Em7 A7 Ebm7 Ab7 Ebm7 Ab7 Dm7 G7"
    expect chords_in(run_command("-c 12 -t 1000 --step 5", input: "1/4 C").stdout)
      == "C F Bb Eb Ab Db Gb B E A D G"
  })
}

const alto_blues: Str = embed "../charts/alto-blues.txt"

test "the README's blues for alto goes through all twelve keys" with scenarios {
  with_tool(() => {
    listed = run_command("--horn alto --step 5 --choruses 12 -t 1000", input: alto_blues).stdout
    tops = rows_in(listed).filter(row => row.bar == "1")
    expect tops.map(top => top.chord).join(" ") == "G7 C7 F7 Bb7 Eb7 Ab7 Db7 F#7 B7 E7 A7 D7"
    expect tops.map(top => samples.key_named(top.sounds).text()).join(" ")
      == "Bb Eb Ab Db Gb B E A D G C F"
  })
}

test "a seed, a horn, a step and a lowest note combine" with scenarios {
  with_tool(() => {
    input = "Bø E7alt | Am6 G#dim7\n"
    expect_listing(
      "-c 3 -s -4 --horn baritone --step -1 --every 2 --lowest C2",
      input,
      "every-option.txt",
    )
    expect_track("9f4c458b3df856225eb1d99e619d2246ecc9b89492a907e0d184e2a95c27b3a4")
  })
}

test "options that move nothing change nothing" with scenarios {
  with_tool(() => {
    usual = run_command("tune -t 1000")
    track = read_file_bytes("practice.wav")
    options = each(
      "--horn concert",
      "--transpose 0",
      "--step 0 --every 2",
      "--step 5 --every 9000000000",
      "--lowest E1",
    )
    expect run_command("tune -t 1000 {options}") == usual
    expect read_file_bytes("practice.wav") == track
  })
}

test "a bad horn or key is refused by its option's name, and nothing is saved" with scenarios {
  with_tool(() => {
    (options, name) = each(
      ("--horn kazoo", "--horn"),
      ("--transpose 12", "--transpose"),
      ("--transpose -12", "--transpose"),
      ("--transpose up", "--transpose"),
      ("--step 12", "--step"),
      ("--step -12", "--step"),
      ("--step 1 --every 0", "--every"),
      ("--every 2", "--every needs --step"),
      ("--every 1", "--every needs --step"),
    )
    expect refusal(options, "C | F\n", exit_code: 2).contains(name)
  })
}

test "the lowest note may be E1, which gives the usual line" with scenarios {
  with_tool(() => {
    input = "Dm7 | G7 | Cmaj7 | A7\n"
    expect_listing("-c 2 --lowest E1", input, "lowest-e1.txt")
  })
}

test "so may Fb1, whatever the horn and the keys" with scenarios {
  with_tool(() => {
    input = "G7 | C7 | Am7 D7\n"
    expect_listing("-c 2 --horn tenor --step 5 --lowest Fb1", input, "lowest-f-flat-1.txt")
  })
}

test "the highest floor leaves one of each written bass, and its own note is allowed"
    with scenarios {
  with_tool(() => {
    input = "E7/G# F/A G/B Am/C | Bb/D C/E Dm/F C/G\n"
    expect_listing("-c 1 --lowest G#2", input, "highest-floor.txt")
  })
}

test "the lowest note is the pitch that sounds, whatever the horn" with scenarios {
  with_tool(() => {
    input = "3/4 D/F# Em/G D/A | E7/G# D/A A7/G\n"
    expect_listing("-c 1 --horn alto --lowest Db2", input, "lowest-on-alto.txt")
  })
}

test "the lowest note stays where it is when the tune moves" with scenarios {
  with_tool(() => {
    input = "2/4 G/B Am/C | Bb/D C/E\n"
    expect_listing("-c 1 --transpose -2 -t 90 --lowest F2", input, "lowest-when-moved.txt")
  })
}

test "no listed note is below the lowest, on any horn and in any key" with scenarios {
  with_tool(() => {
    lowest = each("F1", "Cb2", "C2", "G#2")
    result = run_command("--horn alto --step 5 -c 12 -t 1000 --lowest {lowest}", input: alto_blues)
    sounds = rows_in(result.stdout).map(row => samples.pitch_named(row.sounds))
    expect sounds.size == 12 * 48 and sounds.min() == samples.pitch_named(lowest)
  })
}

test "a bad lowest note is refused by its option's name, and nothing is saved" with scenarios {
  with_tool(() => {
    note = each("Eb1", "A2", "C", "c2", "36", "-1")
    expect refusal("--lowest {note}", "C | F\n", exit_code: 2).contains("--lowest")
  })
}

test "a chorus that could only repeat the one before is refused, and nothing is saved"
    with scenarios {
  with_tool(() => {
    (options, input) = each(
      ("", "2/4 G/B Am/C | Bb/D C/E"),
      ("--step 1", "2/4 G/B Am/C"),
      ("--step 6 --every 2", "2/4 G/B Am/C"),
      ("", "1/4 C(no3,no5)"),
    )
    expect refusal("-c 2 --lowest F2 {options}", input, exit_code: 2)
      == "walkbass: --lowest F2 leaves too few notes to vary this chart's line, so lower it, or play one chorus\n"
  })
}

test "a chorus with no choice isn't refused if the next key has one" with scenarios {
  with_tool(() => {
    options = "-c 2 -t 1000 -s {each(1..5)} --step 5 --lowest F2"
    rows = rows_in(run_command(options, input: "2/4 G/B Am/C").stdout)
    expect rows.map(row => row.note).join(" ") == "B2 C3 E3 F2"
  })
}

test "a bar of written basses that would only move by the step takes another octave"
    with scenarios {
  with_tool(() => {
    input = "2/4 G/B Am/C\n"
    expect_listing("-c 2 --step 5 --lowest F2", input, "next-key-has-a-choice.txt")
    expect_track("9060a00505958dd5a857d88ebed4958a39db4964a28a079ad54b7bad98350c62")
  })
}

test "one beat with a choice is enough to vary a chorus" with scenarios {
  with_tool(() => {
    input = each("2/4 G/B Am/C | Bb/D C", "2/4 G/B Am/C | Bb/D Dm/F")
    expect run_command("-c 6 -t 1000 --lowest F2", input).exit_code == 0
  })
}

test "a section's letter is refused, and nothing is saved" with scenarios {
  with_tool(
    () => expect_bad_chart(
      "A\nC | F | G7 | C\nB\nE7 | A7 | D7 | G7\n",
      "line 1, column 1: this letter could be a label or a chord: write # A for a label, or | A | for a bar",
    )
  )
}

test "a letter is a bar if it's between barlines, or if none comes after it" with scenarios {
  with_tool(() => {
    input = "# A\n| A |\nBb\nD | E7\nA\n# the end | no more\n"
    expect_listing("-c 1", input, "lone-letters.txt")
  })
}

test "a :| too many before the endings is refused, and nothing is saved" with scenarios {
  with_tool(() => {
    (input, place) = each(
      ("|: C | F :|1. G7 :|2. C6 |]\n", "line 1, column 12"),
      ("|: C | F :|\n|1. G7 :|\n|2. C6 |]\n", "line 2, column 2"),
    )
    expect_bad_chart(
      input,
      "{place}: this repeat has no bar before its first ending: look for an extra :| or |:",
    )
  })
}

test "a meter ahead of the endings reaches both of them" with scenarios {
  with_tool(() => {
    input = "|: C | F |\n3/4\n|1. G7 :|\n|2. C6 | F |]\n"
    expect_listing("-c 1", input, "meter-ahead-of-endings.txt")
  })
}

test "a meter after an ending's number doesn't reach the next ending" with scenarios {
  with_tool(() => {
    input = "|: C |1. 3/4 G7 :|2. C6 |]\n"
    expect_listing("-c 1", input, "meter-after-ending-number.txt")
  })
}

test "an ending may serve two passes, and the next copies the last shared bar" with scenarios {
  with_tool(() => {
    input = "3/4 |: F / D7 |1,2. Gm7 :|3. % | / / C7 |]\n"
    expect_listing("-c 1", input, "ending-for-two-passes.txt")
    expect_track("998dfe84e211fda45a8a21a3cdafe0272b64e53a55a105050ad57844906255e1")
  })
}

test "the first ending may have a meter on both sides of its number" with scenarios {
  with_tool(() => {
    input = "|: C | 3/4 1. 2/4 G7 :|2. C6 | F |]\r\n"
    expect_listing("-c 1", input, "meters-around-first-ending.txt")
    expect_track("2f00a446576dc2406b1daf701a01619a4950e594dc13d7f28b8d1f2805da879e")
  })
}

test "a bar that its chords don't divide evenly is refused" with scenarios {
  with_tool(() => {
    expect_bad_chart(
      "C | F G7 A7 | Dm7\n",
      "line 1, column 13: this bar's 4 beats can't be split evenly in 3: write a chord or a / for each beat",
    )
  })
}

test "a written bass counts by its sound, and is listed as it was typed" with scenarios {
  with_tool(() => {
    input = "Db | Db/B | Gb/Bb | Ab7\n"
    expect_listing("-c 1", input, "bass-by-sound.txt")
  })
}

test "a double flat or sharp is refused and quoted, and nothing is saved" with scenarios {
  with_tool(() => {
    symbol = each("Bbb6", "Bbb9", "F##9", "B♭♭6", "F♯#9")
    expect_bad_chart("Db | {symbol} | Ab7\n", "line 1, column 6: '{symbol}' isn't a chord")
  })
}

test "a moved symbol takes brackets where it would have a double flat" with scenarios {
  with_tool(() => {
    input = "F#b9 | B7\n"
    expect_listing("-c 1 --transpose 4", input, "moved-brackets.txt")
  })
}

test "a reader that goes away ends the tool with 141" with scenarios {
  with_tool(() => {
    process = start_command("tune")
    process.close_output()
    expect process.wait_for_exit(1m) == 141
  })
}

test "the track plays the notes that the listing names" with scenarios {
  with_tool(() => {
    options = each("", "--transpose 3 --step -4", "--step 2 --lowest D2")
    rows = rows_in(
      run_command(
        "-c 2 -t 105 -o take.wav {options}",
        input: "Abm7 Db7/Cb | 3/4 F#dim7 | B7alt",
      ).stdout
    )
    sound = ear.samples(read_file_bytes("take.wav") else panic("the track is saved"))
    expect rows.size == 20 and sound.size == (4 + 20) * 25_200 + 88_200
    for at, row in rows {
      expect ear.pitch_of(sound[(4 + at) * 25_200..][..25_200]) == samples.pitch_named(row.note)
    }
  })
}

fn not_a_wav(name: Str) -> CommandResult {
  CommandResult {
    exit_code: 2,
    stderr: "walkbass: \"{name}\" isn't a WAV file, so the track won't replace it\n",
  }
}

test "the track never replaces the chart" with scenarios {
  with_tool(() => {
    expect run_command("tune -o ./tune") == not_a_wav("./tune")
    expect read_file("tune") == tune
  })
}

test "the track never replaces another chart" with scenarios {
  with_tool(() => {
    write_file("blues.txt", "| F7 | Bb7 |\n")
    write_file("waltz.txt", "3/4 C | G7\n")
    expect run_command("blues.txt -o waltz.txt") == not_a_wav("waltz.txt")
    expect_listing("waltz.txt -c 1", "", "waltz-by-name.txt")
  })
}

type Source = by_name | by_dash | by_default

test "however a chart gets to the command, the track never takes its place" (
  bars: samples.SampleChart,
  has_windows_marks: Bool,
  source: Source,
  names_out: Bool,
) with scenarios {
  plain = samples.chart_text(bars)
  text = if has_windows_marks { "\u{feff}{plain}\r\n" } else { plain }
  (file, out) = if names_out { ("song", "-o ./song") } else { ("practice.wav", "") }
  (operand, input) = match source {
    :by_name => (file, "")
    :by_dash => ("-", text[..])
    :by_default => ("", text[..])
  }

  with_tool(() => {
    write_file(file, text)
    result = run_command("{operand} {out} -c 1 -t 1000", input)
    expect read_file_bytes(file) == text.bytes
    expect result == not_a_wav(if names_out { "./song" } else { file })
  })
}

test "a file that only has the chart's size is kept too" with scenarios {
  with_tool(() => {
    write_file("song", "F")
    expect run_command("-c 1 -t 1000 -o song", input: "C") == not_a_wav("song")
    expect read_file("song") == "F"
  })
}

test "the track replaces an earlier track of its name" with scenarios {
  with_tool(() => {
    expect run_command("tune -t 900 -o take").exit_code == 0
    expect run_command("-t 1000 -o take", input: "C").exit_code == 0
    sound = ear.samples(read_file_bytes("take") else panic("the track is saved"))
    expect sound.size == (4 + 3 * 4) * 2646 + 88_200
  })
}

type FlippedBits = u8 where it > 0

test "a file is replaced if it's empty or begins as a WAV does, and is otherwise left alone" (
  length: [u8; 4],
  rest: List<u8>,
  flipped: FlippedBits,
) with scenarios {
  set_time_limit(120s)

  // A WAV is cut short at one of its first 12 bytes, or has that byte changed.
  var before = concat(["RIFF", length, "WAVE", rest])
  at = each(0..12)
  is_cut = each(false, true)
  if is_cut { before.truncate(at) } else { before[at] ^= flipped }
  may_go = if is_cut { at == 0 } else { 4 <= at < 8 }

  with_tool(() => {
    write_file("take.wav", before)
    result = run_command("-c 1 -t 1000 -o take.wav", input: "1/4 C")
    after = read_file_bytes("take.wav") else panic("the file is still there")
    if may_go {
      expect result.exit_code == 0 and ear.samples(after).size == 2 * 2646 + 88_200
    } else {
      expect after == before
      expect result == not_a_wav("take.wav")
    }
  })
}

test "a chart that takes the track's name while the track is being made is kept" with scenarios {
  with_tool(() => {
    // The chart is saved just before each of the command's file operations in turn.
    var losses = 0, operation = 1
    loop {
      write_file("song", "")
      (result, saved) = sim.pause_at_file_operation(
        operation,
        1m,
        () => run_command("-c 1 -t 60 -o song", input: "C | F | G | C"),
        _ => write_file("song", tune),
      )

      if saved is none { break }
      is_kept = read_file_bytes("song") == tune.bytes
      if result.exit_code != 0 { expect is_kept and result == not_a_wav("song") }
      if not is_kept { losses += 1 }
      operation += 1
    }

    // The command can't look between a save's last two operations, its sync and its rename.
    expect operation > 10 and losses <= 2
  })
}

test "a track that no WAV file could hold is refused at once" with scenarios {
  with_tool(() => {
    (choruses, input) = each((202, "C\n"), (1_000_000, "C"), (1_000_000, "1000000/4 C :| x1000000"))
    expect refusal("-t 1 -c {choruses}", input, exit_code: 2).contains("too long for a WAV file")
  })
}

test "a track that can't be saved is reported, and has no listing" with scenarios {
  with_tool(() => {
    expect refusal("tune -o missing/take.wav", "", exit_code: 3)
      .starts_with("walkbass: the track wasn't saved: ")
  })
}

test "whatever fails, the track is whole or isn't there" with scenarios {
  with_tool(() => check_all_or_nothing("-c 1 -t 1000", input: "1/4 C"))
}
