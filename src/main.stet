// The command: reads a chart, plans a bass line for it, saves the track and prints the listing.
import cli
import io
import system
import ./chart
import ./form { Count }
import ./key { ChorusesPerKey, Horn, Keys, Move }
import ./line
import ./listing
import ./pitch { Floor, class_of }
import ./track { Tempo }
import ./variety
import ./wav

// A floor, by its note's name.
data Lowest { floor: Floor }

Lowest is Shown {
  fn text(self) -> Text {
    pitch.plain_name(class_of(@floor), prefers_sharp: false).text_at(@floor)
  }
}

Lowest is FromText {
  misfit = "must be a note from E1 to Ab2, such as C2"

  fn read(text: Str) -> Lowest? { Lowest { floor: try pitch.read_floor(text) } }
}

// Walks a bass line under a chord chart, saves it as a WAV file, and explains each note.
data Options {
  chart: cli.FileOrDash?,  // the chord chart, or else standard input
  out: cli.File?,  // where to save the track, or else practice.wav
  tempo: Tempo = 120,  // beats a minute
  choruses: Count = 3,  // how many trips through the tune
  seed: Int = 1,  // another number gives another line
  horn: Horn = :concert,  // whose pitch the chart is written in
  transpose: Move = 0,  // move the whole tune N half steps, upward if positive
  step: Move?,  // move it N more after each chorus
  choruses_per_key: ChorusesPerKey?,  // take that step only after every K choruses
  lowest: Lowest = Lowest { floor: pitch.lowest },  // the lowest note to play, from E1 to Ab2
} where choruses_per_key is none or step is not none, "--every needs --step"

Options is cli.Cli {
  chart as "CHART",
  out as "-o --out FILE",
  tempo as "-t --tempo BPM",
  choruses as "-c --choruses N",
  seed as "-s --seed N",
  horn as "--horn NAME",
  transpose as "--transpose N",
  step as "--step N",
  choruses_per_key as "--every K",
  lowest as "--lowest NOTE"
}

type Failure { exit_code: u8, message: Text }

fn bad_chart(message: Str) -> Failure { Failure { exit_code: 1, message } }

fn bad_input(message: Str) -> Failure { Failure { exit_code: 2, message } }

fn lost_output(message: Str) -> Failure { Failure { exit_code: 3, message } }

fn read_chart(path: Path?) -> List<form.Section> {
  bytes = io.reader_or_stdin(path).read_all() catch e { fail bad_input("{e}") }
  text = bytes.utf8() else fail bad_chart("the chart isn't UTF-8 text")
  chart.parse(text) catch e {
    fail bad_chart("line {e.line}, column {e.column}: {e.message}")
  }
}

// Whether it's an ordinary file that has something in it other than a WAV.
fn holds_other_data(path: Path) -> Bool {
  stat = io.stat(path) else return false
  if stat.kind is not :file or stat.size == 0 { return false }
  start = io.open(path).read_exact(0, wav.marks_size) else return true
  not wav.has_marks(start)
}

fn check_replaceable(out: Path) {
  if (holds_other_data(out) catch e { fail lost_output("the track wasn't saved: {e}") }) {
    fail bad_input("\"{out}\" isn't a WAV file, so the track won't replace it")
  }
}

// Returns none if the whole track wouldn't fit in a WAV file.
fn chorus_beats(sections: [form.Section], choruses: Count, tempo: Tempo) -> List<form.Beat>? {
  note_count = try Count.of(form.beat_count(sections) * choruses)
  beats = form.beats(sections)
  _ = try track.sample_count(beats, note_count, tempo)
  beats
}

fn run(options: Options) {
  // The line is planned for the chart's own beats, with the choruses, the seed, the keys and the
  // lowest note that were asked for.
  claim before line.plan(planned_beats, chorus_count, seed, planned_keys, floor) {
    chorus_count == options.choruses
      and seed == options.seed
      and planned_keys.horn == options.horn
      and planned_keys.transpose == options.transpose
      and planned_keys.step == (options.step else 0)
      and planned_keys.choruses_per_key == (options.choruses_per_key else 1)
      and floor == options.lowest.floor
      and any read_chart(_) returned chart_read { planned_beats == form.beats(chart_read) }
  }

  // The track and the listing are both made from that one line.
  claim line.plan.calls.size <= 1
  claim before track.write(played_beats, played, tempo, _) {
    tempo == options.tempo and any line.plan(planned_beats, _, _, _, _) returned planned {
      played_beats == planned_beats and played == planned.flat_map(chorus => chorus)
    }
  }

  // No track has a note below the lowest that was asked for, or a chorus that copies the one
  // before.
  claim before track.write(_, played, _, _) {
    every note in played { note.pitch >= options.lowest.floor }
  }

  claim before track.write(_, _, _, _) {
    any line.plan(_, _, _, planned_keys, _) returned planned {
      every index in 1..planned.size {
        not variety.copies(planned[index - 1], planned[index], 0)
          and not variety.copies(
            planned[index - 1],
            planned[index],
            planned_keys.step_after(index - 1),
          )
      }
    }
  }

  claim before listing.chorus_text(listed_beats, listed, _, listed_keys) {
    any line.plan(planned_beats, _, _, planned_keys, _) returned planned {
      listed_beats == planned_beats and listed == planned and listed_keys == planned_keys
    }
  }

  out: Path = options.out?.path() else "practice.wav"
  sections = read_chart(options.chart?.path())
  check_replaceable(out)

  beats = chorus_beats(sections, options.choruses, options.tempo) else fail bad_input(
    "the track would be over 13 and a half hours, which is too long for a WAV file"
  )
  keys = Keys {
    horn: options.horn,
    transpose: options.transpose,
    step: options.step else 0,
    choruses_per_key: options.choruses_per_key else 1,
  }

  choruses = line.plan(beats, options.choruses, options.seed, keys, options.lowest.floor)
  if variety.repeats_a_chorus(choruses, keys) {
    fail bad_input(
      "--lowest {options.lowest} leaves too few notes to vary this chart's line, so lower it, or play one chorus"
    )
  }

  // The track comes first, so that it's saved even if nobody reads the listing to its end.
  notes = choruses.flat_map(chorus => chorus)
  io.save_with(out, add => {
    track.write(beats, notes, options.tempo, add)

    // A long track takes a while to write, and another file may have taken its name since.
    check_replaceable(out)
  }) catch io.Error(e) {
    fail lost_output("the track wasn't saved: {e}")
  }

  io.with_stdout(add => {
    add(listing.heading(beats, options.choruses, options.tempo, options.seed, options.horn))
    for index in 0..choruses.size { add(listing.chorus_text(beats, choruses, index, keys)) }
  }) catch e {
    fail lost_output("the listing is incomplete: {e}")
  }
}

fn main() -> u8 {
  options = cli.read<Options>("walkbass") catch e { return cli.report(e) }
  run(options) catch e {
    return io.report(e.exit_code, "walkbass: {system.unquoted_line(e.message)}")
  }

  0
}
