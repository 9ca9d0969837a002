import ./chart
import ./form
import ./samples { Few, SampleChart, chart_text }

const blues: Str = embed "../charts/blues.txt"
const standard: Str = embed "../charts/minor-standard.txt"
const waltz: Str = embed "../charts/waltz.txt"

test "any chart gets a line that keeps the rules" (
  bars: SampleChart,
  chorus_count: Few,
  seed: Int,
) {
  notes =
    plan(form.beats(chart.parse(chart_text(bars))), chorus_count, seed).flat_map(chorus => chorus)
  var at = 0
  for _ in 0..chorus_count {
    for change in bars.flat_map(bar => bar) {
      first = notes[at].pitch
      if change.bass is some(bass) {
        expect first % 12 == bass.class()
      } else {
        expect change.quality.notes.has((first - change.root.class()) % 12)
      }

      at += change.beats
    }
  }

  expect notes.size == at
  for index, note in notes {
    if note.job is :approach(target) {
      expect notes[index + 1].pitch == target and (note.pitch - target).abs() == 1
    }
  }
}

// Four choruses, end to end.
data Performance { beats: List<Beat>, notes: List<Note> }

fn perform(text: Str) -> Performance {
  beats = form.beats(chart.parse(text))
  Performance {
    beats: beats + beats + beats + beats,
    notes: plan(beats, 4, each(1, 2)).flat_map(chorus => chorus),
  }
}

// The percentage of beats that pass the test. The last is left out, since it leads nowhere.
fn Performance.percent(self, passes: fn(Int) -> Bool) -> Int {
  100 * List.filled_by(@notes.size - 1, at => at).count(at => passes(at)) / (@notes.size - 1)
}

fn Performance.move(self, at: Int) -> Int { (@notes[at + 1].pitch - @notes[at].pitch).abs() }

test "the line walks: mostly by step, seldom repeating a note, and never leaping over an octave" {
  line = perform(each(blues, standard, waltz, "Dm7 | % | % | %", "|: C | F7 | Bm7 :| x50"))
  expect line.percent(at => line.move(at) is 1 | 2) >= 50
  expect line.percent(at => line.move(at) == 0) <= 2
  for at in 0..line.notes.size - 1 { expect line.move(at) <= 12 }
}

test "it mixes chord notes, scale steps and approaches" {
  line = perform(each(blues, standard))
  expect line.percent(at => line.notes[at].job is :chord_note(_)) >= 45
  expect line.percent(at => line.notes[at].job is :scale_step(_)) >= 8
  expect line.percent(at => line.notes[at].job is :approach(_)) >= 10
}

test "it steers into most chords by step, and lands on most of their roots" {
  line = perform(each(blues, standard))
  starts = line.percent(at => line.beats[at + 1].starts_chord)
  expect line.percent(at => line.beats[at + 1].starts_chord and line.move(at) <= 2) * 10
    >= starts * 7
  expect line.percent(
    at => line.beats[at + 1].starts_chord
      and line.notes[at + 1].job is :chord_note(:root) | :bass_note
  ) * 10 >= starts * 7
  expect line.notes[0].job == :chord_note(:root) and line.notes.last()?.job == :chord_note(:root)
}

test "it makes long climbs and descents, even when the chord stands still" {
  line = perform(each(blues, standard, "|: Dm7 :| x12"))
  heights = line.notes.chunks(4).map(bar => bar.sum(note => note.pitch) / 4)
  var climbs = 0, descents = 0
  for at in 3..heights.size {
    four_bars = heights[at - 3..at + 1]
    if (heights[at] - heights[at - 3]).abs() < 9 { continue }
    if four_bars.is_sorted() { climbs += 1 }
    if four_bars.reversed().is_sorted() { descents += 1 }
  }

  expect climbs >= 3 and descents >= 3
}

test "no bar is played as it was one chorus earlier" (bars: SampleChart, seed: Int) {
  choruses = plan(form.beats(chart.parse(chart_text(bars))), 3, seed)
  pitches = choruses.map(chorus => chorus.map(note => note.pitch))
  var start = 0
  for bar in bars {
    end = start + bar.sum(change => change.beats)
    expect pitches[0][start..end] != pitches[1][start..end]
    expect pitches[1][start..end] != pitches[2][start..end]
    start = end
  }
}

test "any two choruses differ in many of their notes, and not only by octaves" {
  choruses = plan(form.beats(chart.parse(each(blues, standard, waltz))), 8, 1)
  for later in 1..choruses.size {
    for earlier in 0..later {
      changed = List.filled_by(
        choruses[0].size,
        at => choruses[later][at].pitch - choruses[earlier][at].pitch,
      )
      expect changed.count(distance => distance % 12 != 0) * 4 >= changed.size
    }
  }
}

test "the bass never walks through B as a scale step under G7sus4" {
  line = perform("|: Dm7 | G7sus4 | % | Cmaj7 :| x4")
  for at, note in line.notes {
    if line.beats[at].chord.symbol == "G7sus4" and note.job is :scale_step(_) {
      expect note.pitch % 12 != 11
    }
  }
}

test "a seed repeats its line, and another seed gives another" {
  beats = form.beats(chart.parse(blues))
  expect plan(beats, 2, 7) == plan(beats, 2, 7) and plan(beats, 2, 7) != plan(beats, 2, 8)
}
