import ./chart
import ./form

// Each chord's notes are written out by hand, in half steps above its root.
table Quality     | suffix: Str | notes: List<Int> {
  major           | ""          | [0, 4, 7]
  minor_seven     | "m7"        | [0, 3, 7, 10]
  seven           | "7"         | [0, 4, 7, 10]
  major_seven     | "maj7"      | [0, 4, 7, 11]
  half_diminished | "m7b5"      | [0, 3, 6, 10]
  diminished      | "dim7"      | [0, 3, 6, 9]
  altered         | "7alt"      | [0, 4, 10]
  suspended       | "sus4"      | [0, 5, 7]
  bare            | "5"         | [0, 7]
}

const key_names: List<Text> = ["C", "Db", "D", "Eb", "E", "F", "F#", "G", "Ab", "A", "Bb", "B"]

type Key = Int where 0 <= it < 12
type Few = Int where 1 <= it <= 3
data Change { root: Key, quality: Quality, bass: Key?, beats: Few }
type SampleBar = List<Change> where 1 <= it.size <= 3
type SampleChart = List<SampleBar> where 1 <= it.size <= 6

fn Change.text(self) -> Text {
  slash = if @bass is some(bass) { "/{key_names[bass]}" } else { "" }
  "{key_names[@root]}{@quality.suffix}{slash}{" /".repeat(@beats - 1)}"
}

fn chart_text(bars: SampleChart) -> Text {
  bars
    .map(bar => "{bar.sum(change => change.beats)}/4 {bar.map(change => change.text()).join(" ")}")
    .join(" | ")
}

test "any chart gets a line that keeps the rules" (bars: SampleChart, chorus_count: Few) {
  notes = plan(form.beats(chart.parse(chart_text(bars))), chorus_count).flat_map(chorus => chorus)
  var at = 0
  for _ in 0..chorus_count {
    for change in bars.flat_map(bar => bar) {
      first = notes[at].pitch
      if change.bass is some(bass) {
        expect first % 12 == bass
      } else {
        expect change.quality.notes.has((first - change.root) % 12)
      }

      at += change.beats
    }
  }

  expect notes.size == at
  for index, note in notes {
    if note.job is :approach(target) {
      expect notes[index + 1].pitch == target and (note.pitch - target).abs() == 1
    }
  }
}
