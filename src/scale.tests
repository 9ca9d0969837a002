import ./chart
import ./form

// Spells the whole scale of the chart's first chord.
fn first_scale(text: Str) -> Text {
  context = contexts(form.beats(chart.parse(text)))[0]
  chord = context.beat.chord
  degrees = [Degree.root] + chord.tones + context.steps
  degrees.sorted_by(degree => Int(degree)).map(degree => chord.root.above(degree).text()).join(" ")
}

test "a chord by itself gets its usual scale" {
  expect first_scale("Cmaj7") == "C D E F G A B"
  expect first_scale("C7") == "C D E F G A Bb"
  expect first_scale("Cm7") == "C D Eb F G A Bb"
  expect first_scale("Cm7b5") == "C Db Eb F Gb Ab Bb"
  expect first_scale("C7#5") == "C D E F# G# Bb"
  expect first_scale("C7alt") == "C Db D# E Gb Ab Bb"
}

test "the chords around it settle the open notes" {
  expect first_scale("Am7 | Dm7") == "A B C D E F G"
  expect first_scale("Am7 | D7") == "A B C D E F# G"
  expect first_scale("Fmaj7 | G7") == "F G A B C D E"
  expect first_scale("G7 | Cm | Dm7b5") == "G Ab B C D Eb F"
  expect first_scale("C/Bb | G") == "C D E F G A Bb"
}

test "the symbol's own notes outrank its neighbors'" {
  expect first_scale("G13 | Cm | Dm7b5") == "G A B C D E F"
}

test "a minor chord stays minor when its third is suspended" {
  expect first_scale("Am7sus4 | G") == "A B C D E F# G"
}

test "a suspended chord keeps its 4th when it's said to have no third" {
  expect first_scale("C7sus4(no3) | D7") == "C D E F G A Bb"
}

test "whatever comes next, a plain chord's scale has seven notes, one for each letter" {
  for quality in ["", "m", "6", "7", "maj7", "m7", "m7b5", "7b9", "sus4", "5"] {
    for root in "C Db D Eb E F F# G Ab A Bb B".words() {
      for next_quality in ["", "m", "7", "m7b5", "dim7"] {
        context = contexts(form.beats(chart.parse("C{quality} | {root}{next_quality}")))[0]
        degrees = ([Degree.root] + context.beat.chord.tones + context.steps).sorted_by(
          degree => degree.half_steps
        )
        expect degrees.map(degree => degree.letters) == [0, 1, 2, 3, 4, 5, 6]
      }
    }
  }
}
