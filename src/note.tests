import ./samples { beats_of }
import ./scale

// The job of a pitch on one beat of the chart, counted from 1.
fn job_at(text: Str, beat: Int, pitch: Pitch, next: Pitch?) -> Job? {
  contexts = scale.contexts(beats_of(text))
  job_of(contexts[beat - 1], pitch, contexts[beat % contexts.size].beat, next)
}

const c2 = 36

test "a chord begins on its own note, and a slash chord on its bass note" {
  expect job_at("C7", 1, c2 + 4, c2) == :chord_note(:three)
  expect job_at("C7", 1, c2 + 2, c2) is none
  expect job_at("C7/D", 1, c2 + 2, c2) == :bass_note
  expect job_at("C7/D", 1, c2, c2 + 2) is none
  expect job_at("C7/D", 2, c2, c2 + 2) == :chord_note(:root)
}

test "a scale step has to move on by step" {
  expect job_at("C7", 2, c2 + 2, c2 + 4) == :scale_step(:two)
  expect job_at("C7", 2, c2 + 5, c2 + 4) == :scale_step(:four)
  expect job_at("C7", 2, c2 + 2, each(some(Pitch(c2 + 7)), c2 + 2, none)) is none
}

test "under a suspension, the third is no scale step, but may still be an approach" {
  expect job_at("C7sus4", 2, c2 + 4, c2 + 2) is none
  expect job_at("C7sus4", 2, c2 + 4, c2 + 5) == :approach(c2 + 5)
}

test "an approach has to land a half step away, on a note of the chord there" {
  expect job_at("C7 | F7", 4, c2 + 6, c2 + 5) == :approach(c2 + 5)
  expect job_at("C7 | Eb7", 4, c2 + 2, c2 + 3) == :approach(c2 + 3)
  expect job_at("C7", 2, c2 + 3, c2 + 4) == :approach(c2 + 4)
  expect job_at("C7", 2, c2 + 3, each(some(Pitch(c2 + 2)), c2 + 5, none)) is none
}
