// Which key each chorus is in. A key is a number of half steps above the chart as it was typed.
import ./form { Count }
import ./pitch { PitchClass }

// In half steps, and upward if positive.
pub type Move = Int where -11 <= it <= 11

pub type ChorusesPerKey = Int where it >= 1

// Whose pitch a chart is written in. `written_c` is the note that a written C sounds as.
pub table Horn | written_c: PitchClass {
  concert      | 0
  alto         | 3
  baritone     | 3
  tenor        | 10
  soprano      | 10
}

pub data Keys {
  horn: Horn = :concert,
  transpose: Move = 0,
  step: Move = 0,
  choruses_per_key: ChorusesPerKey = 1,
}

// The key that the player reads in that chorus, counted from 0.
pub fn Keys.written(self, chorus: Size) -> PitchClass {
  (@transpose + @step * (chorus / @choruses_per_key)).floor_mod(12)
}

// The key that the bass plays in.
pub fn Keys.sounding(self, chorus: Size) -> PitchClass { (@written(chorus) + @horn.written_c) % 12 }

// How far the tune moves from that chorus to the next.
pub fn Keys.step_after(self, chorus: Size) -> Move {
  if (chorus + 1) % @choruses_per_key == 0 { @step } else { 0 }
}

// The claims about the line take `written` and `step_after` on trust. This ties them to the
// options.
pub proof fn follows_the_options(keys: Keys, chorus: Count) {
  claim (keys.written(0) - keys.transpose) % 12 == 0

  // After every so many choruses the tune moves by the step, and otherwise it stays where it is.
  spec step = if chorus % keys.choruses_per_key == 0 { Int(keys.step) } else { 0 }
  claim keys.step_after(chorus - 1) == step
  claim (keys.written(chorus) - keys.written(chorus - 1) - step) % 12 == 0
}
