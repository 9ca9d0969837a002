// What makes one allowed line better than another. Each fault has a cost, and the costs add up.
// Nothing here can break a rule, so these numbers are free to be tuned.
import ./contour { Aim }
import ./form { Beat }
import ./note { Job, Note }
import ./pitch { Pitch }

// How much the listener needs to hear the root on a beat.
pub table Weight | third: F64 | fifth: F64 | other: F64 {
  passing        | 0.0        | 0.0        | 0.1
  held_chord     | 0.3        | 0.2        | 2.0
  new_chord      | 4.5        | 5.5        | 9.0
  top_or_end     | 50.0       | 50.0       | 50.0
}

// All that taste asks of one beat.
pub data Wish { weight: Weight, is_strong: Bool, leads_to_chord: Bool, aim: Aim }

pub fn wish(beats: [Beat], at: Size, is_last_chorus: Bool, aim: Aim) -> Wish {
  beat = beats[at]
  weight: Weight = if at == 0 or (is_last_chorus and at + 1 == beats.size) {
    :top_or_end
  } else if beat.chord.symbol != beats[at - 1].chord.symbol {
    :new_chord
  } else if beat.starts_chord {
    :held_chord
  } else {
    :passing
  }

  Wish {
    weight,
    is_strong: beat.number % 2 == 1 and beat.number < beat.meter,
    leads_to_chord: beats[(at + 1) % beats.size].starts_chord,
    aim,
  }
}

pub fn Wish.note_cost(self, note: Note) -> F64 {
  stray = F64(note.pitch) - @aim.height
  @job_cost(note.job) + 0.025 * stray * stray
}

fn Wish.job_cost(self, job: Job) -> F64 {
  off_the_chord = if @is_strong { 0.5 } else { 0.0 }
  match job {
    :bass_note | :chord_note(:root) => 0.0
    :chord_note(:three | :flat_three) => @weight.third
    :chord_note(:five | :flat_five) => @weight.fifth
    :chord_note(_) => @weight.other
    :scale_step(_) => off_the_chord
    :approach(_) => off_the_chord + if @leads_to_chord { 0.3 } else { 0.7 }
  }
}

table interval_cost(half_steps: Int) -> F64 {
  0        => 7.0
  1 or 2   => 0.0
  3 or 4   => 0.4
  5 or 7   => 1.0
  12       => 2.2
  6        => 2.5
  8 or 9   => 2.8
  10 or 11 => 7.0
  else     => 40.0
}

// A chord is best reached by a half step, then by a whole step, and then from its fifth.
table arrival_cost(rise: Int) -> F64 {
  1 or -1 => 0.0
  2 or -2 => 0.5
  5 or -7 => 0.3
  else    => 2.5
}

pub fn Wish.move_cost(self, from: Pitch, to: Pitch) -> F64 {
  rise = to - from
  against_the_slope = if (rise > 0) == @aim.is_climbing { 0.0 } else { 0.4 }
  interval_cost(rise.abs())
    + against_the_slope
    + if @leads_to_chord { arrival_cost(rise) } else { 0.0 }
}

// The cost of the shape that three notes make.
pub fn turn_cost(before: Pitch, note: Note, after: Pitch) -> F64 {
  into = note.pitch - before
  out = after - note.pitch
  var cost = 0.0
  if before == after { cost += 1.8 }  // Rocking between two notes goes nowhere.
  if into * out < 0 and into.abs() <= 4 { cost += 0.3 }
  if into * out > 0 and (into.abs() > 5 or out.abs() > 5) { cost += 1.5 }
  if into.abs() > 4 and out.abs() > 4 { cost += 1.0 }
  if note.job is :scale_step(_) and into.abs() > 2 { cost += 1.5 }
  if note.job is :approach(_) and into.abs() > 4 { cost += 1.0 }
  cost
}
