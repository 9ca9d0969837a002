// What makes one allowed line better than another. Each fault has a cost, and the costs add up.
// Nothing here can break a rule, so these numbers are free to be tuned.
import random { Rng }
import ./contour { Aim }
import ./key { Keys }
import ./note { Job, Note }
import ./pitch { Pitch, class_of }
import ./same_chord
import ./scale { Context }

// How much the listener needs to hear the root on a beat.
pub table Weight | third: F64 | fifth: F64 | other: F64 {
  passing        | 0.0        | 0.0        | 0.1
  held_chord     | 0.3        | 0.2        | 2.0
  new_chord      | 7.0        | 8.0        | 13.0
  top_or_end     | 50.0       | 50.0       | 50.0
}

// The way that the player feels like walking, which changes from bar to bar.
pub table Mood | scale_step: F64 | approach: F64 | skip: F64 {
  stepwise     | -0.3            | 0.7           | 0.3
  outlining    | 0.4             | 0.4           | -0.6
  chromatic    | 0.1             | -0.3          | 0.1
}

// How many of the later choruses a chorus tries not to copy.
const memory = 8

// All that taste asks of one beat.
pub data Wish {
  weight: Weight,
  is_strong: Bool,
  leads_to_chord: Bool,
  aim: Aim,
  mood: Mood,
  whims: [F64; 12],  // a cost for each pitch class, from chance and from what other choruses play
}

// `later` has the choruses after the one at `index`, which are planned already.
pub fn wishes(
  contexts: [Context],
  aims: [Aim],
  keys: Keys,
  index: Size,
  later: [List<Note>],
  edit rng: Rng,
) -> List<Wish> {
  // A chorus in another key is copied by playing its degrees, so its notes are moved to this key.
  shifts =
    List.filled_by(memory, distance => keys.sounding(index) - keys.sounding(index + 1 + distance))
  var all = List<Wish>(), mood = Mood.stepwise
  for at, here in contexts {
    beat = here.beat
    if beat.number == 1 { mood = Mood.all[rng.below(Mood.all.size)] }
    var whims = [0.0; 12]
    for edit whim in whims { whim = 0.7 * rng.float() }
    for distance, chorus in later.first_items(memory) {
      whims[(chorus[at].pitch + shifts[distance]).floor_mod(12)] += 3.0 / F64(distance + 3)
    }

    all.push(Wish {
      weight: weight(contexts, at, is_last_chorus: later.is_empty()),
      is_strong: beat.number % 2 == 1 and beat.number < beat.meter,
      leads_to_chord: contexts[(at + 1) % contexts.size].beat.starts_chord,
      aim: aims[at],
      mood,
      whims,
    })
  }

  all
}

fn weight(contexts: [Context], at: Size, is_last_chorus: Bool) -> Weight {
  if at == 0 or (is_last_chorus and at + 1 == contexts.size) { return :top_or_end }
  beat = contexts[at].beat
  if not same_chord.by_symbol(beat.chord, contexts[at - 1].beat.chord) { return :new_chord }
  if beat.starts_chord { :held_chord } else { :passing }
}

pub fn Wish.note_cost(self, note: Note) -> F64 {
  stray = F64(note.pitch) - @aim.height
  @job_cost(note.job) + @whims[class_of(note.pitch)] + 0.04 * stray * stray
}

fn Wish.job_cost(self, job: Job) -> F64 {
  off_the_chord = if @is_strong { 0.5 } else { 0.0 }
  match job {
    :bass_note | :chord_note(:root) => 0.0
    :chord_note(:three | :flat_three) => @weight.third
    :chord_note(:five | :flat_five) => @weight.fifth
    :chord_note(_) => @weight.other
    :scale_step(_) => off_the_chord + @mood.scale_step
    :approach(_) => off_the_chord + @mood.approach + if @leads_to_chord { 0.3 } else { 0.8 }
  }
}

table interval_cost(half_steps: Int) -> F64 {
  0        => 7.0
  1 or 2   => 0.0
  3 or 4   => 0.4
  5 or 7   => 1.0
  12       => 2.2
  6        => 2.5
  8 or 9   => 2.8
  10 or 11 => 7.0
  else     => 40.0
}

// A chord is best reached by a half step, then by a whole step, and then from its fifth.
table arrival_cost(rise: Int) -> F64 {
  1 or -1 => 0.0
  2 or -2 => 0.5
  5 or -7 => 0.3
  else    => 2.5
}

pub fn Wish.move_cost(self, from: Pitch, to: Pitch) -> F64 {
  rise = to - from
  against_the_slope = if (rise > 0) == @aim.is_climbing { 0.0 } else { 0.6 }
  skip = if rise.abs() > 2 { @mood.skip } else { 0.0 }
  interval_cost(rise.abs())
    + skip
    + against_the_slope
    + if @leads_to_chord { arrival_cost(rise) } else { 0.0 }
}

// The cost of the shape that three notes make.
pub fn turn_cost(before: Pitch, note: Note, after: Pitch) -> F64 {
  into = note.pitch - before
  out = after - note.pitch
  var cost = 0.0
  if before == after { cost += 1.8 }  // Rocking between two notes goes nowhere.
  if into * out < 0 and into.abs() <= 4 { cost += 0.3 }
  if into * out > 0 and (into.abs() > 5 or out.abs() > 5) { cost += 1.5 }
  if into.abs() > 4 and out.abs() > 4 { cost += 1.0 }
  if note.job is :scale_step(_) and into.abs() > 2 { cost += 1.5 }
  if note.job is :approach(_) and into.abs() > 4 { cost += 1.0 }
  cost
}
