// The words that the claims about the line are written in. None of this is built or run.
part of line

// The highest floor with which every bar is promised to vary. It's written out here, and not taken
// from `pitch.two_octave_floor`, so that a slip there can't change the promise too.
const a_flat_1 = 32

// Here and below, `beats` are as they were typed, and `following` is the next chorus, which is
// empty after the last. The two choruses sound `key` and `following_key` half steps above them.
spec fn is_played_well(
  beats: [Beat],
  chorus: [Note],
  following: [Note],
  key: Int,
  following_key: Int,
  at: Int,
) -> Bool {
  note = chorus.get(at) else return false
  beat = beats.get(at) else return false
  next_beat = beats.get(at + 1) else beats[0]
  next = chorus.get(at + 1) else following.first()
  next_key = if at + 1 < beats.size { key } else { following_key }
  begins_well(beat, note.pitch - key)
    and does_its_job_in_key(beat, note, next_beat, next?.pitch, key, next_key)
}

spec fn is_planned_well(
  beats: [Beat],
  chorus: [Note],
  following: [Note],
  key: Int,
  following_key: Int,
) -> Bool {
  every at in 0..beats.size {
    is_played_well(beats, chorus, following, key, following_key, at)
  }
}

// What `is_played_well` says, for beats that have been moved to the key that sounds.
spec fn keeps_rules(
  contexts: [Context],
  next_top: Beat,
  chorus: [Note],
  following: [Note],
  at: Int,
) -> Bool {
  note = chorus.get(at) else return false
  beat = contexts.get(at)?.beat else return false
  next_beat = contexts.get(at + 1)?.beat else next_top
  next = chorus.get(at + 1) else following.first()
  begins_well(beat, note.pitch) and does_its_job(beat, note, next_beat, next?.pitch)
}

// Whether the following chorus has anything there but this one's pitch, moved by that much.
spec fn beat_differs(chorus: [Note], following: [Note], half_steps: Int, at: Int) -> Bool {
  note = chorus.get(at) else return false
  later = following.get(at) else return true
  later.pitch != note.pitch + half_steps
}

// Whether a bar that begins at `start` is played differently in the following chorus, even once
// it's moved by `shift`. With a floor up to Ab1, the two differ on its second beat, or its only
// one. With any floor, they differ if any of its beats has a choice.
spec fn bar_differs(
  beats: [Beat],
  floor: Floor,
  chorus: [Note],
  following: [Note],
  shift: Int,
  start: Int,
) -> Bool {
  first = beats.get(start) else return false
  end = start + first.meter
  if first.number != 1 or end > beats.size { return true }
  (floor > a_flat_1 or beat_differs(chorus, following, shift, start + min(1, first.meter - 1)))
    and ((every at in start..end { not variety.has_choice(beats[at]) })
      or any at in start..end { beat_differs(chorus, following, shift, at) })
}

// Whether no bar comes again in the following chorus, as it was or moved by the step.
spec fn every_bar_differs(
  beats: [Beat],
  floor: Floor,
  chorus: [Note],
  following: [Note],
  step: Int,
) -> Bool {
  every start in 0..beats.size {
    bar_differs(beats, floor, chorus, following, 0, start)
      and bar_differs(beats, floor, chorus, following, step, start)
  }
}

// The last two go by a bar's place among the chart's `bars`, and look at all of the choruses.
spec fn opens_well(bars: [Bar], place: Int, choruses: [List<Note>], keys: Keys) -> Bool {
  every index, chorus in choruses {
    chorus.get(form.downbeat(bars, place)) is some(first)
      and note.belongs_to(bars[place].slots[0].chord, first.pitch - keys.sounding(index))
  }
}

spec fn bar_differs_in_every_chorus(
  bars: [Bar],
  place: Int,
  beats: [Beat],
  choruses: [List<Note>],
  keys: Keys,
  floor: Floor,
) -> Bool {
  start = form.downbeat(bars, place)
  end = start + bars[place].meter
  if floor > a_flat_1 and every at in start..end { not variety.has_choice(beats[at]) } {
    return true
  }

  every index in 1..choruses.size {
    (earlier, later) = (choruses[index - 1], choruses[index])
    (any at in start..end { beat_differs(earlier, later, 0, at) })
      and any at in start..end { beat_differs(earlier, later, keys.step_after(index - 1), at) }
  }
}
