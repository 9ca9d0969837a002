// Plans the bass line. It works back from the last beat, so that each note is chosen knowing where
// it has to lead, and it only ever picks from the notes that the rules allow.
import random
import ./contour
import ./form { Bar, Beat, Count, Section }
import ./note { Note, begins_well, does_its_job, keeps_to_scale }
import ./pitch { Pitch }
import ./route
import ./scale { Context }
import ./taste { Wish }

// A longer chorus is searched a stretch at a time, since the search keeps 6 KB for each beat.
const stretch_size = 512

// Here and below, `following` is the next chorus, which is empty after the last.
spec fn is_played_well(beats: [Beat], chorus: [Note], following: [Note], at: Int) -> Bool {
  note = chorus.get(at) else return false
  beat = beats.get(at) else return false
  next_beat = beats.get(at + 1) else beats[0]
  next = chorus.get(at + 1) else following.first()
  begins_well(beat, note.pitch) and does_its_job(beat, note, next_beat, next?.pitch)
}

// A bar's second beat, or its only one, is never the same note in two choruses running.
spec fn is_fresh(beats: [Beat], chorus: [Note], following: [Note], at: Int) -> Bool {
  beat = beats.get(at) else return false
  is_fork = if beat.meter == 1 { beat.number == 1 } else { beat.number == 2 }
  not is_fork or chorus.get(at)?.pitch != following.get(at)?.pitch
}

// Returns each chorus's notes. The same seed always gives the same line.
pub fn plan(beats: [Beat], chorus_count: Count, seed: Int) -> List<List<Note>> {
  // Every chorus has one note for each beat.
  claim result.size == chorus_count and every chorus in result { chorus.size == beats.size }

  // The line stays between E1 and G3.
  claim every chorus in result {
    every note in chorus { 28 <= note.pitch <= 55 }
  }

  // Every chord begins well and every note does its job, from one chorus into the next too.
  claim every index, chorus in result {
    every at in 0..beats.size {
      is_played_well(beats, chorus, chorus_after(result, index), at)
    }
  }

  // Every scale step is in the scale of its own beat.
  claim every chorus in result {
    every at, here in scale.contexts(beats) { keeps_to_scale(here, chorus[at].job) }
  }

  // No bar takes the same route as it did one chorus earlier.
  claim every index, chorus in result {
    every at in 0..beats.size { is_fresh(beats, chorus, chorus_after(result, index), at) }
  }

  var rng = random.new(seed)
  contexts = scale.contexts(beats)
  aims = contour.draw(beats.size * chorus_count, edit rng)
  var choruses = List.filled(chorus_count, List<Note>())
  for index in reverse 0..chorus_count {
    wishes = taste.wishes(beats, aims[index * beats.size..], choruses[index + 1..], edit rng)
    choruses[index] = plan_chorus(beats, contexts, wishes, chorus_after(choruses, index))
  }

  choruses
}

// The claims of `plan` trust each beat's number, meter and chord. This goes by the chart's bars.
pub proof fn plays_the_chart(sections: [Section], chorus_count: Count, seed: Int) {
  // Every bar of every chorus opens on a note of its first chord, and no bar has the same pitches
  // as it had one chorus earlier.
  claim if form.unfold(sections) returns bars
      and form.beats(sections) returns beats
      and plan(beats, chorus_count, seed) returns choruses {
    every place in 0..bars.size {
      opens_well(bars, place, choruses) and varies(bars, place, choruses)
    }
  }

  if form.unfold(sections) returns bars
      and form.beats(sections) returns beats
      and plan(beats, chorus_count, seed) returns choruses {
    prove every place in 0..bars.size {
      opens_well(bars, place, choruses) and varies(bars, place, choruses)
    } by {
      plays_the_bar(bars, place, beats, choruses)
    }
  }
}

proof fn plays_the_bar(bars: [Bar], place: Int, beats: [Beat], choruses: [List<Note>]) {
  require form.is_laid_out(bars, place, beats)
  require every index, chorus in choruses {
    every at in 0..beats.size {
      is_played_well(beats, chorus, chorus_after(choruses, index), at)
        and is_fresh(beats, chorus, chorus_after(choruses, index), at)
    }
  }

  claim opens_well(bars, place, choruses) and varies(bars, place, choruses)

  start = form.downbeat(bars, place)
  prove every index, chorus in choruses {
    is_played_well(beats, chorus, chorus_after(choruses, index), start)
  }

  // Two choruses part on the bar's second beat, or on its only one.
  fork = start + min(1, bars[place].meter - 1)
  prove every index in 1..choruses.size {
    choruses[index - 1].get(fork)?.pitch != choruses[index].get(fork)?.pitch
  }
}

spec fn opens_well(bars: [Bar], place: Int, choruses: [List<Note>]) -> Bool {
  every chorus in choruses {
    chorus.get(form.downbeat(bars, place)) is some(first)
      and note.belongs_to(bars[place].slots[0].chord, first.pitch)
  }
}

spec fn varies(bars: [Bar], place: Int, choruses: [List<Note>]) -> Bool {
  start = form.downbeat(bars, place)
  every index in 1..choruses.size {
    any at in start..start + bars[place].meter {
      choruses[index - 1].get(at)?.pitch != choruses[index].get(at)?.pitch
    }
  }
}

pub fn chorus_after(choruses: [List<Note>], index: Size) -> [Note] {
  // The claims above lean on this, and would say little if it were empty too soon.
  claim if choruses.get(index + 1) is some(next) { result == next } else { result.is_empty() }

  if index + 1 < choruses.size { choruses[index + 1][..] } else { [] }
}

fn plan_chorus(
  beats: [Beat],
  contexts: [Context],
  wishes: [Wish],
  following: [Note],
) -> List<Note> {
  proved require contexts.size == beats.size
    and every at, beat in beats { contexts[at].beat == beat }
  claim result.size == beats.size
  claim every at in 0..beats.size { is_played_well(beats, result, following, at) }
  claim every at in 0..beats.size { is_fresh(beats, result, following, at) }
  claim every at, here in contexts { keeps_to_scale(here, result[at].job) }

  // Each of these notes is replaced before it's read.
  var chorus = List.filled(beats.size, Note { pitch: pitch.lowest, job: :bass_note })
  var routes = route.search(contexts, following, 0, [])
  for at in reverse 0..beats.size {
    if at + 1 == beats.size or (at + 1) % stretch_size == 0 {
      first = at - at % stretch_size
      routes = route.search(contexts, following, first, wishes[first..at + 1])
    }

    next_beat = beats.get(at + 1) else beats[0]
    next = note_at(chorus, following, at + 1)
    after_next = note_at(chorus, following, at + 2)
    avoid = note.pitch_to_avoid(beats[at], following, at)
    options = note.options(contexts[at], next_beat, next?.pitch, avoid)
    chorus[at] = options.min_by(option => routes.cost(at, option, next, after_next))
      else panic("every beat has an option")
  }

  chorus
}

// Counts on from one chorus into the next.
fn note_at(chorus: [Note], following: [Note], at: Int) -> Note? {
  chorus.get(at) else following.get(at - chorus.size)
}
