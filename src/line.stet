// Plans the bass line. It works back from the last beat, so that each note is chosen knowing where
// it has to lead, and it only ever picks from the notes that the rules allow.
import random
import ./contour
import ./form { Bar, Beat, Count, Section }
import ./key { Keys, Move }
import ./note { Note, Room, begins_well, does_its_job, does_its_job_in_key, keeps_to_scale }
import ./pitch { Floor, Pitch, PitchClass }
import ./route
import ./scale { Context }
import ./taste { Wish }
import ./transpose
import ./variety

// A longer chorus is searched a stretch at a time, since the search keeps 6 KB for each beat.
const stretch_size = 512

// Here and below, `beats` are as they were typed, and `following` is the next chorus, which is
// empty after the last. The two choruses sound `key` and `following_key` half steps above them.
spec fn is_played_well(
  beats: [Beat],
  chorus: [Note],
  following: [Note],
  key: Int,
  following_key: Int,
  at: Int,
) -> Bool {
  note = chorus.get(at) else return false
  beat = beats.get(at) else return false
  next_beat = beats.get(at + 1) else beats[0]
  next = chorus.get(at + 1) else following.first()
  next_key = if at + 1 < beats.size { key } else { following_key }
  begins_well(beat, note.pitch - key)
    and does_its_job_in_key(beat, note, next_beat, next?.pitch, key, next_key)
}

// Whether a bar that begins at `start` is played differently in the following chorus, even once
// it's moved by `shift`. With a floor up to Ab1, the two differ on its second beat, or its only
// one. With any floor, they differ if any of its beats has a choice.
spec fn is_fresh(
  beats: [Beat],
  floor: Floor,
  chorus: [Note],
  following: [Note],
  shift: Int,
  start: Int,
) -> Bool {
  first = beats.get(start) else return false
  end = start + first.meter
  if first.number != 1 or end > beats.size { return true }
  (floor > 32 or differs(chorus, following, shift, start + min(1, first.meter - 1)))
    and ((every at in start..end { not variety.has_choice(beats[at]) })
      or any at in start..end { differs(chorus, following, shift, at) })
}

spec fn is_varied(
  beats: [Beat],
  floor: Floor,
  chorus: [Note],
  following: [Note],
  step: Int,
) -> Bool {
  every start in 0..beats.size {
    is_fresh(beats, floor, chorus, following, 0, start)
      and is_fresh(beats, floor, chorus, following, step, start)
  }
}

// Whether the following chorus has anything there but this one's pitch, moved by that much.
spec fn differs(chorus: [Note], following: [Note], half_steps: Int, at: Int) -> Bool {
  note = chorus.get(at) else return false
  later = following.get(at) else return true
  later.pitch != note.pitch + half_steps
}

// Returns each chorus's notes, as they sound. The same seed always gives the same line.
pub fn plan(
  beats: [Beat],
  chorus_count: Count,
  seed: Int,
  keys: Keys = Keys {},
  floor: Floor = pitch.lowest,
) -> List<List<Note>> {
  // Every chorus has one note for each beat.
  claim result.size == chorus_count and every chorus in result { chorus.size == beats.size }

  // The line stays between E1 and G3, and never goes below the floor.
  claim every chorus in result {
    every note in chorus { 28 <= note.pitch <= 55 and note.pitch >= floor }
  }

  // Every chord begins well and every note does its job in its chorus's key, from one chorus into
  // the next too.
  claim every index, chorus in result {
    every at in 0..beats.size {
      is_played_well(
        beats,
        chorus,
        chorus_after(result, index),
        keys.sounding(index),
        keys.sounding(index + 1),
        at,
      )
    }
  }

  // Every scale step is in the scale that its beat has in the chart as typed.
  claim every chorus in result {
    every at, here in scale.contexts(beats) { keeps_to_scale(here, chorus[at].job) }
  }

  // No bar takes the same route as it did one chorus earlier, even moved to the new key, unless
  // a high floor has left none of its beats a choice.
  claim every index, chorus in result {
    is_varied(beats, floor, chorus, chorus_after(result, index), keys.step_after(index))
  }

  var rng = random.new(seed)
  typed = scale.contexts(beats)
  aims = contour.draw(beats.size * chorus_count, floor, edit rng)
  barred = variety.look_ahead(beats, chorus_count, keys, floor)
  var choruses = List.filled(chorus_count, List<Note>())
  for index in reverse 0..chorus_count {
    invariant every done in index..chorus_count {
      is_planned_well(
        beats,
        choruses[done],
        chorus_after(choruses, done),
        keys.sounding(done),
        keys.sounding(done + 1),
      )
        and is_varied(
          beats,
          floor,
          choruses[done],
          chorus_after(choruses, done),
          keys.step_after(done),
        )
    }

    interval = transpose.interval(beats, keys.sounding(index))
    contexts = typed.map(here => here.moved(interval))
    next_top = transpose.interval(beats, keys.sounding(index + 1)).move(beats[0])
    wishes = taste.wishes(
      contexts,
      aims[index * beats.size..],
      keys,
      index,
      choruses[index + 1..],
      edit rng,
    )
    rooms = variety.rooms(
      contexts,
      floor,
      barred[index],
      chorus_after(choruses, index),
      keys.step_after(index),
    )
    choruses[index] = plan_chorus(contexts, next_top, wishes, rooms, chorus_after(choruses, index))
    proof keeps_typed_rules(
      beats,
      contexts,
      next_top,
      choruses[index],
      chorus_after(choruses, index),
      keys.sounding(index),
      keys.sounding(index + 1),
    )
    proof varies_in_rooms(
      beats,
      contexts,
      keys.sounding(index),
      floor,
      rooms,
      choruses[index],
      chorus_after(choruses, index),
      keys.step_after(index),
    )
  }

  choruses
}

spec fn is_planned_well(
  beats: [Beat],
  chorus: [Note],
  following: [Note],
  key: Int,
  following_key: Int,
) -> Bool {
  every at in 0..beats.size {
    is_played_well(beats, chorus, following, key, following_key, at)
  }
}

// A chorus that keeps to its rooms varies as they ask.
proof fn varies_in_rooms(
  beats: [Beat],
  contexts: [Context],
  key: PitchClass,
  floor: Floor,
  rooms: [Room],
  chorus: [Note],
  following: [Note],
  step: Move,
) {
  require contexts.size == beats.size and rooms.size == beats.size and chorus.size == beats.size
  require every at, beat in beats { transpose.is_moved(beat, contexts[at].beat, key) }
  require every at, room in rooms { room.allows(chorus[at].pitch) }
  require every start in 0..beats.size {
    variety.is_parted(contexts, floor, rooms, following, 0, start)
      and variety.is_parted(contexts, floor, rooms, following, step, start)
  }

  claim is_varied(beats, floor, chorus, following, step)
}

// A chorus that keeps the rules under the moved chords keeps them under the typed ones, in its key.
proof fn keeps_typed_rules(
  beats: [Beat],
  contexts: [Context],
  next_top: Beat,
  chorus: [Note],
  following: [Note],
  key: PitchClass,
  following_key: PitchClass,
) {
  require contexts.size == beats.size and chorus.size == beats.size
  require every at, beat in beats { transpose.is_moved(beat, contexts[at].beat, key) }
  require beats.size > 0 and transpose.is_moved(beats[0], next_top, following_key)
  require every at in 0..beats.size { keeps_rules(contexts, next_top, chorus, following, at) }
  claim is_planned_well(beats, chorus, following, key, following_key)

  prove every at in 0..beats.size {
    is_played_well(beats, chorus, following, key, following_key, at)
  } by {
    prove keeps_rules(contexts, next_top, chorus, following, at)
    note.moves_with_chord(
      beats[at],
      contexts[at].beat,
      key,
      chorus[at].pitch,
      chorus[at].pitch - key,
    )
    if chorus[at].job is :approach(target) {
      if at + 1 < beats.size {
        note.moves_with_chord(beats[at + 1], contexts[at + 1].beat, key, target, target - key)
      } else {
        note.moves_with_chord(beats[0], next_top, following_key, target, target - following_key)
      }
    }
  }
}

// The claims of `plan` trust each beat's number, meter and chord. This goes by the chart's bars.
pub proof fn plays_the_chart(
  sections: [Section],
  chorus_count: Count,
  seed: Int,
  keys: Keys,
  floor: Floor,
) {
  // Every bar of every chorus opens on a note of its first chord, in that chorus's key. No bar has
  // the pitches that it had one chorus earlier, nor those pitches moved by the step, unless the
  // floor is above Ab1 and none of its beats has a choice.
  claim if form.unfold(sections) returns bars
      and form.beats(sections) returns beats
      and plan(beats, chorus_count, seed, keys, floor) returns choruses {
    every place in 0..bars.size {
      opens_well(bars, place, choruses, keys) and varies(bars, place, beats, choruses, keys, floor)
    }
  }

  if form.unfold(sections) returns bars
      and form.beats(sections) returns beats
      and plan(beats, chorus_count, seed, keys, floor) returns choruses {
    prove every place in 0..bars.size {
      opens_well(bars, place, choruses, keys) and varies(bars, place, beats, choruses, keys, floor)
    } by {
      plays_the_bar(bars, place, beats, choruses, keys, floor)
    }
  }
}

proof fn plays_the_bar(
  bars: [Bar],
  place: Int,
  beats: [Beat],
  choruses: [List<Note>],
  keys: Keys,
  floor: Floor,
) {
  require form.is_laid_out(bars, place, beats)
  require every index, chorus in choruses {
    following = chorus_after(choruses, index)
    every at in 0..beats.size {
      is_played_well(beats, chorus, following, keys.sounding(index), keys.sounding(index + 1), at)
    } and is_varied(beats, floor, chorus, following, keys.step_after(index))
  }

  claim opens_well(bars, place, choruses, keys)
    and varies(bars, place, beats, choruses, keys, floor)

  start = form.downbeat(bars, place)
  prove every index in 1..choruses.size {
    is_fresh(beats, floor, choruses[index - 1], choruses[index], 0, start)
      and is_fresh(
        beats,
        floor,
        choruses[index - 1],
        choruses[index],
        keys.step_after(index - 1),
        start,
      )
  }
}

spec fn opens_well(bars: [Bar], place: Int, choruses: [List<Note>], keys: Keys) -> Bool {
  every index, chorus in choruses {
    chorus.get(form.downbeat(bars, place)) is some(first)
      and note.belongs_to(bars[place].slots[0].chord, first.pitch - keys.sounding(index))
  }
}

spec fn varies(
  bars: [Bar],
  place: Int,
  beats: [Beat],
  choruses: [List<Note>],
  keys: Keys,
  floor: Floor,
) -> Bool {
  start = form.downbeat(bars, place)
  end = start + bars[place].meter
  if floor > 32 and every at in start..end { not variety.has_choice(beats[at]) } { return true }
  every index in 1..choruses.size {
    (earlier, later) = (choruses[index - 1], choruses[index])
    (any at in start..end { differs(earlier, later, 0, at) })
      and any at in start..end { differs(earlier, later, keys.step_after(index - 1), at) }
  }
}

// The command refuses a line that repeats a chorus. One bar with a choice rules that out, and so
// does a floor up to Ab1.
pub proof fn is_never_refused(
  sections: [Section],
  chorus_count: Count,
  seed: Int,
  keys: Keys,
  floor: Floor,
  place: Size,
  beat: Size,
) {
  claim if form.unfold(sections) returns bars
      and form.beats(sections) returns beats
      and plan(beats, chorus_count, seed, keys, floor) returns choruses
      and place < bars.size
      and beat < bars[place].meter
      and (floor <= 32 or variety.has_choice(beats[form.downbeat(bars, place) + beat])) {
    not variety.repeats_a_chorus(choruses, keys)
  }
}

// What the player reads, played on her horn, fits the bass. This goes by the chords that the
// listing is made from, and knows nothing of the key that the line was planned in.
pub proof fn fits_what_is_read(
  beats: [Beat],
  chorus_count: Count,
  seed: Int,
  keys: Keys,
  floor: Floor,
  index: Size,
  at: Size,
) {
  require index < chorus_count and at < beats.size
  claim if plan(beats, chorus_count, seed, keys, floor) returns choruses
      and transpose.interval(beats, keys.written(index)) returns interval
      and interval.move(beats[at]) returns listed {
    played = choruses[index][at]
    written = played.pitch - keys.horn.written_c
    begins_well(listed, written) and match played.job {
      :bass_note => note.is_written_bass(listed.chord, written)
      :chord_note(_) => note.belongs_to(listed.chord, written)
      :scale_step(degree) =>
        note.is_degree(written, listed.chord.root, degree) and scale.suits(listed.chord, degree)
      :approach(_) => true  // It may be any note, and its target is judged on the next beat.
    }
  }

  if plan(beats, chorus_count, seed, keys, floor) returns choruses
      and transpose.interval(beats, keys.written(index)) returns interval
      and interval.move(beats[at]) returns listed {
    prove is_played_well(
      beats,
      choruses[index],
      chorus_after(choruses, index),
      keys.sounding(index),
      keys.sounding(index + 1),
      at,
    )
    sounds = choruses[index][at].pitch
    note.moves_with_chord(
      beats[at],
      listed,
      keys.written(index),
      sounds - keys.horn.written_c,
      sounds - keys.sounding(index),
    )
  }
}

// Where the written bass is one of a chord's two 7ths, no scale step sounds as the other, in any
// key. This goes by pitches, so `bass` is the written bass in any octave and any spelling.
pub proof fn never_fights_the_bass(
  beats: [Beat],
  chorus_count: Count,
  seed: Int,
  keys: Keys,
  floor: Floor,
  index: Size,
  at: Size,
  bass: Int,
) {
  require index < chorus_count and at < beats.size and note.is_written_bass(beats[at].chord, bass)
  claim if plan(beats, chorus_count, seed, keys, floor) returns choruses
      and choruses[index][at].job is :scale_step(_) {
    root = beats[at].chord.root
    step = choruses[index][at].pitch - keys.sounding(index)
    not (note.is_degree(bass, root, :flat_seven) and note.is_degree(step, root, :seven))
      and not (note.is_degree(bass, root, :seven) and note.is_degree(step, root, :flat_seven))
  }
}

pub fn chorus_after(choruses: [List<Note>], index: Size) -> [Note] {
  // The claims above lean on this, and would say little if it were empty too soon.
  claim if choruses.get(index + 1) is some(next) { result == next } else { result.is_empty() }

  if index + 1 < choruses.size { choruses[index + 1][..] } else { [] }
}

spec fn keeps_rules(
  contexts: [Context],
  next_top: Beat,
  chorus: [Note],
  following: [Note],
  at: Int,
) -> Bool {
  note = chorus.get(at) else return false
  beat = contexts.get(at)?.beat else return false
  next_beat = contexts.get(at + 1)?.beat else next_top
  next = chorus.get(at + 1) else following.first()
  begins_well(beat, note.pitch) and does_its_job(beat, note, next_beat, next?.pitch)
}

// `contexts` are in the key that sounds, and `next_top` is the following chorus's first beat, in
// its own key.
fn plan_chorus(
  contexts: [Context],
  next_top: Beat,
  wishes: [Wish],
  rooms: [Room],
  following: [Note],
) -> List<Note> {
  proved require rooms.size == contexts.size
  proved require every at, here in contexts { note.has_note(here.beat, rooms[at]) }
  claim result.size == contexts.size
  claim every at in 0..contexts.size { keeps_rules(contexts, next_top, result, following, at) }

  claim every at, here in contexts { keeps_to_scale(here, result[at].job) }

  claim every at, room in rooms { room.allows(result[at].pitch) }

  // Each of these notes is replaced before it's read.
  var chorus = List.filled(contexts.size, Note { pitch: pitch.lowest, job: :bass_note })
  var routes = route.search(contexts, rooms, 0, [])
  for at in reverse 0..contexts.size {
    if at + 1 == contexts.size or (at + 1) % stretch_size == 0 {
      first = at - at % stretch_size
      routes = route.search(contexts, rooms, first, wishes[first..at + 1])
    }

    next_beat = beat_at(contexts, next_top, at + 1)
    next = note_at(chorus, following, at + 1)
    after_next = note_at(chorus, following, at + 2)
    options = note.options(contexts[at], next_beat, next?.pitch, rooms[at])
    chorus[at] = options.min_by(option => routes.cost(at, option, next, after_next))
      else panic("every beat has an option")
  }

  chorus
}

// Counts on from one chorus into the next.
fn note_at(chorus: [Note], following: [Note], at: Int) -> Note? {
  chorus.get(at) else following.get(at - chorus.size)
}

fn beat_at(contexts: [Context], next_top: Beat, at: Size) -> read Beat {
  if at < contexts.size { contexts[at].beat } else { next_top }
}
