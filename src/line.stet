// Plans the bass line. It works back from the last beat, so that each note is chosen knowing where
// it has to lead, and it only ever picks from the notes that the rules allow.
//
// line_specs.stet defines the words of the claims here, and line_proofs.stet has the lemmas and the
// claims about a whole chart.
part line_specs, line_proofs

import random
import ./contour
import ./form { Bar, Beat, Count, Section }
import ./key { Keys, Move }
import ./note { Note, Room, begins_well, does_its_job, does_its_job_in_key, keeps_to_scale }
import ./pitch { Floor, Pitch, PitchClass }
import ./route
import ./scale { Context }
import ./taste { Wish }
import ./transpose
import ./variety

// A longer chorus is searched a stretch at a time, since the search keeps 6 KB for each beat.
const stretch_size = 512

// Returns each chorus's notes, as they sound. The same seed always gives the same line.
pub fn plan(
  beats: [Beat],
  chorus_count: Count,
  seed: Int,
  keys: Keys = Keys {},
  floor: Floor = pitch.lowest,
) -> List<List<Note>> {
  // Every chorus has one note for each beat.
  claim result.size == chorus_count and every chorus in result { chorus.size == beats.size }

  // The line stays between E1 and G3, and never goes below the floor.
  claim every chorus in result {
    every note in chorus { 28 <= note.pitch <= 55 and note.pitch >= floor }
  }

  // Every chord begins well and every note does its job in its chorus's key, from one chorus into
  // the next too.
  claim every index, chorus in result {
    is_planned_well(
      beats,
      chorus,
      chorus_after(result, index),
      keys.sounding(index),
      keys.sounding(index + 1),
    )
  }

  // Every scale step is in the scale that its beat has in the chart as typed.
  claim every chorus in result {
    every at, here in scale.contexts(beats) { keeps_to_scale(here, chorus[at].job) }
  }

  // No bar takes the same route as it did one chorus earlier, even moved to the new key, unless
  // a high floor has left none of its beats a choice.
  claim every index, chorus in result {
    every_bar_differs(beats, floor, chorus, chorus_after(result, index), keys.step_after(index))
  }

  var rng = random.new(seed)
  typed = scale.contexts(beats)
  aims = contour.draw(beats.size * chorus_count, floor, edit rng)
  closed_ahead = variety.look_ahead(beats, chorus_count, keys, floor)
  var choruses = List.filled(chorus_count, List<Note>())
  for index in reverse 0..chorus_count {
    invariant every done in index..chorus_count {
      is_planned_well(
        beats,
        choruses[done],
        chorus_after(choruses, done),
        keys.sounding(done),
        keys.sounding(done + 1),
      )
        and every_bar_differs(
          beats,
          floor,
          choruses[done],
          chorus_after(choruses, done),
          keys.step_after(done),
        )
    }

    interval = transpose.interval(beats, keys.sounding(index))
    contexts = typed.map(here => here.moved(interval))
    next_top = transpose.interval(beats, keys.sounding(index + 1)).move(beats[0])
    wishes = taste.wishes(
      contexts,
      aims[index * beats.size..],
      keys,
      index,
      choruses[index + 1..],
      edit rng,
    )
    rooms = variety.rooms(
      contexts,
      floor,
      closed_ahead[index],
      chorus_after(choruses, index),
      keys.step_after(index),
    )
    choruses[index] = plan_chorus(contexts, next_top, wishes, rooms, chorus_after(choruses, index))
    proof keeps_typed_rules(
      beats,
      contexts,
      next_top,
      choruses[index],
      chorus_after(choruses, index),
      keys.sounding(index),
      keys.sounding(index + 1),
    )
    proof varies_in_rooms(
      beats,
      contexts,
      keys.sounding(index),
      floor,
      rooms,
      choruses[index],
      chorus_after(choruses, index),
      keys.step_after(index),
    )
  }

  choruses
}

// `contexts` are in the key that sounds, and `next_top` is the following chorus's first beat, in
// its own key.
fn plan_chorus(
  contexts: [Context],
  next_top: Beat,
  wishes: [Wish],
  rooms: [Room],
  following: [Note],
) -> List<Note> {
  proved require rooms.size == contexts.size
  proved require every at, here in contexts { note.has_note(here.beat, rooms[at]) }
  claim result.size == contexts.size
  claim every at in 0..contexts.size { keeps_rules(contexts, next_top, result, following, at) }

  claim every at, here in contexts { keeps_to_scale(here, result[at].job) }

  claim every at, room in rooms { room.allows(result[at].pitch) }

  // Each of these notes is replaced before it's read.
  var chorus = List.filled(contexts.size, Note { pitch: pitch.lowest, job: :bass_note })
  for stretch in reverse 0..contexts.size.ceil_div(stretch_size) {
    first = stretch * stretch_size
    end = min(first + stretch_size, contexts.size)
    routes = route.search(contexts, rooms, first, copy wishes[first..end])
    for at in reverse first..end {
      next_beat = beat_at(contexts, next_top, at + 1)
      next = note_at(chorus, following, at + 1)
      after_next = note_at(chorus, following, at + 2)
      options = note.options(contexts[at], next_beat, next?.pitch, rooms[at])
      chorus[at] = options.min_by(option => routes.cost(at, option, next, after_next))
        else panic("every beat has an option")
    }
  }

  chorus
}

pub fn chorus_after(choruses: [List<Note>], index: Size) -> [Note] {
  // The claims above lean on this, and would say little if it were empty too soon.
  claim if choruses.get(index + 1) is some(next) { result == next } else { result.is_empty() }

  if index + 1 < choruses.size { choruses[index + 1][..] } else { [] }
}

// Counts on from one chorus into the next.
fn note_at(chorus: [Note], following: [Note], at: Int) -> Note? {
  chorus.get(at) else following.get(at - chorus.size)
}

fn beat_at(contexts: [Context], next_top: Beat, at: Size) -> read Beat {
  if at < contexts.size { contexts[at].beat } else { next_top }
}
