// Keeps a bar from being played as it is in the next chorus, or just moved by the step, by closing
// those pitches to one of its beats.
import ./form { Beat, Count }
import ./key { Keys, Move }
import ./note { Note, Room, can_rest }
import ./pitch { Floor, Pitch, PitchClass }
import ./scale { Context }

// A pitch that's closed to a beat, for some of a chorus's beats.
pub type Barred = Map<Int, Pitch>

// The line is planned backward, so it's for the earlier chorus to differ. But a high floor can
// leave a bar of written basses only one way to be played, and then the later chorus has to give
// way.
pub fn look_ahead(beats: [Beat], chorus_count: Count, keys: Keys, floor: Floor) -> List<Barred> {
  var barred = List.filled(chorus_count, Barred())
  if floor <= pitch.two_octave_floor { return barred }
  for start, downbeat in beats {
    if downbeat.number != 1 { continue }
    bar = beats[start..start + downbeat.meter]
    if not bar.all(beat => beat.starts_on_bass()) { continue }

    var earlier = basses(bar, keys.sounding(0), floor)
    for index in 1..chorus_count {
      var later = basses(bar, keys.sounding(index), floor)
      if way_out(earlier, later, keys.step_after(index - 1)) is some((at, pitch)) {
        barred[index][start + at] = pitch
        later[at].retain(other => other != pitch)
      }

      earlier = later
    }
  }

  barred
}

// Lists each beat's written bass in every octave that's left of it.
fn basses(bar: [Beat], key: PitchClass, floor: Floor) -> List<List<Pitch>> {
  bar.map(beat => pitch.octaves((beat.chord.bottom().class() + key) % 12, floor))
}

// If the earlier bar has no choice, and the later could copy it but needn't, returns a beat of the
// later one and the pitch that it should keep off.
fn way_out(earlier: [List<Pitch>], later: [List<Pitch>], step: Move) -> (Int, Pitch)? {
  for at, pitches in earlier {
    if pitches.size > 1 or not later[at].any(pitch => pitch == pitches[0] + step) { return none }
  }

  at = try later.find_where(pitches => pitches.size > 1)
  (at, Pitch(earlier[at][0] + step))
}

// Returns the pitches that are open to each beat of a chorus. The `following` one is `step` half
// steps higher, and is empty after the last.
pub fn rooms(
  contexts: [Context],
  floor: Floor,
  barred: Barred,
  following: [Note],
  step: Move,
) -> List<Room> {
  var all = List.filled(contexts.size, Room { floor })
  for at, pitch in barred { all[at].closed.push(pitch) }
  if following.is_empty() { return all }
  for start, here in contexts {
    if here.beat.number != 1 { continue }
    part_bar(contexts, edit all, start, following, 0)
    part_bar(contexts, edit all, start, following, step)
  }

  all
}

// Closes a pitch to one beat of the bar at `start`, so that the following chorus can't be this one
// moved by `shift`. That's the second beat. If a high floor leaves it no other note, it's the next
// that has one, and the downbeat last of all.
fn part_bar(
  contexts: [Context],
  edit rooms: List<Room>,
  start: Size,
  following: [Note],
  shift: Move,
) {
  meter = contexts[start].beat.meter
  for turn in 1..meter + 1 {
    at = start + turn % meter
    narrower = Room { ..rooms[at], closed: rooms[at].closed + [following[at].pitch - shift] }
    if can_rest(contexts[at].beat, narrower) {
      rooms[at] = narrower
      return
    }
  }
}

// Whether any chorus is played as the one before it, or just moved by the step.
pub fn repeats_a_chorus(choruses: [List<Note>], keys: Keys) -> Bool {
  for index in 1..choruses.size {
    (earlier, later) = (choruses[index - 1], choruses[index])
    if is_copy(earlier, later, 0) or is_copy(earlier, later, keys.step_after(index - 1)) {
      return true
    }
  }

  false
}

fn is_copy(earlier: [Note], later: [Note], step: Move) -> Bool {
  for at, note in earlier {
    if later[at].pitch != note.pitch + step { return false }
  }

  true
}
