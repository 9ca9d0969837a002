// Keeps a bar from being played as it is in the next chorus, or just moved by the step, by closing
// those pitches to one of its beats.
import ./form { Beat, Count }
import ./key { Keys, Move }
import ./note { Note, Room, can_rest, has_note, rests_on }
import ./pitch { Degree, Floor, Name, Pitch, PitchClass }
import ./scale { Context }

// Whether the beat has three notes to choose from, however high the floor.
pub spec fn has_choice(beat: Beat) -> Bool {
  (not beat.starts_chord or beat.chord.bass is none) and any lower in beat.chord.tones {
    any upper in beat.chord.tones { 0 < lower.half_steps < upper.half_steps }
  }
}

// For some of a chorus's beats, a pitch that `look_ahead` has closed before any note is planned.
pub type ClosedAhead = Map<Int, Pitch>

// The line is planned backward, so it's for the earlier chorus to differ. But a high floor can
// leave a bar of written basses only one way to be played, and then the later chorus has to give
// way.
pub fn look_ahead(
  beats: [Beat],
  chorus_count: Count,
  keys: Keys,
  floor: Floor,
) -> List<ClosedAhead> {
  claim result.size == chorus_count
  claim every chorus in result { may_close_all(beats, floor, chorus) }

  var closed_ahead = List.filled(chorus_count, ClosedAhead())
  if floor <= pitch.two_octave_floor { return closed_ahead }
  for start, downbeat in beats {
    if downbeat.number != 1 { continue }
    bar = beats[start..start + downbeat.meter]
    if not bar.all(beat => beat.starts_on_bass()) { continue }

    var earlier = basses(bar, keys.sounding(0), floor)
    for index in 1..chorus_count {
      var later = basses(bar, keys.sounding(index), floor)
      if way_out(earlier, later, keys.step_after(index - 1)) is some((at, pitch)) {
        closed_ahead[index][start + at] = pitch
        later[at].retain(other => other != pitch)
      }

      earlier = later
    }
  }

  closed_ahead
}

// Lists each beat's written bass in every octave that's left of it.
fn basses(bar: [Beat], key: PitchClass, floor: Floor) -> List<List<Pitch>> {
  claim result.size == bar.size
  claim every pitches in result {
    every bass in pitches { pitches.size == 1 or pitch.has_other_octave(bass, floor) }
  }

  bar.map(beat => pitch.octaves((beat.chord.bottom().class() + key) % 12, floor))
}

// If the earlier bar has no choice, and the later could copy it but needn't, returns a beat of the
// later one and the pitch that it should keep off.
fn way_out(earlier: [List<Pitch>], later: [List<Pitch>], step: Move) -> (Int, Pitch)? {
  claim if result is some((at, pitch)) {
    0 <= at < later.size and later[at].size > 1 and later[at].has(pitch)
  }

  for at, pitches in earlier {
    if pitches.size > 1 or not later[at].any(pitch => pitch == pitches[0] + step) { return none }
  }

  at = try later.find_where(pitches => pitches.size > 1)
  (at, Pitch(earlier[at][0] + step))
}

// Returns the pitches that are open to each beat of a chorus. The `following` one is `step` half
// steps higher, and is empty after the last.
pub fn rooms(
  contexts: [Context],
  floor: Floor,
  closed_ahead: ClosedAhead,
  following: [Note],
  step: Move,
) -> List<Room> {
  proved require every at, pitch in closed_ahead {
    0 <= at < contexts.size and may_close(contexts[at].beat, floor, pitch)
  }

  claim result.size == contexts.size
  claim every at, room in result { room.floor == floor and has_note(contexts[at].beat, room) }
  claim every start in 0..contexts.size {
    is_parted(contexts, floor, result, following, 0, start)
      and is_parted(contexts, floor, result, following, step, start)
  }

  var all = List.filled_by(contexts.size, at => Room {
    floor,
    closed: if closed_ahead.get(at) is some(pitch) { [pitch] } else { [] },
  })

  prove every at, here in contexts {
    is_open_enough(here, floor, all[at], following.get(at), step)
  } by {
    has_bottom_note(here.beat, all[at])
  }

  if following.is_empty() { return all }
  for start, here in contexts {
    // However many pitches have been closed, no beat is left without a note.
    invariant are_open_enough(contexts, floor, all, following, step)
    invariant every done in 0..start {
      is_parted(contexts, floor, all, following, 0, done)
        and is_parted(contexts, floor, all, following, step, done)
    }

    if here.beat.number != 1 { continue }
    proof have_spare_notes(contexts, floor, all, following, step)
    part_bar(contexts, edit all, start, following, 0)
    proof have_spare_notes(contexts, floor, all, following, step)
    part_bar(contexts, edit all, start, following, step)
  }

  all
}

// Closes a pitch to one beat of the bar at `start`, so that the following chorus can't be this one
// moved by `shift`. That's the second beat. If a high floor leaves it no other note, it's the next
// that has one, and the downbeat last of all.
fn part_bar(
  contexts: [Context],
  edit rooms: List<Room>,
  start: Size,
  following: [Note],
  shift: Move,
) {
  proved require start < contexts.size and rooms.size == contexts.size
  claim rooms.size == contexts.size
  claim every at, room in rooms {
    before = (old rooms)[at]
    room == before
      or (following.get(at) is some(later)
        and room.floor == before.floor
        and room.closed == before.closed + [later.pitch - shift]
        and has_note(contexts[at].beat, room))
  }

  spec end = start + contexts[start].beat.meter
  spec second = start + min(1, contexts[start].beat.meter - 1)
  claim if can_part(contexts, old rooms, following, shift, second) {
    is_closed(rooms, following, shift, second)
  }

  claim if any at in start..end { can_part(contexts, old rooms, following, shift, at) } {
    any at in start..end { is_closed(rooms, following, shift, at) }
  }

  meter = contexts[start].beat.meter
  for turn in 1..meter + 1 {
    invariant every tried in start..end {
      if start < tried < start + turn or turn > meter {
        not can_part(contexts, rooms, following, shift, tried)
      }
    }

    at = if turn < meter { start + turn } else { start }
    narrower = Room { ..rooms[at], closed: rooms[at].closed + [following[at].pitch - shift] }
    if can_rest(contexts[at].beat, narrower) {
      rooms[at] = narrower
      return
    }
  }
}

pub spec fn copies(earlier: [Note], later: [Note], step: Int) -> Bool {
  every at, note in earlier {
    later.get(at) is some(next) and next.pitch == note.pitch + step
  }
}

// Whether any chorus is played as the one before it, or just moved by the step.
pub fn repeats_a_chorus(choruses: [List<Note>], keys: Keys) -> Bool {
  claim result == any index in 1..choruses.size {
    copies(choruses[index - 1], choruses[index], 0)
      or copies(choruses[index - 1], choruses[index], keys.step_after(index - 1))
  }

  for index in 1..choruses.size {
    (earlier, later) = (choruses[index - 1], choruses[index])
    if is_copy(earlier, later, 0) or is_copy(earlier, later, keys.step_after(index - 1)) {
      return true
    }
  }

  false
}

fn is_copy(earlier: [Note], later: [Note], step: Move) -> Bool {
  claim result == copies(earlier, later, step)

  for at, note in earlier {
    if later[at].pitch != note.pitch + step { return false }
  }

  true
}

// The rest is for the proofs.

// Only a written bass is closed ahead, and only where it has another octave.
pub spec fn may_close(beat: Beat, floor: Floor, closed: Int) -> Bool {
  floor > pitch.two_octave_floor and beat.starts_on_bass() and pitch.has_other_octave(closed, floor)
}

pub spec fn may_close_all(beats: [Beat], floor: Floor, closed_ahead: ClosedAhead) -> Bool {
  every at, pitch in closed_ahead { 0 <= at < beats.size and may_close(beats[at], floor, pitch) }
}

spec fn is_closed(rooms: [Room], following: [Note], shift: Int, at: Int) -> Bool {
  later = following.get(at) else return true
  rooms.get(at) is some(room) and room.closed.has(later.pitch - shift)
}

// Whether the rooms make a bar that begins at `start` differ from the following chorus's, as far as
// `line.bar_differs` asks.
pub spec fn is_parted(
  contexts: [Context],
  floor: Floor,
  rooms: [Room],
  following: [Note],
  shift: Int,
  start: Int,
) -> Bool {
  first = contexts.get(start)?.beat else return false
  end = start + first.meter
  if first.number != 1 or end > contexts.size { return true }
  (floor > pitch.two_octave_floor
      or is_closed(rooms, following, shift, start + min(1, first.meter - 1)))
    and ((every at in start..end { not has_choice(contexts[at].beat) })
      or any at in start..end { is_closed(rooms, following, shift, at) })
}

// Whether the beat would still have a note if that pitch were closed to it too.
spec fn can_spare(beat: Beat, room: Room, spared: Int) -> Bool {
  any other in room.floor..pitch.highest + 1 {
    other != spared and not room.closed.has(other) and rests_on(beat, other)
  }
}

spec fn can_part(
  contexts: [Context],
  rooms: [Room],
  following: [Note],
  shift: Int,
  at: Int,
) -> Bool {
  (some(here), some(room), some(later)) =
    (contexts.get(at), rooms.get(at), following.get(at)) else return false
  can_spare(here.beat, room, later.pitch - shift)
}

// The lowest pitch of that degree above the named note, from the floor up.
spec fn first_above(floor: Int, name: Name, degree: Degree) -> Int {
  claim floor <= result < floor + 12 and note.is_degree(result, name, degree)

  floor + (name.class() + degree.half_steps - floor).floor_mod(12)
}

// Two pitches that are less than an octave apart can't use up three notes, or two octaves of one.
proof fn has_spare_note(beat: Beat, room: Room, later: Int, step: Move) {
  require room.floor <= pitch.two_octave_floor or has_choice(beat)
  require every closed in room.closed { closed == later or closed == later - step }
  claim can_spare(beat, room, later) and can_spare(beat, room, later - step)

  chord = beat.chord
  if room.floor <= pitch.two_octave_floor {
    low = first_above(room.floor, chord.bottom(), :root)
    prove rests_on(beat, low) and rests_on(beat, low + 12)
  } else {
    prove rests_on(beat, first_above(room.floor, chord.root, :root))
    prove every tone in chord.tones { rests_on(beat, first_above(room.floor, chord.root, tone)) }
  }
}

// Every floor leaves the chord's bottom note, in an octave that isn't closed.
proof fn has_bottom_note(beat: Beat, room: Room) {
  require room.closed.size <= 1
    and every closed in room.closed { may_close(beat, room.floor, closed) }
  claim has_note(beat, room)

  low = first_above(room.floor, beat.chord.bottom(), :root)
  prove rests_on(beat, low) and rests_on(beat, low + 12)
}

// Whether the room has a note. If its bar may depend on it to vary, it has lost only what the
// `later` chorus would repeat.
spec fn is_open_enough(here: Context, floor: Floor, room: Room, later: Note?, step: Int) -> Bool {
  room.floor == floor
    and has_note(here.beat, room)
    and (not (floor <= pitch.two_octave_floor or has_choice(here.beat))
      or every closed in room.closed {
        later is some(next) and (closed == next.pitch or closed == next.pitch - step)
      })
}

spec fn are_open_enough(
  contexts: [Context],
  floor: Floor,
  rooms: [Room],
  following: [Note],
  step: Int,
) -> Bool {
  rooms.size == contexts.size and every at, here in contexts {
    is_open_enough(here, floor, rooms[at], following.get(at), step)
  }
}

proof fn have_spare_notes(
  contexts: [Context],
  floor: Floor,
  rooms: [Room],
  following: [Note],
  step: Move,
) {
  require are_open_enough(contexts, floor, rooms, following, step)
  claim every at, here in contexts {
    if following.get(at) is some(later)
        and (floor <= pitch.two_octave_floor or has_choice(here.beat)) {
      can_spare(here.beat, rooms[at], later.pitch)
        and can_spare(here.beat, rooms[at], later.pitch - step)
    }
  } by {
    if following.get(at) is some(later)
        and (floor <= pitch.two_octave_floor or has_choice(here.beat)) {
      has_spare_note(here.beat, rooms[at], later.pitch, step)
    }
  }
}
