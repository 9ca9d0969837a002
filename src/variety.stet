// Keeps a bar from being played as it is in the next chorus, or just moved by the step, by closing
// those pitches to one of its beats.
import ./key { Keys, Move }
import ./note { Echo, Note, Room, can_rest }
import ./pitch { Floor }
import ./scale { Context }

// Returns the pitches that are open to each beat of a chorus. The `following` one is `step` half
// steps higher, and is empty after the last.
pub fn rooms(contexts: [Context], floor: Floor, following: [Note], step: Move) -> List<Room> {
  var all = List.filled(contexts.size, Room { floor })
  if following.is_empty() { return all }
  for start, here in contexts {
    if here.beat.number != 1 { continue }

    // A bar parts on its second beat. If a high floor leaves that one no other note, it parts on
    // the next that has one, and on its downbeat last of all.
    for turn in 1..here.beat.meter + 1 {
      at = start + turn % here.beat.meter
      narrower = Room { ..all[at], avoid: Echo { pitch: following[at].pitch, step } }
      if can_rest(contexts[at].beat, narrower) {
        all[at] = narrower
        break
      }
    }
  }

  all
}

// Whether any chorus is played as the one before it, or just moved by the step.
pub fn repeats_a_chorus(choruses: [List<Note>], keys: Keys) -> Bool {
  for index in 1..choruses.size {
    (earlier, later) = (choruses[index - 1], choruses[index])
    if is_copy(earlier, later, 0) or is_copy(earlier, later, keys.step_after(index - 1)) {
      return true
    }
  }

  false
}

fn is_copy(earlier: [Note], later: [Note], step: Move) -> Bool {
  for at, note in earlier {
    if later[at].pitch != note.pitch + step { return false }
  }

  true
}
