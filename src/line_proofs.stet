// What follows from the claims of `plan`, and then the lemmas that `plan` needs for those.
part of line

// The claims of `plan` trust each beat's number, meter and chord. This goes by the chart's bars.
pub proof fn plays_the_chart(
  sections: [Section],
  chorus_count: Count,
  seed: Int,
  keys: Keys,
  floor: Floor,
) {
  // Every bar of every chorus opens on a note of its first chord, in that chorus's key. No bar has
  // the pitches that it had one chorus earlier, nor those pitches moved by the step, unless the
  // floor is above Ab1 and none of its beats has a choice.
  claim if form.unfold(sections) returns bars
      and form.beats(sections) returns beats
      and plan(beats, chorus_count, seed, keys, floor) returns choruses {
    every place in 0..bars.size {
      opens_well(bars, place, choruses, keys)
        and bar_differs_in_every_chorus(bars, place, beats, choruses, keys, floor)
    }
  }

  if form.unfold(sections) returns bars
      and form.beats(sections) returns beats
      and plan(beats, chorus_count, seed, keys, floor) returns choruses {
    prove every place in 0..bars.size {
      opens_well(bars, place, choruses, keys)
        and bar_differs_in_every_chorus(bars, place, beats, choruses, keys, floor)
    } by {
      plays_the_bar(bars, place, beats, choruses, keys, floor)
    }
  }
}

proof fn plays_the_bar(
  bars: [Bar],
  place: Int,
  beats: [Beat],
  choruses: [List<Note>],
  keys: Keys,
  floor: Floor,
) {
  require form.is_laid_out(bars, place, beats)
  require every index, chorus in choruses {
    following = chorus_after(choruses, index)
    is_planned_well(beats, chorus, following, keys.sounding(index), keys.sounding(index + 1))
      and every_bar_differs(beats, floor, chorus, following, keys.step_after(index))
  }

  claim opens_well(bars, place, choruses, keys)
    and bar_differs_in_every_chorus(bars, place, beats, choruses, keys, floor)

  start = form.downbeat(bars, place)
  prove every index in 1..choruses.size {
    bar_differs(beats, floor, choruses[index - 1], choruses[index], 0, start)
      and bar_differs(
        beats,
        floor,
        choruses[index - 1],
        choruses[index],
        keys.step_after(index - 1),
        start,
      )
  }
}

// The command refuses a line that repeats a chorus. One bar with a choice rules that out, and so
// does a floor up to Ab1.
pub proof fn is_never_refused(
  sections: [Section],
  chorus_count: Count,
  seed: Int,
  keys: Keys,
  floor: Floor,
  place: Size,
  beat: Size,
) {
  claim if form.unfold(sections) returns bars
      and form.beats(sections) returns beats
      and plan(beats, chorus_count, seed, keys, floor) returns choruses
      and place < bars.size
      and beat < bars[place].meter
      and (floor <= a_flat_1 or variety.has_choice(beats[form.downbeat(bars, place) + beat])) {
    not variety.repeats_a_chorus(choruses, keys)
  }
}

// What the player reads, played on her horn, fits the bass. This goes by the chords that the
// listing is made from, and knows nothing of the key that the line was planned in.
pub proof fn fits_what_is_read(
  beats: [Beat],
  chorus_count: Count,
  seed: Int,
  keys: Keys,
  floor: Floor,
  index: Size,
  at: Size,
) {
  require index < chorus_count and at < beats.size
  claim if plan(beats, chorus_count, seed, keys, floor) returns choruses
      and transpose.interval(beats, keys.written(index)) returns interval
      and interval.move(beats[at]) returns listed {
    played = choruses[index][at]
    written = played.pitch - keys.horn.written_c
    begins_well(listed, written) and match played.job {
      :bass_note => note.is_written_bass(listed.chord, written)
      :chord_note(_) => note.belongs_to(listed.chord, written)
      :scale_step(degree) =>
        note.is_degree(written, listed.chord.root, degree) and scale.suits(listed.chord, degree)
      :approach(_) => true  // It may be any note, and its target is judged on the next beat.
    }
  }

  if plan(beats, chorus_count, seed, keys, floor) returns choruses
      and transpose.interval(beats, keys.written(index)) returns interval
      and interval.move(beats[at]) returns listed {
    prove is_played_well(
      beats,
      choruses[index],
      chorus_after(choruses, index),
      keys.sounding(index),
      keys.sounding(index + 1),
      at,
    )
    sounds = choruses[index][at].pitch
    note.moves_with_chord(
      beats[at],
      listed,
      keys.written(index),
      sounds - keys.horn.written_c,
      sounds - keys.sounding(index),
    )
  }
}

// Where the written bass is one of a chord's two 7ths, no scale step sounds as the other, in any
// key. This goes by pitches, so `bass` is the written bass in any octave and any spelling.
pub proof fn never_fights_the_bass(
  beats: [Beat],
  chorus_count: Count,
  seed: Int,
  keys: Keys,
  floor: Floor,
  index: Size,
  at: Size,
  bass: Int,
) {
  require index < chorus_count and at < beats.size and note.is_written_bass(beats[at].chord, bass)
  claim if plan(beats, chorus_count, seed, keys, floor) returns choruses
      and choruses[index][at].job is :scale_step(_) {
    root = beats[at].chord.root
    step = choruses[index][at].pitch - keys.sounding(index)
    not (note.is_degree(bass, root, :flat_seven) and note.is_degree(step, root, :seven))
      and not (note.is_degree(bass, root, :seven) and note.is_degree(step, root, :flat_seven))
  }
}

// A chorus that keeps to its rooms varies as they ask.
proof fn varies_in_rooms(
  beats: [Beat],
  contexts: [Context],
  key: PitchClass,
  floor: Floor,
  rooms: [Room],
  chorus: [Note],
  following: [Note],
  step: Move,
) {
  require contexts.size == beats.size and rooms.size == beats.size and chorus.size == beats.size
  require every at, beat in beats { transpose.is_moved(beat, contexts[at].beat, key) }
  require every at, room in rooms { room.allows(chorus[at].pitch) }
  require every start in 0..beats.size {
    variety.is_parted(contexts, floor, rooms, following, 0, start)
      and variety.is_parted(contexts, floor, rooms, following, step, start)
  }

  claim every_bar_differs(beats, floor, chorus, following, step)
}

// A chorus that keeps the rules under the moved chords keeps them under the typed ones, in its key.
proof fn keeps_typed_rules(
  beats: [Beat],
  contexts: [Context],
  next_top: Beat,
  chorus: [Note],
  following: [Note],
  key: PitchClass,
  following_key: PitchClass,
) {
  require contexts.size == beats.size and chorus.size == beats.size
  require every at, beat in beats { transpose.is_moved(beat, contexts[at].beat, key) }
  require beats.size > 0 and transpose.is_moved(beats[0], next_top, following_key)
  require every at in 0..beats.size { keeps_rules(contexts, next_top, chorus, following, at) }
  claim is_planned_well(beats, chorus, following, key, following_key)

  prove every at in 0..beats.size {
    is_played_well(beats, chorus, following, key, following_key, at)
  } by {
    prove keeps_rules(contexts, next_top, chorus, following, at)
    note.moves_with_chord(
      beats[at],
      contexts[at].beat,
      key,
      chorus[at].pitch,
      chorus[at].pitch - key,
    )
    if chorus[at].job is :approach(target) {
      if at + 1 < beats.size {
        note.moves_with_chord(beats[at + 1], contexts[at + 1].beat, key, target, target - key)
      } else {
        note.moves_with_chord(beats[0], next_top, following_key, target, target - following_key)
      }
    }
  }
}
