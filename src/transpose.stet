// Moves a chart to another key, and spells it there as a copyist would.
import ./chord { Chord }
import ./form { Beat }
import ./pitch { Name, PitchClass }

// A distance upward, with its spelling. Six half steps from C make an F# at 6 fifths, and a Gb at
// -6.
pub type Interval { pub readonly half_steps: PitchClass, fifths: Int }

// No chart needs to go further round the circle of fifths. By then even Fb's diminished 7th has
// lost its flats, or B#'s sharp 5th its sharps, and another turn would only add signs.
const furthest_fifths = 27

// Spells the distance so that the chords' own notes have the fewest sharps and flats.
pub fn interval(beats: [Beat], half_steps: PitchClass) -> Interval {
  claim result.half_steps == half_steps

  if half_steps == 0 { return Interval { half_steps, fifths: 0 } }

  // The flattest spelling comes first, and so wins a tie.
  fifths = List
      .filled_by(2 * furthest_fifths + 1, at => at - furthest_fifths)
      .filter(turn => (7 * turn).floor_mod(12) == half_steps)
      .min_by(turn => beats.sum(beat => sign_count(beat.chord, turn)))
    else panic("twelve fifths reach every key")
  Interval { half_steps, fifths }
}

// Counts the signs on the chord's root and tones, once they've moved by that many fifths.
fn sign_count(chord: Chord, fifths: Int) -> Int {
  root = chord.root.fifths() + fifths
  pitch.sharps_at(root).abs() + chord.tones.sum(tone => pitch.sharps_at(root + tone.fifths()).abs())
}

// The note gets its simplest name, and a black key stays on the side that the interval put it.
fn Interval.move_name(self, name: Name) -> Name {
  pitch.plain_name(
    (name.class() + @half_steps) % 12,
    prefers_sharp: pitch.sharps_at(name.fifths() + @fifths) > 0,
  )
}

// Whether it's the same beat and the same kind of chord, with its root and bass that much higher.
pub spec fn is_moved(typed: Beat, moved: Beat, half_steps: Int) -> Bool {
  (from, to) = (typed.chord, moved.chord)
  moved == Beat { ..typed, chord: to }
    and to.tones == from.tones
    and to.colors == from.colors
    and (to.bass is none) == (from.bass is none)
    and to.root.class() == (from.root.class() + half_steps) % 12
    and to.bottom().class() == (from.bottom().class() + half_steps) % 12
}

// At no distance, the chord stays as it was typed, even if it's a Cb.
pub fn Interval.move(self, beat: Beat) -> Beat {
  claim is_moved(beat, result, @half_steps)

  if @half_steps == 0 { return beat }
  chord = beat.chord
  moved = chord.renamed(@move_name(chord.root), chord.bass.map(bass => @move_name(bass)))
  Beat { ..beat, chord: moved }
}
