// Chooses the scale that the bass walks on under each chord. A symbol leaves some notes open, and
// the chords around it settle them: Am7 takes an F before Dm7, but an F# before D7. A chord that
// lasts for several bars is a key of its own, as in a modal tune, and doesn't heed them.
import ./choices
import ./chord { Chord }
import ./form { Beat }
import ./pitch { Degree, Name, PitchClass }
import ./same_chord
import ./transpose { Interval }

// How many whole bars in a row a chord has to fill, to have the scale that it would have alone.
const long_chord_bars = 4

// A beat, with the notes of its scale that aren't in its chord.
pub type Context { pub readonly beat: Beat, pub readonly steps: List<Degree> }
  claim every step in @steps { suits(@beat.chord, step) }

// A step is never one of the chord's own notes, and never contradicts its symbol, as a major 7th
// would under C7. Either the symbol names it, or it has no note of that letter. And it's only a
// major or minor third if the symbol names it, since a chord that has no third means to have none.
// Over a bass that sounds as the flat or the major 7th, it's never the other.
pub spec fn suits(chord: Chord, step: Degree) -> Bool {
  bass = (chord.bottom().class() - chord.root.class()).floor_mod(12)
  step.half_steps != 0
    and (every tone in chord.tones { tone.half_steps != step.half_steps })
    and (chord.colors.has(step)
      or every written in chord.tones + chord.colors { written.letters != step.letters })
    and (chord.colors.has(step) or step.half_steps is not 3 | 4)
    and not (bass == 10 and step.half_steps == 11)
    and not (bass == 11 and step.half_steps == 10)
}

pub fn Context.step_of(self, class: PitchClass) -> Degree? {
  @steps.first_where(step => @beat.chord.root.class_above(step) == class)
}

// The scale keeps its degrees. It isn't chosen again, since that choice goes by how the chords are
// spelled, and some keys can't be spelled as the chart was.
pub fn Context.moved(self, interval: Interval) -> Context {
  Context { beat: interval.move(@beat), steps: @steps }
}

pub fn contexts(beats: [Beat]) -> List<Context> {
  claim result.size == beats.size
  claim every at, beat in beats { result[at].beat == beat }

  scales = steps_by_beat(beats)
  List.filled_by(beats.size, at => Context { beat: beats[at], steps: scales[at] })
}

fn steps_by_beat(beats: [Beat]) -> List<List<Degree>> {
  claim result.size == beats.size
  claim every at, beat in beats {
    every step in result[at] { suits(beat.chord, step) }
  }

  changes = changes_in(beats)
  is_long = mark_long_stretches(beats)
  scales = List.filled_by(changes.chords.size, at => {
    // A long chord takes no hints, and so has the scale that it would have alone in a chart.
    if is_long[changes.first_beats[at]] { return passing_steps(changes.chords[at], hints: []) }
    passing_steps(changes.chords[at], hints: notes_around(changes.chords, at))
  })

  changes.of_beat.map(change => scales[change])
}

// A chorus's chords, with each listed once for as long as it lasts.
data Changes {
  chords: List<Chord> = [],
  first_beats: List<Int> = [],  // where each of the chords starts
  of_beat: List<Int> = [],      // which of the chords each beat has
}

fn changes_in(beats: [Beat]) -> Changes {
  claim result.of_beat.size == beats.size and has_their_notes(result, beats)
  claim result.first_beats.size == result.chords.size
  claim every first in result.first_beats { 0 <= first < beats.size }

  var changes = Changes {}
  for at, beat in beats {
    goes_on =
      changes.chords.last() is some(last) and same_chord.by_symbol_and_bass_step(last, beat.chord)
    if not goes_on {
      changes.chords.push(beat.chord)
      changes.first_beats.push(at)
    }

    changes.of_beat.push(changes.chords.size - 1)
  }

  changes
}

// Whether the chord that stands for each beat has that beat's notes.
spec fn has_their_notes(changes: Changes, beats: [Beat]) -> Bool {
  every at, change in changes.of_beat {
    changes.chords.get(change) is some(chord)
      and beats.get(at) is some(beat)
      and choices.has_same_notes(chord, beat.chord)
  }
}

// Says of each beat whether it's in a long stretch of one chord, however that's spelled.
fn mark_long_stretches(beats: [Beat]) -> List<Bool> {
  claim result.size == beats.size

  var marks = List<Bool>()
  for at, beat in beats {
    if beats.get(at + 1) is some(next) and same_chord.by_sound(beat.chord, next.chord) { continue }
    marks.grow_to(at + 1, whole_bars(beats[marks.size..at + 1]) >= long_chord_bars)
  }

  marks
}

// Counts the bars that both begin and end within these beats.
fn whole_bars(stretch: [Beat]) -> Int {
  first_downbeat = stretch.find_where(beat => beat.number == 1) else return 0
  stretch[first_downbeat..].count(beat => beat.number == beat.meter)
}

// The notes around a chord, with the most telling first. The tune goes round, so its ends meet.
fn notes_around(changes: [Chord], at: Int) -> List<Name> {
  var names = List<Name>()
  for distance in [1, -1, 2, -2] {
    near = changes[(at + distance).floor_mod(changes.size)]
    names.push(near.root)
    for tone in near.tones { names.push(near.root.above(tone)) }
  }

  names
}

// Picks each step of the scale, and keeps those that aren't the chord's own notes.
fn passing_steps(chord: Chord, hints: [Name]) -> List<Degree> {
  claim every step in result { suits(chord, step) }

  choices.for_steps(chord)
    .filter_map(options => choose(chord.root, options, hints))
    .filter(step => chord.degree_of(chord.root.class_above(step)) is none)
}

// Takes the option that the earliest hint names, or else the usual one.
fn choose(root: Name, options: [Degree], hints: [Name]) -> Degree? {
  claim if result is some(step) { options.has(step) }

  for hint in hints {
    if options.first_where(step => root.above(step) == hint) is some(step) { return step }
  }

  options.first()
}
