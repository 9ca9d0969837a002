// Chooses the scale that the bass walks on under each chord. A symbol leaves some notes open, and
// the chords around it settle them: Am7 takes an F before Dm7, but an F# before D7. A chord that
// lasts for several bars is a key of its own, as in a modal tune, and doesn't heed them.
import ./chord { Chord }
import ./form { Beat }
import ./pitch { Degree, Name, PitchClass }
import ./transpose { Interval }

// How many whole bars in a row a chord has to fill, to have the scale that it would have alone.
const long_chord_bars = 4

// A beat, with the notes of its scale that aren't in its chord.
pub type Context { pub readonly beat: Beat, pub readonly steps: List<Degree> }
  claim every step in @steps { suits(@beat.chord, step) }

// A step is never one of the chord's own notes, and never contradicts its symbol, as a major 7th
// would under C7. Either the symbol names it, or it has no note of that letter. And it's only a
// major or minor third if the symbol names it, since a chord that has no third means to have none.
// Over a bass that sounds as the flat or the major 7th, it's never the other.
pub spec fn suits(chord: Chord, step: Degree) -> Bool {
  bass = (chord.bottom().class() - chord.root.class()).floor_mod(12)
  step.half_steps != 0
    and (every tone in chord.tones { tone.half_steps != step.half_steps })
    and (chord.colors.has(step)
      or every written in chord.tones + chord.colors { written.letters != step.letters })
    and (chord.colors.has(step) or step.half_steps is not 3 | 4)
    and not (bass == 10 and step.half_steps == 11)
    and not (bass == 11 and step.half_steps == 10)
}

pub fn Context.step_of(self, class: PitchClass) -> Degree? {
  @steps.first_where(step => @beat.chord.root.class_above(step) == class)
}

// The scale keeps its degrees. It isn't chosen again, since that choice goes by how the chords are
// spelled, and some keys can't be spelled as the chart was.
pub fn Context.moved(self, interval: Interval) -> Context {
  Context { beat: interval.move(@beat), steps: @steps }
}

pub fn contexts(beats: [Beat]) -> List<Context> {
  claim result.size == beats.size
  claim every at, beat in beats { result[at].beat == beat }

  scales = steps_by_beat(beats)
  List.filled_by(beats.size, at => Context { beat: beats[at], steps: scales[at] })
}

fn steps_by_beat(beats: [Beat]) -> List<List<Degree>> {
  claim result.size == beats.size
  claim every at, beat in beats {
    every step in result[at] { suits(beat.chord, step) }
  }

  var changes = List<Chord>(), change_of_beat = List<Int>()
  for beat in beats {
    invariant every done, change in change_of_beat {
      0 <= change < changes.size and has_same_notes(changes[change], beats[done].chord)
    }

    chord = with_bass_respelled(beat.chord)
    if changes.last() != chord { changes.push(chord) }
    change_of_beat.push(changes.size - 1)
  }

  var is_long = List.filled(changes.size, false)
  for at, is_marked in mark_long_stretches(beats) { is_long[change_of_beat[at]] = is_marked }

  scales = List.filled_by(changes.size, at => {
    around = if is_long[at] { hints([changes[at]], 0) } else { hints(changes, at) }
    passing_steps(changes[at], around)
  })

  change_of_beat.map(change => scales[change])
}

spec fn has_same_notes(one: Chord, other: Chord) -> Bool {
  one.root == other.root
    and one.tones == other.tones
    and one.colors == other.colors
    and one.bottom().class() == other.bottom().class()
}

// A bass that sounds as a note that the symbol leaves open is spelled as that note, so that it
// settles it. Db/B then has the scale of Db/Cb, and the two in a row are one chord.
fn with_bass_respelled(chord: Chord) -> Chord {
  claim has_same_notes(result, chord)

  bass = chord.bass else return chord
  written = chord.tones + chord.colors
  for choices in open_choices(written) {
    if choices.size < 2 or written.any(degree => degree.letters == choices[0].letters) { continue }
    for step in choices {
      name = chord.root.above(step)
      if name.class() == bass.class() { return chord.renamed(chord.root, name) }
    }
  }

  chord
}

// Says of each beat whether it's in a long stretch of one chord, however that's spelled.
fn mark_long_stretches(beats: [Beat]) -> List<Bool> {
  claim result.size == beats.size

  var marks = List<Bool>()
  for at, beat in beats {
    if beats.get(at + 1)?.chord.sound() == beat.chord.sound() { continue }
    marks.grow_to(at + 1, whole_bars(beats[marks.size..at + 1]) >= long_chord_bars)
  }

  marks
}

// Counts the bars that both begin and end within these beats.
fn whole_bars(stretch: [Beat]) -> Int {
  first_downbeat = stretch.find_where(beat => beat.number == 1) else return 0
  stretch[first_downbeat..].count(beat => beat.number == beat.meter)
}

// The notes around a chord, with the most telling first. The tune goes round, so its ends meet.
fn hints(changes: [Chord], at: Int) -> List<Name> {
  var names: List<Name> = [changes[at].bottom()]
  for distance in [1, -1, 2, -2] {
    near = changes[(at + distance).floor_mod(changes.size)]
    names.push(near.root)
    for tone in near.tones { names.push(near.root.above(tone)) }
  }

  names
}

fn passing_steps(chord: Chord, hints: [Name]) -> List<Degree> {
  claim every step in result { suits(chord, step) }

  written = chord.tones + chord.colors
  var steps = chord.colors
  for choices in open_choices(written) {
    invariant every step in steps {
      chord.colors.has(step)
        or (step.half_steps is not 3 | 4
          and every degree in written { degree.letters != step.letters })
    }

    usual = choices.first() else continue
    if written.any(degree => degree.letters == usual.letters) { continue }
    hinted = hints.filter_map(hint => choices.first_where(step => chord.root.above(step) == hint))
    steps.push(hinted.first() else usual)
  }

  steps.filter(
    step => chord.degree_of(chord.root.class_above(step)) is none and not fights_bass(chord, step)
  )
}

// Whether the step is one 7th, and the written bass is the other.
fn fights_bass(chord: Chord, step: Degree) -> Bool {
  if step is not :flat_seven | :seven { return false }
  other: Degree = if step is :seven { :flat_seven } else { :seven }
  chord.bass?.class() == chord.root.class_above(other)
}

// What each step from the 2nd to the 7th may be, if the symbol doesn't say. The usual one is first.
// The 3rd is never open, since a symbol either has one or has taken it away.
fn open_choices(written: [Degree]) -> List<List<Degree>> {
  claim every choices in result {
    every step in choices {
      step.letters == choices[0].letters and step.half_steps is not 3 | 4
    }
  }

  if written.has(:sharp_five) { return [[:two], [:sharp_four], [:flat_seven]] }
  if written.has(:diminished_seven) { return [[:two], [:four], [:flat_six]] }
  if written.has(:flat_three) and written.has(:flat_five) {
    return [[:flat_two, :two], [:four], [:flat_six], [:flat_seven]]
  }

  if written.has(:flat_five) { return [[:two], [:flat_six], [:flat_seven]] }
  if written.has(:flat_three) {
    return [[:two, :flat_two], [:four], [:five], [:six, :flat_six], [:flat_seven, :seven]]
  }

  if written.has(:seven) { return [[:two], [:four, :sharp_four], [:five], [:six]] }

  sixths: List<Degree> = if written.has(:flat_two) { [:flat_six, :six] } else { [:six, :flat_six] }
  [[:two, :flat_two], [:four, :sharp_four], [:five], sixths, [:seven, :flat_seven]]
}
