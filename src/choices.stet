// What each step of a chord's scale may be, going by its symbol and its slash bass alone. A step's
// choices are a list of degrees with one letter, and the usual one is first.
import ./chord { Chord }
import ./pitch { Degree, Name }
import ./scale

// Lists the choices for each step. A color has only itself, and the bass may leave a step none.
pub fn for_steps(chord: Chord) -> List<List<Degree>> {
  // Each choice suits the chord, unless it sounds as one of the chord's own notes.
  claim every choices in result {
    every step in choices {
      scale.suits(chord, step) or chord.degree_of(chord.root.class_above(step)) is not none
    }
  }

  all = chord.colors.map(color => List.filled(1, color)) + left_open(chord)
  bass = chord.bass else return all
  all.map(choices => over_bass(chord.root, bass, choices))
}

// The choices for the steps whose letters the symbol doesn't use.
fn left_open(chord: Chord) -> List<List<Degree>> {
  written = chord.tones + chord.colors
  usual_choices(written)
    .filter(choices => written.all(degree => degree.letters != choices[0].letters))
}

// What each step from the 2nd to the 7th may be, if the symbol doesn't say. The usual one is first.
// The 3rd is never open, since a symbol either has one or has taken it away.
fn usual_choices(written: [Degree]) -> List<List<Degree>> {
  claim every choices in result {
    every step in choices {
      step.letters == choices[0].letters and step.half_steps is not 3 | 4
    }
  }

  if written.has(:sharp_five) { return [[:two], [:sharp_four], [:flat_seven]] }
  if written.has(:diminished_seven) { return [[:two], [:four], [:flat_six]] }
  if written.has(:flat_three) and written.has(:flat_five) {
    return [[:flat_two, :two], [:four], [:flat_six], [:flat_seven]]
  }

  if written.has(:flat_five) { return [[:two], [:flat_six], [:flat_seven]] }
  if written.has(:flat_three) {
    return [[:two, :flat_two], [:four], [:five], [:six, :flat_six], [:flat_seven, :seven]]
  }

  if written.has(:seven) { return [[:two], [:four, :sharp_four], [:five], [:six]] }

  sixths: List<Degree> = if written.has(:flat_two) { [:flat_six, :six] } else { [:six, :flat_six] }
  [[:two, :flat_two], [:four, :sharp_four], [:five], sixths, [:seven, :flat_seven]]
}

// A slash bass settles a step that it's one of the choices for. And if it's the flat or the major
// 7th, it rules out the other, even where there was no choice, as in C+/B.
fn over_bass(root: Name, bass: Name, choices: [Degree]) -> List<Degree> {
  if settled_by(root, bass, choices) is some(step) { return [step] }
  choices.filter(step => not is_other_seventh(root, bass, step))
}

// If there's a choice, returns the one that the bass sounds as, however it's spelled.
fn settled_by(root: Name, bass: Name, choices: [Degree]) -> Degree? {
  if choices.size < 2 { return none }
  choices.first_where(step => root.class_above(step) == bass.class())
}

fn is_other_seventh(root: Name, bass: Name, step: Degree) -> Bool {
  match step {
    :flat_seven => bass.class() == root.class_above(:seven)
    :seven => bass.class() == root.class_above(:flat_seven)
    else => false
  }
}

// Spells a bass that settles a step as that step, so Db/B becomes Db/Cb.
pub fn with_bass_respelled(chord: Chord) -> Chord {
  claim has_same_notes(result, chord)

  bass = chord.bass else return chord
  for choices in left_open(chord) {
    if settled_by(chord.root, bass, choices) is some(step) {
      return chord.renamed(chord.root, chord.root.above(step))
    }
  }

  chord
}

pub spec fn has_same_notes(one: Chord, other: Chord) -> Bool {
  one.root == other.root
    and one.tones == other.tones
    and one.colors == other.colors
    and one.bottom().class() == other.bottom().class()
}
