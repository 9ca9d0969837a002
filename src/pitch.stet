// Pitches, the names of notes, and the degrees that chords and scales are made of.

pub const lowest = 28   // E1, the open E string
pub const highest = 55  // G3, an octave up the G string

// A note that the bass can play, as a MIDI number.
pub type Pitch = Int where lowest <= it <= highest

// The bottom of a line's range. Even from Ab2, there's one of each of the twelve notes.
pub type Floor = Int where lowest <= it <= highest - 11

pub const two_octave_floor = highest - 23  // Ab1, the highest that leaves two of each

// A note in any octave, in half steps above C.
pub type PitchClass = Int where 0 <= it < 12

pub table Letter | half_steps: PitchClass | text: Str {
  c              | 0                      | "C"
  d              | 2                      | "D"
  e              | 4                      | "E"
  f              | 5                      | "F"
  g              | 7                      | "G"
  a              | 9                      | "A"
  b              | 11                     | "B"
}

pub table Accidental | half_steps: Int | sign: Str {
  natural            | 0               | ""
  sharp              | 1               | "#"
  flat               | -1              | "b"
}

// A note as it's spelled, so F# and Gb are different names.
pub data Name { letter: Letter, accidental: Accidental = :natural }

// A note's place above a chord's root. `letters` counts how far along the alphabet it's spelled.
pub table Degree   | letters: Size | half_steps: PitchClass | label: Str {
  root             | 0             | 0                      | "root"
  flat_two         | 1             | 1                      | "flat 2nd"
  two              | 1             | 2                      | "2nd"
  sharp_two        | 1             | 3                      | "sharp 2nd"
  flat_three       | 2             | 3                      | "minor 3rd"
  three            | 2             | 4                      | "3rd"
  four             | 3             | 5                      | "4th"
  sharp_four       | 3             | 6                      | "sharp 4th"
  flat_five        | 4             | 6                      | "flat 5th"
  five             | 4             | 7                      | "5th"
  sharp_five       | 4             | 8                      | "sharp 5th"
  flat_six         | 5             | 8                      | "flat 6th"
  six              | 5             | 9                      | "6th"
  diminished_seven | 6             | 9                      | "diminished 7th"
  flat_seven       | 6             | 10                     | "flat 7th"
  seven            | 6             | 11                     | "major 7th"
}

pub fn class_of(pitch: Pitch) -> PitchClass { pitch % 12 }

pub spec fn has_other_octave(pitch: Int, floor: Floor) -> Bool {
  pitch - 12 >= floor or pitch + 12 <= highest
}

// Lists the note's pitches from the floor up.
pub fn octaves(class: PitchClass, floor: Floor) -> List<Pitch> {
  claim every pitch in result { result.size == 1 or has_other_octave(pitch, floor) }

  var pitches = List<Pitch>()
  for pitch in floor..highest + 1 {
    invariant every found in pitches {
      floor <= found < pitch
        and class_of(found) == class
        and (pitches.size == 1 or has_other_octave(found, floor))
    }

    if class_of(pitch) == class { pitches.push(pitch) }
  }

  pitches
}

pub fn Name.class(self) -> PitchClass {
  (@letter.half_steps + @accidental.half_steps).floor_mod(12)
}

pub fn Name.class_above(self, degree: Degree) -> PitchClass { (@class() + degree.half_steps) % 12 }

// How many fifths above C it's spelled, so F# is 6 and Gb is -6.
pub fn Name.fifths(self) -> Int { natural_fifths(Int(@letter)) + 7 * @accidental.half_steps }

// How many fifths above the root it's spelled.
pub fn Degree.fifths(self) -> Int {
  natural_fifths(@letters) + 7 * (@half_steps - Letter.all[@letters].half_steps)
}

// The white keys run F C G D A E B, from -1 to 5, so each letter is two fifths on from the last.
fn natural_fifths(letters_above_c: Int) -> Int { (2 * letters_above_c + 1) % 7 - 1 }

// How many sharps the note has that's so many fifths above C. A flat counts as -1.
pub fn sharps_at(fifths: Int) -> Int { (fifths + 1).floor_div(7) }

// Spells the note at that degree above this one. A double sharp or flat gets a simpler name.
pub fn Name.above(self, degree: Degree) -> Name {
  claim result.class() == @class_above(degree)

  class = @class_above(degree)
  spelled_with(Letter.all[(Int(@letter) + degree.letters) % 7], class)
    else plain_name(class, prefers_sharp: @accidental is :sharp)
}

fn spelled_with(letter: Letter, class: PitchClass) -> Name? {
  Accidental.all
    .map(accidental => Name { letter, accidental })
    .first_where(name => name.class() == class)
}

// Names a white key by its letter, and a black key by a sharp or a flat.
pub fn plain_name(class: PitchClass, prefers_sharp: Bool) -> Name {
  for accidental in [Accidental.natural, if prefers_sharp { :sharp } else { :flat }] {
    for letter in Letter.all {
      name = Name { letter, accidental }
      if name.class() == class { return name }
    }
  }

  panic("every key is white, or beside a white one")
}

pub fn Name.text(self) -> Text { "{@letter.text}{@accidental.sign}" }

// Adds the octave's number, as in Bb1. The number goes with the letter, so Cb2 sounds as B1.
pub fn Name.text_at(self, pitch: Pitch) -> Text {
  "{@text()}{(pitch - @accidental.half_steps) / 12 - 1}"
}

// Reads a note as the listing would write it, such as Ab2.
pub fn read_floor(text: Str) -> Floor? {
  for pitch in lowest..=highest {
    for letter in Letter.all {
      if spelled_with(letter, class_of(pitch))?.text_at(pitch) == text { return Floor.of(pitch) }
    }
  }

  none
}

test "degrees are spelled from the root's letter" {
  expect Name { letter: :d }.above(:three).text() == "F#"
  expect Name { letter: :e, accidental: :flat }.above(:flat_three).text() == "Gb"
  expect Name { letter: :c }.above(:diminished_seven).text() == "A"
}

test "a spelling never changes the note" (root: Name, degree: Degree) {
  expect root.above(degree).class() == (root.class() + degree.half_steps) % 12
}

expect Name { letter: :e }.text_at(lowest) == "E1"
expect Name { letter: :c, accidental: :flat }.text_at(35) == "Cb2"
