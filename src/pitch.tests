import ./samples

test "every note's name reads back as its pitch, in each of its spellings" {
  name = Name { letter: each(Letter.all), accidental: each(Accidental.all) }
  for pitch in lowest..=highest {
    if class_of(pitch) == name.class() { expect samples.pitch_named(name.text_at(pitch)) == pitch }
  }
}

test "every degree is where its label says, counted along a major scale" {
  degree = each(Degree.all)
  (quality, ordinal) = match degree.label.words().list() {
    ["root"] => ("major", "1st")
    [only] => ("major", only)
    [first, second] => (first, second)
    else => panic("a label has one word or two")
  }

  change = match quality {
    "major" => 0
    "sharp" => 1
    "flat" | "minor" => -1
    "diminished" => -2
    else => panic("a label has a musician's word")
  }

  expect ordinal == ["1st", "2nd", "3rd", "4th", "5th", "6th", "7th"][degree.letters]
  expect degree.half_steps == [0, 2, 4, 5, 7, 9, 11][degree.letters] + change
}

test "a floor is any spelling of a note from E1 to Ab2" {
  for letter in "ABCDEFG".chars {
    for sign in ["", "b", "#"] {
      for octave in 0..=9 {
        text = "{letter}{sign}{octave}"
        pitch = samples.pitch_named(text)
        if 28 <= pitch <= 44 {
          expect read_floor(text) is some(floor) and floor == pitch
        } else {
          expect read_floor(text) is none
        }
      }
    }
  }
}

expect read_floor("Ab2") == 44 and read_floor("G#2") == 44
expect read_floor("Cb2") == 35 and read_floor("B#1") == 36
expect read_floor(each("", "C", "2", "36", "c2", "H1", "C02", "C+2", "C##2", "D♭2", " C2")) is none
