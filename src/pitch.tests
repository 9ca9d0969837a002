import ./samples

test "every note's name reads back as its pitch, in each of its spellings" {
  name = Name { letter: each(Letter.all), accidental: each(Accidental.all) }
  for pitch in lowest..=highest {
    if class_of(pitch) == name.class() { expect samples.pitch_named(name.text_at(pitch)) == pitch }
  }
}

test "every degree is where its label says, counted along a major scale" {
  degree = each(Degree.all)
  (quality, ordinal) = match degree.label.words().list() {
    ["root"] => ("major", "1st")
    [only] => ("major", only)
    [first, second] => (first, second)
    else => panic("a label has one word or two")
  }

  change = match quality {
    "major" => 0
    "sharp" => 1
    "flat" | "minor" => -1
    "diminished" => -2
    else => panic("a label has a musician's word")
  }

  expect ordinal == ["1st", "2nd", "3rd", "4th", "5th", "6th", "7th"][degree.letters]
  expect degree.half_steps == [0, 2, 4, 5, 7, 9, 11][degree.letters] + change
}
