import ./chord
import ./pitch { Accidental, Degree, Letter }
import ./samples { SampleChart, beats_of }

fn moved_beats(text: Str, half_steps: PitchClass) -> List<Beat> {
  beats = beats_of(text)
  distance = interval(beats, half_steps)
  beats.map(beat => distance.move(beat))
}

fn moved(text: Str, half_steps: PitchClass) -> Text {
  moved_beats(text, half_steps)
    .filter(beat => beat.starts_chord)
    .map(beat => beat.chord.symbol)
    .join(" ")
}

test "a chart takes the spelling with the fewest signs, and the flatter one on a tie" {
  expect moved("Dm7 | G7 | Cmaj7", 1) == "Ebm7 Ab7 Dbmaj7"
  expect moved("Cm", 1) == "C#m"
  expect moved("C", 6) == "Gb"
}

test "every beat that's played counts toward the spelling" {
  expect moved("C Cm", 1) == "Db Dbm"
  expect moved("C Cm / /", 1) == "C# C#m"
  expect moved("C |: Cm :|", 1) == "C# C#m C#m"
}

test "a slash bass and a ninth don't count toward the spelling" {
  expect moved("C/Bb | C(b9)", 6) == "Gb/E Gb(b9)"
}

test "an awkward root or bass takes its simpler name" {
  expect moved("C | G/B | Am7 | F", 6) == "Gb Db/F Ebm7 B"
  expect moved("Bm7b5 | E7b9 | Am6 E7/G# | Am6", 9) == "G#m7b5 C#7b9 F#m6 C#7/F F#m6"
  expect moved("C | C/A#", 2) == "D D/C"
  expect moved("C | C/B#", 11) == "B B/B"
  expect moved("C | C/D#", 4) == "E E/G"
  expect moved("C | C/B#", 4) == "E E/E"
  expect moved("C | C/E#", 2) == "D D/G"
  expect moved("Cm | Cm/B#", 6) == "F#m F#m/F#"
  expect moved("C | C/Fb", 11) == "B B/Eb"
}

test "at no distance, every symbol is as it was typed" {
  expect moved("Cb | B♭7/E# | B#m", 0) == "Cb B♭7/E# B#m"
}

test "the rest of a symbol is as it was typed, in brackets if it would be misread" {
  expect moved("Bb#11", 2) == "C(#11)"
  expect moved("F♯♭9♯11/A♯", 6) == "C(♭9♯11)/E"
  expect moved("Bb#11/D", 5) == "Eb#11/G"
  expect moved("F#b9 | F♯♭13/E", 4) == "Bb(b9) Bb(♭13)/Ab"
  expect moved("Bb#11 | Bb♯9 | Gm | Cm", 8) == "F#(#11) F#(♯9) D#m G#m"
  expect moved("B♭6/9 | B♭6/9/F | B♭Δ | B♭5", 2) == "C6/9 C6/9/G CΔ C5"
}

test "a moved symbol reads back as the moved chord, whatever its root and the rest of it" {
  half_steps = PitchClass(each(0..12))
  rests = "m7 5 6/9 6-9 7b9 (b5) b5 b6/9 b9 b13 #5 #9(b13) #11 ♭5 ♯11 -7 +7 sus11 alt add9 dim7 ø"
  for letter in "ABCDEFG".chars {
    for sign in ["", "b", "#", "♭", "♯"] {
      for rest in [""[..]] + rests.words().list() {
        for slash in ["", "/E", "/D♭"] {
          symbol = "{letter}{sign}{rest}{slash}"

          // With no sign on the root, a rest such as b13 isn't a chord at all.
          typed = chord.parse(symbol) else continue
          after = moved_beats("1/4 {symbol}", half_steps)[0].chord
          expect chord.parse(after.symbol) == some(after)
          expect after.tones == typed.tones and after.colors == typed.colors
        }
      }
    }
  }
}

// A model of the rule for spelling a moved chart. It goes by letters, and knows nothing of fifths.
data Spelled { letter: Int, sharps: Int }

const naturals = [0, 2, 4, 5, 7, 9, 11]

fn spelled(name: Name) -> Spelled {
  Spelled { letter: Int(name.letter), sharps: name.accidental.half_steps }
}

fn Spelled.up(self, letters: Int, half_steps: Int) -> Spelled {
  to = @letter + letters
  gap = naturals[to.floor_mod(7)] + 12 * to.floor_div(7) - naturals[@letter]
  Spelled { letter: to.floor_mod(7), sharps: @sharps + half_steps - gap }
}

fn Spelled.simplest(self) -> Text {
  names = if @sharps > 0 { "C C# D D# E F F# G G# A A# B" } else { "C Db D Eb E F Gb G Ab A Bb B" }
  names.words().list()[(naturals[@letter] + @sharps).floor_mod(12)]
}

fn signs_after(chord: Chord, letters: Int, half_steps: Int) -> Int {
  root = spelled(chord.root).up(letters, half_steps)
  ([Degree.root] + chord.tones).sum(tone => root.up(tone.letters, tone.half_steps).sharps.abs())
}

fn expect_as_model(text: Str, half_steps: PitchClass) {
  typed = beats_of(text)

  // The more letters an interval spans, the flatter it is.
  letters = List
      .filled_by(28, at => at - 10)
      .min_by(span => (typed.sum(beat => signs_after(beat.chord, span, half_steps)), -span))
    else panic("there are intervals")
  for at, beat in moved_beats(text, half_steps) {
    before = typed[at].chord
    expect beat.chord.root.text() == spelled(before.root).up(letters, half_steps).simplest()
    expect beat.chord.bass?.text()
      == before.bass.map(bass => spelled(bass).up(letters, half_steps).simplest())
    expect Beat { ..beat, chord: before } == typed[at]
  }
}

test "any chart is spelled as the model spells it" (bars: SampleChart) {
  for half_steps in 1..12 { expect_as_model(samples.chart_text(bars), half_steps) }
}

test "a lone chord is spelled as the model spells it, however far round the circle it was typed" {
  root = Name { letter: each(Letter.all), accidental: each(Accidental.all) }
  for quality in samples.Quality.all {
    for half_steps in 1..12 { expect_as_model("{root.text()}{quality.suffix}", half_steps) }
  }
}
