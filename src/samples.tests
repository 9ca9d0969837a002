// Charts for the tests. A generated one's notes are known without the code that's being tested.
import ./chart
import ./form { Beat }
import ./key { Horn, Keys, Move }

// The beats of one chorus of the chart.
pub fn beats_of(text: Str) -> List<Beat> { form.beats(chart.parse(text)) }

// Each chord's notes are written out by hand, in half steps above its root.
pub table Quality | suffix: Str | notes: List<Int> {
  major           | ""          | [0, 4, 7]
  six             | "6"         | [0, 4, 7, 9]
  minor_seven     | "m7"        | [0, 3, 7, 10]
  minor_major     | "m(maj7)"   | [0, 3, 7, 11]
  seven           | "7"         | [0, 4, 7, 10]
  sharp_nine      | "7#9"       | [0, 4, 7, 10]
  major_seven     | "maj7"      | [0, 4, 7, 11]
  half_diminished | "m7b5"      | [0, 3, 6, 10]
  diminished      | "dim7"      | [0, 3, 6, 9]
  augmented       | "+"         | [0, 4, 8]
  altered         | "7alt"      | [0, 4, 10]
  suspended       | "sus4"      | [0, 5, 7]
  bare            | "5"         | [0, 7]
}

// The white keys, each at its number of half steps above C.
const keyboard = "C.D.EF.G.A.B"

// The MIDI number of a note such as Bb1.
pub fn pitch_named(name: Str) -> Int {
  letter = keyboard.find(name[0]) else panic("a note begins with its letter")
  octave = Int(name[name.size - 1] - '0')
  12 * (octave + 1) + letter + name.count("#") - name.count("b")
}

type Letter = c | d | e | f | g | a | b

table Sign | text: Str {
  natural  | ""
  sharp    | "#"
  flat     | "b"
}

pub data NoteName { letter: Letter, sign: Sign }

pub fn NoteName.text(self) -> Text { "{@letter.name.upper_ascii()}{@sign.text}" }

pub fn NoteName.class(self) -> Int { pitch_named("{@text()}0") % 12 }

// The note that a symbol begins with.
pub fn note_named(symbol: Str) -> NoteName {
  letter = Letter.from_name(symbol[..1].lower_ascii()) else panic("a symbol begins with a letter")
  sign = Sign.all.last_where(sign => symbol[1..].starts_with(sign.text)) else :natural
  NoteName { letter, sign }
}

pub type Few = Int where 1 <= it <= 3
pub data Change { root: NoteName, quality: Quality, bass: NoteName?, beats: Few }
pub type SampleBar = List<Change> where 1 <= it.size <= 3
pub type SampleChart = List<SampleBar> where 1 <= it.size <= 6

pub fn Change.symbol(self) -> Text {
  slash = if @bass is some(bass) { "/{bass.text()}" } else { "" }
  "{@root.text()}{@quality.suffix}{slash}"
}

fn Change.text(self) -> Text { @symbol() + " /".repeat(@beats - 1) }

pub fn chart_text(bars: SampleChart) -> Text {
  bars
    .map(bar => "{bar.sum(change => change.beats)}/4 {bar.map(change => change.text()).join(" ")}")
    .join(" | ")
}

// Keys that change within a few choruses.
pub data SampleKeys { horn: Horn, transpose: Move, step: Move, choruses_per_key: Few }

pub fn SampleKeys.keys(self) -> Keys {
  Keys { horn: @horn, transpose: @transpose, step: @step, choruses_per_key: @choruses_per_key }
}

// How far the tune has moved by that chorus, counted a chorus at a time.
pub fn distance(keys: Keys, chorus: Int) -> Int {
  var half_steps = Int(keys.transpose), played = 0
  for _ in 0..chorus {
    played += 1
    if played == keys.choruses_per_key {
      half_steps += keys.step
      played = 0
    }
  }

  half_steps
}

// How far above its written name a note sounds, ignoring octaves.
pub fn sounds_above(horn: Horn) -> Int {
  written_c = match horn {
    :concert => "C"
    :alto | :baritone => "Eb"
    :tenor | :soprano => "Bb"
  }

  note_named(written_c).class()
}
