import ./samples { Change, NoteName, Quality, beats_of }

// Spells the whole scale of the chart's first chord.
fn first_scale(text: Str) -> Text {
  context = contexts(beats_of(text))[0]
  chord = context.beat.chord
  degrees = [Degree.root] + chord.tones + context.steps
  degrees.sorted_by(degree => Int(degree)).map(degree => chord.root.above(degree).text()).join(" ")
}

test "a chord by itself gets its usual scale" {
  expect first_scale("Cmaj7") == "C D E F G A B"
  expect first_scale("C7") == "C D E F G A Bb"
  expect first_scale("Cm7") == "C D Eb F G A Bb"
  expect first_scale("Cm7b5") == "C Db Eb F Gb Ab Bb"
  expect first_scale("C7#5") == "C D E F# G# Bb"
  expect first_scale("C7alt") == "C Db D# E Gb Ab Bb"
}

test "the chords around it settle the open notes" {
  expect first_scale("Am7 | Dm7") == "A B C D E F G"
  expect first_scale("Am7 | D7") == "A B C D E F# G"
  expect first_scale("Fmaj7 | G7") == "F G A B C D E"
  expect first_scale("G7 | Cm | Dm7b5") == "G Ab B C D Eb F"
  expect first_scale("C/Bb | G") == "C D E F G A Bb"
}

test "a written bass that's one 7th leaves the other out of the scale" {
  expect first_scale("Db/B | Gb/Bb | Ab7") == "Db Eb F Gb Ab Bb Cb"
  expect first_scale("Am/Ab | Am/G") == "A B C D E F# G#"
  expect first_scale("C+/B | F") == "C D E F# G#"
}

test "a modal tune's long chords keep their own scales" {
  expect first_scale("|: Dm7 :| x8 |: Ebm7 :| x8") == "D E F G A B C"
  expect first_scale("|: Ebm7 :| x8 |: Dm7 :| x8") == "Eb F Gb Ab Bb C Db"
}

test "the symbol's own notes outrank its neighbors'" {
  expect first_scale("G13 | Cm | Dm7b5") == "G A B C D E F"
}

test "a minor chord stays minor when its third is suspended" {
  expect first_scale("Am7sus4 | G") == "A B C D E F# G"
}

test "a suspended chord keeps its 4th when it's said to have no third" {
  expect first_scale("C7sus4(no3) | D7") == "C D F G A Bb"
}

test "a chord with no third only passes through one that its symbol spells" {
  expect first_scale(each("C7sus4", "C11")) == "C D F G A Bb"
  expect first_scale(each("C5", "Csus2", "C(no3)")) == "C D F G A B"
  expect first_scale(each("Cm7sus4", "Cm(no3)")) == "C D Eb F G A Bb"
  expect first_scale("C7sus4(#9)") == "C D# F G A Bb"
}

test "whatever comes next, a plain chord's scale has each letter once, but for a missing third" {
  for quality in ["", "m", "6", "7", "maj7", "m7", "m7b5", "7b9", "sus4", "5"] {
    letters: List<Size> = if quality is "sus4" | "5" {
      [0, 1, 3, 4, 5, 6]
    } else {
      [0, 1, 2, 3, 4, 5, 6]
    }

    for root in "C Db D Eb E F F# G Ab A Bb B".words() {
      for next_quality in ["", "m", "7", "m7b5", "dim7"] {
        context = contexts(beats_of("C{quality} | {root}{next_quality}"))[0]
        degrees = ([Degree.root] + context.beat.chord.tones + context.steps).sorted_by(
          degree => degree.half_steps
        )
        expect degrees.map(degree => degree.letters) == letters
      }
    }
  }
}

// What each piece of a symbol says, in half steps above the root: the notes that it names, and
// those that a player who saw it would hear as wrong. These are written out by hand.
table Kind        | text: Str | names: List<Int> | rules_out: List<Int> {
  major           | ""        | []               | []
  six             | "6"       | [9]              | [8]
  seven           | "7"       | [10]             | [11]
  eleven          | "11"      | [2, 5, 10]       | [1, 6, 11]
  thirteen        | "13"      | [9, 10]          | [8, 11]
  major_seven     | "maj7"    | [11]             | [10]
  minor           | "m"       | [3]              | [4]
  minor_six       | "m6"      | [3, 9]           | [4, 8]
  minor_seven     | "m7"      | [3, 10]          | [4, 11]
  minor_nine      | "m9"      | [2, 3, 10]       | [1, 4, 11]
  minor_major     | "m(maj7)" | [3, 11]          | [4, 10]
  minor_maj       | "m(maj)"  | [3, 11]          | [4, 10]
  augmented       | "+"       | [8]              | [7]
  diminished      | "dim"     | [3, 6]           | [4, 7]
  full_diminished | "dim7"    | [3, 6, 9]        | [4, 7, 10]
  half_diminished | "ø"       | [3, 6, 10]       | [4, 7, 11]
}

table Alteration | text: Str | names: List<Int> | rules_out: List<Int> {
  sus_two        | "sus2"    | [2]              | [1]
  sus_four       | "sus4"    | [5]              | [6]
  no_third       | "no3"     | []               | []
  no_fifth       | "no5"     | []               | []
  flat_five      | "b5"      | [6]              | [7]
  sharp_five     | "#5"      | [8]              | [7]
  flat_nine      | "b9"      | [1]              | [2]
  nine           | "add9"    | [2]              | [1]
  sharp_nine     | "#9"      | [3]              | [2]
  eleven         | "add11"   | [5]              | [6]
  sharp_eleven   | "#11"     | [6]              | [5]
  flat_thirteen  | "b13"     | [8]              | [9]
  altered        | "alt"     | [1, 3, 6, 8]     | [2, 7, 9]
}

// The notes that the bass may rest on or pass through, in half steps above the first chord's root.
fn first_notes(text: Str) -> List<Int> {
  context = contexts(beats_of(text))[0]
  (context.beat.chord.tones + context.steps).map(degree => Int(degree.half_steps))
}

// A kind of chord on C with two alterations, and what its three pieces say between them.
data Altered { symbol: Text, named: List<Int>, ruled_out: List<Int>, takes_third: Bool }

fn altered(kind: Kind, first: Alteration, second: Alteration) -> Altered {
  Altered {
    symbol: "C{kind.text}({first.text},{second.text})",
    named: kind.names + first.names + second.names,
    ruled_out: kind.rules_out + first.rules_out + second.rules_out,
    takes_third: kind is :eleven
      or [first, second].any(change => change is :sus_two | :sus_four | :no_third),
  }
}

// Tries every such chord, and lists the symbols of those whose notes `is_wrong` objects to.
fn wrong_symbols(is_wrong: fn(Altered, [Int]) -> Bool) -> List<Text> {
  // These pull the open notes of C's scale flat and sharp.
  next = each("C", "Dbmaj7", "Eb7", "D7", "E7")
  var wrong = List<Text>()
  for kind in Kind.all {
    for first in Alteration.all {
      for second in Alteration.all {
        chord = altered(kind, first, second)
        if is_wrong(chord, first_notes("{chord.symbol} | {next}")) { wrong.push(chord.symbol) }
      }
    }
  }

  wrong
}

test "the bass heeds every piece of a symbol, whatever follows it in the symbol or the chart" {
  unheeded = wrong_symbols((chord, notes) => {
    // Where one piece names a note that another rules out, the bass may play it or not.
    has_wrong_note = notes.any(note => chord.ruled_out.has(note) and not chord.named.has(note))
    lacks_note = chord.named.any(note => not chord.ruled_out.has(note) and not notes.has(note))
    has_wrong_note or lacks_note
  })

  expect unheeded == []
}

test "a symbol that takes the third away has none in its scale, but for one that it names" {
  with_third = wrong_symbols(
    (chord, notes) => chord.takes_third
      and notes.any(note => note is 3 | 4 and not chord.named.has(note))
  )
  expect with_third == []
}

// Chords that pull each other's scales about. Those with the same number are one chord.
table Sample    | text: Str | number: Int {
  d_minor       | "Dm7"     | 1
  d_dash        | "D-7"     | 1
  d_over_b_flat | "Dm7/Bb"  | 2
  d_ninth       | "Dm9"     | 3
  e_flat        | "Ebm7"    | 4
  d_sharp       | "D#m7"    | 4
  c_major       | "C"       | 5
}

type Meter = Int where 1 <= it <= 4
type BeatCount = Int where 1 <= it <= 14
data Held { chord: Sample, beats: BeatCount }
type HeldChords = List<Held> where 1 <= it.size <= 6
type Meters = List<Meter> where 1 <= it.size <= 3

fn steps_in(text: Str) -> List<List<Degree>> {
  contexts(beats_of(text)).map(context => context.steps)
}

const enharmonics = [
  ("C#", "Db"),
  ("D#", "Eb"),
  ("E", "Fb"),
  ("E#", "F"),
  ("F#", "Gb"),
  ("G#", "Ab"),
  ("A#", "Bb"),
  ("B", "Cb"),
  ("B#", "C"),
]

test "both spellings of a bass give the same scales, under any chord and beside any other" (
  root: NoteName,
  next: Change,
) {
  for quality in Quality.all {
    for (sharp, flat) in enharmonics {
      chord = "{root.text()}{quality.suffix}"
      expect steps_in("{chord}/{sharp} | {next.symbol()}")
        == steps_in("{chord}/{flat} | {next.symbol()}")
    }
  }
}

test "a bass that settles a note may change its spelling, and still be the same chord" {
  (one, other) = each(("Db/B", "Db/Cb"), ("Am/Ab", "Am/G#"), ("D/Ab", "D/G#"), ("C/G#", "C/Ab"))
  before = each("Am7", "Ebm7", "G7")
  after = each("Dm7", "Bmaj7", "E7")
  expect steps_in("{before} | {one} | {other} | {after} | F5 | Bb5")
    == steps_in("{before} | {other} | {other} | {after} | F5 | Bb5")
}

// Whether the chord on that beat goes on unbroken into four bars that have no other chord.
fn is_long_at(bars: [[Sample]], at: Int) -> Bool {
  beats = bars.flat_map(bar => copy bar)
  for first in 0..bars.size - 3 {
    start = bars[..first].sum(bar => bar.size)
    end = bars[..first + 4].sum(bar => bar.size)
    if beats[min(start, at)..max(end, at + 1)].all(chord => chord.number == beats[at].number) {
      return true
    }
  }

  false
}

test "a chord of four whole bars has the scale that it has alone, and any other its neighbors'" (
  changes: HeldChords,
  meters: Meters,
) {
  beats = changes.flat_map(held => List.filled(held.beats, held.chord))
  var bars = List<[Sample]>(), rest = beats[..]
  while not rest.is_empty() {
    bar = rest.first_items(meters[bars.size % meters.size])
    bars.push(bar)
    rest = rest[bar.size..]
  }

  // Squeezed into one bar, the chords have the same neighbors, and none of them is long.
  settled = steps_in(bar_text(beats))
  for at, steps in steps_in(bars.map(bar => bar_text(bar)).join(" | ")) {
    expect steps == if is_long_at(bars, at) { steps_in(beats[at].text)[0] } else { settled[at] }
  }
}

fn bar_text(beats: [Sample]) -> Text { "{beats.size}/4 {beats.map(chord => chord.text).join(" ")}" }

test "the four bars have to be whole, in a row as they're played, and within one chorus" {
  expect first_scale(each("Dm7 | % | % | % | Ebm7", "|: Dm7 |1. % | % :|2. Ebm7"))
    == "D E F G A B C"
  expect first_scale(
    each(
      "Dm7 | % | % | Dm7 / / Ebm7",
      "Dm7 | % | Ebm7 | Dm7 | %",
      "|: Dm7 | % | % |1. Ebm7 :|2. Ebm7",
      "16/4 Dm7 | Ebm7 | % | % | %",
    )
  ) == "D Eb F G A Bb C"
}
