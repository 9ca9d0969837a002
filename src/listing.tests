import ./note { Job }
import ./rows { Row, rows_in }
import ./samples { Change, Few, SampleChart, SampleKeys, beats_of }

fn sample(pitch: Pitch, job: Job) -> Note { Note { pitch, job } }

test "each row names its note and explains its job" {
  beats = beats_of("|: 2/4 C7 |1. D♭/F :|2. G7")
  first: List<Note> = [
    sample(36, :chord_note(:root)),
    sample(40, :chord_note(:three)),
    sample(41, :bass_note),
    sample(39, :scale_step(:two)),
    sample(40, :chord_note(:three)),
    sample(42, :approach(43)),
    sample(43, :chord_note(:root)),
    sample(37, :approach(36)),
  ]

  expect chorus_text(beats, [first, first], 0) == """

    Chorus 1 of 2
    bar beat  chord  note  E1          E2          E3    job
      1    1  C7     C2    .       o   .           .     root of C7
           2         E2    .           o           .     3rd of C7, stepping up to F2, the written bass of D♭/F
      2    1  D♭/F   F2    .           .o          .     written bass of D♭/F
           2         Eb2   .          o.           .     scale step (2nd) up to E2, the 3rd of C7
        (repeat from bar 1)
      1    1  C7     E2    .           o           .     3rd of C7
           2         F#2   .           . o         .     half-step approach up to G2, the root of G7
        (skip to the ending at bar 3)
      3    1  G7     G2    .           .  o        .     root of G7
           2         Db2   .        o  .           .     half-step approach down to C2, the root of C7

    """
}

test "the last note of all is left to ring" {
  expect chorus_text(beats_of("1/4 C"), [[sample(36, :chord_note(:root))]], 0)
    .ends_with("root of C, left to ring\n")
}

test "a repeat of one bar is announced too" {
  root = sample(36, :chord_note(:root))
  expect chorus_text(beats_of("1/4 C :|"), [[root, root]], 0).contains("(repeat from bar 1)")
}

test "a moved chorus is headed by its distance from the typed chart, from down 5 to up 6" {
  beats = beats_of("1/4 C")
  keys = Keys { step: 5 }
  choruses = line.plan(beats, 13, 1, keys)
  expect List.filled_by(13, index => copy chorus_text(beats, choruses, index, keys).lines()[1]) == [
    "Chorus 1 of 13",
    "Chorus 2 of 13, up 5 half steps",
    "Chorus 3 of 13, down 2 half steps",
    "Chorus 4 of 13, up 3 half steps",
    "Chorus 5 of 13, down 4 half steps",
    "Chorus 6 of 13, up 1 half step",
    "Chorus 7 of 13, up 6 half steps",
    "Chorus 8 of 13, down 1 half step",
    "Chorus 9 of 13, up 4 half steps",
    "Chorus 10 of 13, down 3 half steps",
    "Chorus 11 of 13, up 2 half steps",
    "Chorus 12 of 13, down 5 half steps",
    "Chorus 13 of 13",
  ]
}

// A beat as the chart's writer knows it, once she has moved it to its chorus's key.
data Place { bar: Int, beat: Int, change: Change, is_start: Bool }

// Finds the spelling that the listing chose, once it has checked that it's the right note.
fn moved_note(typed: samples.NoteName, half_steps: Int, listed: Str) -> samples.NoteName {
  name = samples.note_named(listed)
  expect (name.class() - typed.class() - half_steps) % 12 == 0
  if half_steps % 12 == 0 { typed } else { name }
}

fn moved_change(typed: Change, half_steps: Int, listed: Str) -> Change {
  Change {
    ..typed,
    root: moved_note(typed.root, half_steps, listed),
    bass: typed.bass.map(bass => moved_note(bass, half_steps, listed.cut('/').1 else "")),
  }
}

// `rows` are those of one pass through the bars.
fn places_in(bars: SampleChart, half_steps: Int, rows: [Row]) -> List<Place> {
  var places = List<Place>()
  for index, bar in bars {
    var beat = 0
    for typed in bar {
      change = moved_change(typed, half_steps, rows[places.size].chord)
      for held in 0..change.beats {
        beat += 1
        places.push(Place { bar: index + 1, beat, change, is_start: held == 0 })
      }
    }
  }

  places
}

const flat_names = ["C", "Db", "D", "Eb", "E", "F", "Gb", "G", "Ab", "A", "Bb", "B"]
const octaves = ascii_set("123")

// Returns the words for the note's job, once it has checked that they're true of the row's note.
fn checked_role(place: Place, row: Row, job: Job) -> Text {
  change = place.change
  interval = (samples.note_named(row.note).class() - change.root.class()).floor_mod(12)
  match job {
    :bass_note => {
      expect change.bass?.text() == row.note.trim_chars(octaves)
      "written bass of {change.symbol()}"
    }
    :chord_note(degree) => {
      expect interval == degree.half_steps and change.quality.notes.has(interval)
      "{degree.label} of {change.symbol()}"
    }
    :scale_step(degree) => {
      expect interval == degree.half_steps and not change.quality.notes.has(interval)
      "scale step ({degree.label})"
    }
    :approach(_) => "half-step approach"
  }
}

test "on any chart, each row has the planned note, and tells the truth about it and the next" (
  bars: SampleChart,
  is_repeated: Bool,
  chorus_count: Few,
  seed: Int,
  some_keys: SampleKeys,
) {
  keys = each(Keys {}, some_keys.keys())
  beats = beats_of(samples.chart_text(bars) + if is_repeated { " :|" } else { "" })
  choruses = line.plan(beats, chorus_count, seed, keys)
  notes = choruses.flat_map(chorus => chorus)
  rows = List
    .filled_by(chorus_count, index => chorus_text(beats, choruses, index, keys))
    .flat_map(text => rows_in(text))
  var places = List<Place>()
  for chorus in 0..chorus_count {
    for _ in 0..if is_repeated { 2 } else { 1 } {
      places.append(places_in(bars, samples.distance(keys, chorus), rows[places.size..]))
    }
  }

  expect rows.size == places.size

  roles = List.filled_by(rows.size, at => checked_role(places[at], rows[at], notes[at].job))
  for at, row in rows {
    place = places[at]
    expect row.bar == if place.beat == 1 { "{place.bar}" } else { "" }
    expect row.beat == "{place.beat}"
    expect row.chord == if place.is_start { place.change.symbol() } else { "" }
    if keys.horn is :concert {
      expect samples.pitch_named(row.note) == notes[at].pitch and row.sounds == ""
    } else {
      written = samples.note_named(row.note)
      expect row.note == written.text()
      expect (written.class() + samples.sounds_above(keys.horn)) % 12 == notes[at].pitch % 12
      expect samples.pitch_named(row.sounds) == notes[at].pitch
      expect row.sounds.trim_chars(octaves) == flat_names[notes[at].pitch % 12]
    }

    expect row.plot.count("o") == 1 and row.plot[notes[at].pitch - 28] == 'o'
    if at + 1 == rows.size {
      expect row.job == "{roles[at]}, left to ring"
      continue
    }

    rise = notes[at + 1].pitch - notes[at].pitch
    way = "{if rise < 0 { "down" } else { "up" }} to {rows[at + 1].note}"
    landing = ", the {roles[at + 1]}"
    steps_into_chord = places[at + 1].is_start and rise.abs() is 1 | 2
    expect row.job
      == roles[at] + match notes[at].job {
        :approach(_) => " {way}{landing}"
        :scale_step(_) => if steps_into_chord { " {way}{landing}" } else { " {way}" }
        :bass_note | :chord_note(_) => if steps_into_chord {
          ", stepping {way}{landing}"
        } else {
          ""
        }
      }
  }
}
