// Writes the line out, a beat to a row, with a sideways plot of its pitch and each note's job.
import ./form { Beat }
import ./key { Horn, Keys }
import ./line
import ./note { Note }
import ./pitch { Name, Pitch, PitchClass, class_of }
import ./transpose

// The beat is as the player reads it, and the note is as it sounds.
data Played { beat: read Beat, note: Note, horn: Horn }

// A horn's names have no octave, since the horn can't play in the bass's.
fn Played.name(self) -> Text {
  chord = @beat.chord
  written = (@note.pitch - @horn.written_c) % 12
  name = match @note.job {
    :bass_note => chord.bottom()
    :chord_note(degree) | :scale_step(degree) => chord.root.above(degree)
    :approach(target) => pitch.plain_name(written, prefers_sharp: target > @note.pitch)
  }

  if @horn is :concert { name.text_at(@note.pitch) } else { name.text() }
}

fn Played.sound(self) -> Text {
  pitch.plain_name(class_of(@note.pitch), prefers_sharp: false).text_at(@note.pitch)
}

// What the note is to its own chord.
fn Played.role(self) -> Text {
  match @note.job {
    :bass_note => "written bass of {@beat.chord.symbol}"
    :chord_note(degree) => "{degree.label} of {@beat.chord.symbol}"
    :scale_step(degree) => "scale step ({degree.label})"
    :approach(_) => "half-step approach"
  }
}

fn Played.explanation(self, next: Played?) -> Text {
  to = next else return "{@role()}, left to ring"
  rise = to.note.pitch - @note.pitch
  move = "{if rise > 0 { "up" } else { "down" }} to {to.name()}"
  arrival = "{move}, the {to.role()}"
  match @note.job {
    :approach(_) => "{@role()} {arrival}"
    :scale_step(_) => "{@role()} {if to.beat.starts_chord { arrival } else { move }}"
    :bass_note | :chord_note(_) => if to.beat.starts_chord and rise.abs() is 1 | 2 {
      "{@role()}, stepping {arrival}"
    } else {
      @role()
    }
  }
}

// Each E is marked, so that the eye can follow the climbs and descents.
fn plot(played: Pitch) -> Text {
  List
    .filled_by(pitch.highest - pitch.lowest + 1, column => if pitch.lowest + column == played {
      "o"
    } else if column % 12 == 0 {
      "."
    } else {
      " "
    })
    .join("")
}

// Says where a repeat or an ending has taken the music.
fn jump(from: Beat, to: Beat) -> Text? {
  if to.number != 1 or to.bar == from.bar + 1 { return none }
  if to.bar <= from.bar { "repeat from bar {to.bar}" } else { "skip to the ending at bar {to.bar}" }
}

data Layout { bar_width: Size, chord_width: Size, shows_sounds: Bool }

fn Layout.row(
  self,
  bar: Str,
  beat: Str,
  chord: Str,
  note: Str,
  sounds: Str,
  picture: Str,
  job: Str,
) -> Text {
  sounds_column = if @shows_sounds { "  {sounds.pad_end(6)}" } else { "" }
  "{bar.pad_start(@bar_width)} {beat.pad_start(4)}  {chord.pad_end(@chord_width)}  {note.pad_end(4)}{sounds_column}  {picture}  {job}\n"
}

pub fn heading(beats: [Beat], chorus_count: Int, tempo: Int, seed: Int, horn: Horn) -> Text {
  bars = beats.count(beat => beat.number == 1).with_noun("bar", "bars")
  for_horn = if horn is :concert { "" } else { ", for {horn.name}" }
  "{chorus_count.with_noun("chorus", "choruses")} of {bars} at tempo {tempo}, with seed {seed}{for_horn}\n"
}

// How far a chorus is from the typed chart, by the shorter way.
fn distance_text(key: PitchClass) -> Text {
  if key == 0 { return "" }
  (way, half_steps) = if key <= 6 { ("up", Int(key)) } else { ("down", 12 - key) }
  ", {way} {half_steps.with_noun("half step", "half steps")}"
}

// Lists one chorus, in the key that the player reads. Bars have the numbers of their places in the
// written chart.
pub fn chorus_text(
  typed: [Beat],
  choruses: [List<Note>],
  index: Size,
  keys: Keys = Keys {},
) -> Text {
  interval = transpose.interval(typed, keys.written(index))
  beats = typed.map(beat => interval.move(beat))
  next_top = transpose.interval(typed, keys.written(index + 1)).move(typed[0])

  var layout = Layout {
    bar_width: "bar".size,
    chord_width: "chord".size,
    shows_sounds: keys.horn is not :concert,
  }

  for beat in beats {
    layout.bar_width = max(layout.bar_width, "{beat.bar}".size)
    layout.chord_width = max(layout.chord_width, beat.chord.symbol.char_count())
  }

  var text = "\nChorus {index + 1} of {choruses.size}{distance_text(interval.half_steps)}\n"
  text.add(
    layout.row("bar", "beat", "chord", "note", "sounds", "E1          E2          E3  ", "job")
  )

  notes = choruses[index] + line.chorus_after(choruses, index).first_items(1)
  for at, beat in beats {
    if at > 0 and jump(beats[at - 1], beat) is some(where_to) { text.add("    ({where_to})\n") }
    played = Played { beat, note: notes[at], horn: keys.horn }
    next_beat = beats.get(at + 1) else next_top
    next = notes.get(at + 1).map(note => Played { beat: next_beat, note, horn: keys.horn })
    bar = if beat.number == 1 { "{beat.bar}" } else { "" }
    symbol = if beat.starts_chord { beat.chord.symbol } else { "" }
    text.add(
      layout.row(
        bar,
        "{beat.number}",
        symbol,
        played.name(),
        played.sound(),
        plot(played.note.pitch),
        played.explanation(next),
      )
    )
  }

  text
}
