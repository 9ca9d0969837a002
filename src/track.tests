import ./ear
import ./pitch { Pitch }
import ./samples { beats_of }

fn one_bar() -> List<Beat> { beats_of("C") }

// The sound begins with four beats of count-in.
fn render(pitches: [Pitch], tempo: Tempo) -> List<F64> { render_over(one_bar(), pitches, tempo) }

fn render_over(beats: [Beat], pitches: [Pitch], tempo: Tempo) -> List<F64> {
  var file = List<u8>()
  write(
    beats,
    pitches.map(pitch => Note { pitch, job: :bass_note }),
    tempo,
    bytes => file.extend(bytes),
  )
  ear.samples(file)
}

fn whole_range() -> List<Pitch> { List.filled_by(28, at => 28 + at * 11 % 28) }

test "every pitch sounds as itself, on its own beat" {
  whole = render(whole_range(), 120)
  sound = whole[4 * 22_050..]
  for at, pitch in whole_range() {
    expect ear.pitch_of(sound[at * 22_050..(at + 1) * 22_050]) == pitch
  }
}

test "every pitch is in tune, so that a horn can play along" {
  sound = render(whole_range(), 60)
  for at, pitch in whole_range() {
    expect ear.is_in_tune(sound[(4 + at) * 44_100..][..44_100], pitch)
  }
}

test "a note is plucked: it starts on the beat, and dies away" {
  whole = render([40, 40], 30)
  sound = whole[4 * 88_200..]
  second = sound[88_200..]
  expect ear.peak(sound[87_000..88_200]) < 0.05 and ear.peak(second[..1000]) > 0.5
  expect 0.1 < ear.peak(second[20_000..22_000]) < 0.35
}

test "at any tempo the file is whole, doesn't clip, and fades out" {
  tempo: Tempo = each(7, 97, 333, 1000)
  pitches = whole_range().first_items(tempo / 3)
  sound = render(pitches, tempo)
  expect sound.size == (4 + pitches.size) * 2_646_000 / tempo + 88_200
  expect 0.5 < ear.peak(sound) < 0.98
  expect ear.peak(sound.last_items(20)) < 0.002
}

test "a track may be as long as a WAV file can hold, and no longer" {
  expect sample_count(one_bar(), 807, 1) is not none and sample_count(one_bar(), 808, 1) is none
  expect sample_count(one_bar(), 1_000_000, 1000) is none
}

// Whether the treble gets suddenly louder at that sample.
fn has_stroke(sound: [F64], at: Int) -> Bool {
  ear.treble(sound[at..at + 300]) > 1.6 * ear.treble(sound[at - 300..at])
}

test "a bar of clicks counts the player in" {
  sound = render([40], 120)
  for beat in 0..4 {
    click = sound[beat * 22_050..][..22_050]
    expect ear.peak(click[..100]) > 0.2 and ear.peak(click[5000..]) == 0.0
  }
}

test "the cymbal is light, plays every beat, and swings after beats 2 and 4" {
  sound = render(List.filled(9, Pitch(40)), 120)
  for beat in 4..12 {
    start = beat * 22_050
    expect has_stroke(sound, start)
    expect has_stroke(sound, start + 22_050 * 67 / 100) == (beat % 2 == 1)
    expect 0.01 < ear.treble(sound[start..start + 300]) < 0.1
  }
}

test "no note clips under the drums, even on the accent at the top of a chorus" {
  pitches = whole_range().flat_map(pitch => List.filled(4, pitch))
  expect ear.peak(render(pitches, each(200, 500, 1000))) < 0.99
}

// Writes down the drums, a word for each beat. A click is k, the cymbal c, the hi-hat h and the
// swung note s, and a capital is an accent. A stroke is only heard if it's on exactly the right
// sample.
fn drums(text: Str, chorus_count: Int, tempo: Tempo, swing: Int) -> Text {
  beats = beats_of(text)
  pitches = List.filled_by(beats.size * chorus_count, at => Pitch(28 + at * 11 % 28))
  sound = render_over(beats, pitches, tempo)
  sticks = [voices.sticks()]
  hi_hat = [voices.hi_hat()]
  cymbal = List.filled_by(4, spot => voices.ride(spot))

  var words = List<Text>(), start = 0
  while start < sound.size - 88_200 {
    end = (words.size + 1) * 2_646_000 / tempo
    swung = start + (end - start) * swing / 100
    words.push(
      mark(sticks, sound[start..], [(0.33, "K"), (0.15, "k")])
        + mark(cymbal, sound[start..], [(0.14, "C"), (0.06, "c")])
        + mark(hi_hat, sound[start..], [(0.04, "h")])
        + mark(cymbal, sound[swung..], [(0.03, "s")])
    )
    start = end
  }

  words.join(" ")
}

// The mark for the first of the levels that one of the strokes reaches.
fn mark(strokes: [List<F64>], sound: [F64], marks: [(F64, Str)]) -> Text {
  for (level, letter) in marks {
    if strokes.any(stroke => ear.level_of(stroke, sound) >= level) { return letter }
  }

  ""
}

test "the count-in is a bar in the meter of the first bar that's played" {
  expect drums("3/4 C", 1, 120, swing: 67) == "K k k C chs c"
  expect drums("5/4 C | 2/4 F", 1, 120, swing: 67) == "K k k k k C chs c chs c c c"
  expect drums("|: 1/4 A |2. 4/4 C :|1. F :|3. 2/4 G", 1, 120, swing: 67)
    == "K C c c c chs c chs c c c"
}

test "a louder cymbal marks the top of every chorus, and not a repeat" {
  expect drums("|: 2/4 C :|", 3, 120, swing: 67) == "K k C chs c chs C chs c chs C chs c c"
}

test "the hi-hat and the swung note go with the even beats of each bar, after an odd bar too" {
  expect drums("3/4 C | F", 2, 120, swing: 67) == "K k k C chs c c chs c C chs c c chs c"
  expect drums("C | 1/4 F | 4/4 G", 2, 120, swing: 67)
    == "K k k k C chs c chs c c chs c chs C chs c chs c c chs c c"
}

test "the swing is a triplet at slow tempos, and evens out at fast ones" {
  (tempo, swing) = each((40, 67), (240, 61), (1000, 56))
  expect drums("3/4 C", 1, tempo, swing) == "K k k C chs c"
}

test "no stroke drifts, though a beat isn't a whole number of samples" {
  expect drums("3/4 C", 100, each(331, 997), swing: 56) == "K k k{" C chs c".repeat(100)}"
}

test "the last note is left to ring" {
  after_last_beat = render([40], 240).last_items(88_200)
  expect ear.pitch_of(after_last_beat[..22_050]) == 40
  expect ear.peak(after_last_beat[11_025..22_050]) > 0.1
}
