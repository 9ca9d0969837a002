import ./chart
import ./ear
import ./form
import ./pitch { Pitch }

fn one_bar() -> List<Beat> { form.beats(chart.parse("C")) }

// The sound begins with four beats of count-in.
fn render(pitches: [Pitch], tempo: Tempo) -> List<F64> {
  var file = List<u8>()
  write(
    one_bar(),
    pitches.map(pitch => Note { pitch, job: :bass_note }),
    tempo,
    bytes => file.extend(bytes),
  )
  ear.samples(file)
}

fn whole_range() -> List<Pitch> { List.filled_by(28, at => 28 + at * 11 % 28) }

test "every pitch sounds as itself, on its own beat" {
  whole = render(whole_range(), 120)
  sound = whole[4 * 22_050..]
  for at, pitch in whole_range() {
    expect ear.pitch_of(sound[at * 22_050..(at + 1) * 22_050]) == pitch
  }
}

test "a note is plucked: it starts on the beat, and dies away" {
  whole = render([40, 40], 30)
  sound = whole[4 * 88_200..]
  second = sound[88_200..]
  expect ear.peak(sound[87_000..88_200]) < 0.05 and ear.peak(second[..1000]) > 0.5
  expect 0.1 < ear.peak(second[20_000..22_000]) < 0.35
}

test "at any tempo the file is whole, doesn't clip, and fades out" {
  tempo: Tempo = each(7, 97, 333, 1000)
  pitches = whole_range().first_items(tempo / 3)
  sound = render(pitches, tempo)
  expect sound.size == (4 + pitches.size) * 2_646_000 / tempo + 88_200
  expect 0.5 < ear.peak(sound) < 0.98
  expect ear.peak(sound.last_items(20)) < 0.002
}

test "a track may be as long as a WAV file can hold, and no longer" {
  expect sample_count(one_bar(), 807, 1) is not none and sample_count(one_bar(), 808, 1) is none
  expect sample_count(one_bar(), 1_000_000, 1000) is none
}

// Whether the treble gets suddenly louder at that sample.
fn has_stroke(sound: [F64], at: Int) -> Bool {
  ear.treble(sound[at..at + 300]) > 1.6 * ear.treble(sound[at - 300..at])
}

test "a bar of clicks counts the player in" {
  sound = render([40], 120)
  for beat in 0..4 {
    click = sound[beat * 22_050..][..22_050]
    expect ear.peak(click[..100]) > 0.2 and ear.peak(click[5000..]) == 0.0
  }
}

test "the cymbal is light, plays every beat, and swings after beats 2 and 4" {
  sound = render(List.filled(9, Pitch(40)), 120)
  for beat in 4..12 {
    start = beat * 22_050
    expect has_stroke(sound, start)
    expect has_stroke(sound, start + 22_050 * 67 / 100) == (beat % 2 == 1)
    expect 0.01 < ear.treble(sound[start..start + 300]) < 0.1
  }
}

test "no note clips under the drums, even on the accent at the top of a chorus" {
  pitches = whole_range().flat_map(pitch => List.filled(4, pitch))
  expect ear.peak(render(pitches, each(200, 500, 1000))) < 0.99
}
