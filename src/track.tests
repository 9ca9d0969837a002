import ./ear
import ./pitch { Pitch }

fn render(pitches: [Pitch], tempo: Tempo) -> List<F64> {
  var file = List<u8>()
  write(pitches.map(pitch => Note { pitch, job: :bass_note }), tempo, bytes => file.extend(bytes))
  ear.samples(file)
}

fn whole_range() -> List<Pitch> { List.filled_by(28, at => 28 + at * 11 % 28) }

test "every pitch sounds as itself, on its own beat" {
  sound = render(whole_range(), 120)
  for at, pitch in whole_range() {
    expect ear.pitch_of(sound[at * 22_050..(at + 1) * 22_050]) == pitch
  }
}

test "a note is plucked: it starts on the beat, and dies away" {
  sound = render([40, 40], 30)
  second = sound[88_200..]
  expect ear.peak(sound[87_000..88_200]) < 0.05 and ear.peak(second[..1000]) > 0.5
  expect 0.1 < ear.peak(second[20_000..22_000]) < 0.35
}

test "at any tempo the file is whole, doesn't clip, and fades out" {
  tempo: Tempo = each(7, 97, 333, 1000)
  pitches = whole_range().first_items(tempo / 3)
  sound = render(pitches, tempo)
  expect sound.size == pitches.size * 2_646_000 / tempo + 88_200
  expect 0.5 < ear.peak(sound) < 0.98
  expect ear.peak(sound.last_items(20)) < 0.002
}

test "a track may be as long as a WAV file can hold, and no longer" {
  expect sample_count(811, 1) is not none and sample_count(812, 1) is none
  expect sample_count(1_000_000, 1000) is none
}
