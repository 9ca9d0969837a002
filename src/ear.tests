// Listens to a WAV file, knowing nothing of how it was made.
import math { tau }

// Checks the header against the file, and returns the samples.
pub fn samples(file: [u8]) -> List<F64> {
  expect file[..4] == "RIFF".bytes
    and file[8..16] == "WAVEfmt ".bytes
    and file[36..40] == "data".bytes
  expect file.le32(4) == u32(file.size - 8) and file.le32(40) == u32(file.size - 44)
  expect file[16..24] == [16, 0, 0, 0, 1, 0, 1, 0] and file[32..36] == [2, 0, 16, 0]
  expect file.le32(24) == 44_100 and file.le32(28) == 88_200
  List.filled_by((file.size - 44) / 2, at => F64(i16.wrap(file.load_le16(44 + 2 * at))) / 32768.0)
}

pub fn peak(sound: [F64]) -> F64 {
  var most = 0.0
  for sample in sound { most = max(most, sample.abs()) }
  most
}

// The power at one frequency, by the Goertzel algorithm. The bass needs only every 16th sample.
fn power_at(sound: [F64], hertz: F64) -> F64 {
  pull = 2.0 * (tau * hertz * 16.0 / 44_100.0).cos()
  var last = 0.0, before = 0.0
  for at in 0..sound.size by 16 {
    now = sound[at] + pull * last - before
    before = last
    last = now
  }

  last * last + before * before - pull * last * before
}

// The strongest pitch, as a MIDI number, from well below the bass's range to well above it.
pub fn pitch_of(sound: [F64]) -> Int {
  pitches = List.filled_by(50, at => 20 + at)
  pitches.max_by(pitch => power_at(sound, 55.0 * F64(2.0).pow(F64(pitch - 33) / 12.0)))
    else panic("there are pitches")
}

// Whether the sound is within five cents of that pitch, with A at 440 Hz.
pub fn is_in_tune(sound: [F64], pitch: Int) -> Bool {
  powers = [-0.1, 0.0, 0.1].map(
    offset => power_at(sound, 55.0 * F64(2.0).pow((F64(pitch - 33) + offset) / 12.0))
  )
  powers[1] > max(powers[0], powers[2])
}

// The mean step from one sample to the next, which a cymbal makes large and a bass doesn't.
pub fn treble(sound: [F64]) -> F64 {
  var total = 0.0
  for at in 1..sound.size { total += (sound[at] - sound[at - 1]).abs() }
  total / F64(sound.size)
}

// How loudly the sound starts with that stroke, where 1 is the stroke's own level. It matches the
// steps between samples, so the bass has almost no say.
pub fn level_of(stroke: [F64], sound: [F64]) -> F64 {
  var in_common = 0.0, own = 0.0
  for at in 1..1000 {
    step = stroke[at] - stroke[at - 1]
    in_common += step * (sound[at] - sound[at - 1])
    own += step * step
  }

  in_common / own
}
