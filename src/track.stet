// Plays the line as sound, a beat at a time, so that a long track takes little memory.
import ./form { Count }
import ./note { Note }
import ./pitch { Pitch }
import ./voices
import ./wav { SampleCount, sample_rate }

// Beats a minute. Any faster, and a low note would be over before it had a pitch.
pub type Tempo = Int where 1 <= it <= 1000

const samples_a_minute = 60 * sample_rate
const ring_out = 2 * sample_rate  // after the last beat
const damping = sample_rate / 50  // how long a sound takes to be stopped

// Returns the sample on which a beat starts, counting both from 0.
pub fn beat_start(beat: u32, tempo: Tempo) -> Size {
  // However long the track, no beat is early or late by a whole sample.
  claim result * tempo <= beat * 60 * 44_100 < (result + 1) * tempo

  Int(beat) * samples_a_minute / tempo
}

// Returns none if the track is too long for a WAV file.
pub fn sample_count(beat_count: Count, tempo: Tempo) -> SampleCount? {
  SampleCount.of(beat_start(u32(beat_count), tempo) + ring_out)
}

// Holds what's sounding, from the start of the current beat on.
type Mixer { pending: List<F64> = [] }

// Plays the sound `delay` samples into the beat, and damps it once it has lasted for `length`.
fn Mixer.play(edit self, sound: [F64], delay: Size, length: Size, level: F64) {
  size = min(length + damping, sound.size)
  @pending.grow_to(delay + size, 0.0)
  held = size - damping
  for at in 0..held { @pending[delay + at] += level * sound[at] }
  for at in held..size {
    @pending[delay + at] += level * sound[at] * F64(size - at) / F64(damping)
  }
}

// Moves on by that many samples, and returns their bytes.
fn Mixer.advance(edit self, count: Size) -> List<u8> {
  @pending.grow_to(count, 0.0)
  bytes = wav.encode(@pending[..count])
  @pending.remove_range(0, count)
  bytes
}

// Passes a whole WAV file to `add`, in pieces. The caller has checked that it isn't too long.
pub fn write<E>(notes: [Note], tempo: Tempo, add: fn([u8]) fails E) {
  add(wav.header(sample_count(notes.size, tempo) else panic("the track fits a WAV file")))

  var mixer = Mixer {}, plucks = Map<Pitch, List<F64>>()
  for at, note in notes {
    length = beat_start(u32(at + 1), tempo) - beat_start(u32(at), tempo)

    // A string is damped as the finger lands on it for the next note.
    held = if at + 1 == notes.size { length + ring_out - damping } else { length - damping * 3 / 4 }
    mixer.play(plucks.get_or_insert_by(note.pitch, () => voices.bass(note.pitch)), 0, held, 0.68)
    add(mixer.advance(length))
  }

  add(mixer.advance(ring_out))
}
