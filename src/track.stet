// Plays the line with a count-in and a swung ride cymbal. It works a beat at a time, so that a long
// track takes little memory.
import random { Rng }
import ./form { Beat, Count }
import ./note { Note }
import ./pitch { Pitch }
import ./voices
import ./wav { SampleCount, sample_rate }

// Beats a minute. Any faster, and a low note would be over before it had a pitch.
pub type Tempo = Int where 1 <= it <= 1000

const samples_a_minute = 60 * sample_rate
const ring_out = 2 * sample_rate  // after the last beat
const damping = sample_rate / 50  // how long a sound takes to be stopped

// Returns the sample on which a beat starts, counting both from 0.
fn beat_start(beat: u32, tempo: Tempo) -> Size {
  // However long the track, no beat is early or late by a whole sample.
  claim result * tempo <= beat * 60 * 44_100 < (result + 1) * tempo

  Int(beat) * samples_a_minute / tempo
}

fn beat_length(beat: Int, tempo: Tempo) -> Size {
  beat_start(u32(beat + 1), tempo) - beat_start(u32(beat), tempo)
}

// The count-in is one bar long.
fn count_in(beats: [Beat]) -> Count { beats[0].meter }

// Returns none if the track is too long for a WAV file.
pub fn sample_count(beats: [Beat], note_count: Count, tempo: Tempo) -> SampleCount? {
  SampleCount.of(beat_start(u32(count_in(beats) + note_count), tempo) + ring_out)
}

// A place in the track, counted from its start.
spec data Position { sample: Int }

// Holds what's sounding, from the start of the current beat on.
type Mixer {
  pending: List<F64> = [],
  now: ProofOnly<Position> = proof_only(Position { sample: 0 }),
}

// Plays the sound `delay` samples into the beat, and damps it once it has lasted for `length`.
fn Mixer.play(edit self, sound: [F64], delay: Size, length: Size, level: F64) {
  size = min(length + damping, sound.size)
  @pending.grow_to(delay + size, 0.0)
  held = size - damping
  for at in 0..held { @pending[delay + at] += level * sound[at] }
  for at in held..size {
    @pending[delay + at] += level * sound[at] * F64(size - at) / F64(damping)
  }
}

// Moves on by that many samples, and returns their bytes.
fn Mixer.advance(edit self, count: Size) -> List<u8> {
  claim result.size == 2 * count and @now.sample == old @now.sample + count

  @now = proof_only(Position { sample: @now.sample + count })
  @pending.grow_to(count, 0.0)
  bytes = wav.encode(@pending[..count])
  @pending.remove_range(0, count)
  bytes
}

type Bass { plucks: Map<Pitch, List<F64>> = Map() }

fn Bass.pluck(edit self, edit mixer: Mixer, pitch: Pitch, length: Size) {
  // A pluck is never held back.
  claim before Mixer.play(_, _, delay, _, _) { delay == 0 }

  mixer.play(@plucks.get_or_insert_by(pitch, () => voices.bass(pitch)), 0, length, 0.68)
}

type Ride { strokes: Map<Int, List<F64>> = Map(), rng: Rng }

// A stroke is damped after a few beats, so that a fast tempo doesn't pile up into a roar.
fn Ride.strike(edit self, edit mixer: Mixer, delay: Size, length: Size, level: F64) {
  spot = @rng.below(4)
  force = 0.85 + 0.15 * @rng.float()
  mixer.play(@strokes.get_or_insert_by(spot, () => voices.ride(spot)), delay, length, level * force)
}

// How far through the beat the swung note comes. It's a triplet, which evens out at fast tempos.
fn swing_percent(tempo: Tempo) -> Int { (76 - tempo / 16).clamp(56, 67) }

// Passes a whole WAV file to `add`, in pieces. `notes` has a note for each of the `beats`, for any
// number of choruses.
pub fn write<E>(beats: [Beat], notes: [Note], tempo: Tempo, add: fn([u8]) fails E) {
  // The notes are plucked in order, after a bar's count-in. However long the track, none is early
  // or late by a whole sample.
  claim before Bass.pluck(_, into, pitch, _) {
    at = Bass.pluck.calls.size
    pitch == notes[at].pitch
      and into.now.sample * tempo
        <= (beats[0].meter + at) * 60 * 44_100
        < (into.now.sample + 1) * tempo
  }

  claim if succeeds { Bass.pluck.calls.size == notes.size }

  add(
    wav.header(
      sample_count(beats, notes.size, tempo)
        else panic("the caller has checked that the track fits")
    )
  )

  var mixer = Mixer {}
  sticks = voices.sticks()
  for at in 0..count_in(beats) {
    invariant mixer.now.sample == at * samples_a_minute / tempo

    length = beat_length(at, tempo)
    mixer.play(sticks, 0, length - damping, if at == 0 { 0.4 } else { 0.25 })
    add(mixer.advance(length))
  }

  hi_hat = voices.hi_hat()
  var ride = Ride { rng: random.new(0) }, bass = Bass {}
  for at, note in notes {
    invariant mixer.now.sample == (count_in(beats) + at) * samples_a_minute / tempo
    invariant Bass.pluck.calls.size == at

    beat = beats[at % beats.size]
    length = beat_length(count_in(beats) + at, tempo)
    is_last = at + 1 == notes.size

    // A string is damped as the finger lands on it for the next note.
    held = if is_last { length + ring_out - damping } else { length - damping * 3 / 4 }
    bass.pluck(edit mixer, note.pitch, held)

    // The top of each chorus is marked, for a player who has lost her place.
    ring = if is_last { held } else { min(3 * length, ring_out - damping) }
    ride.strike(edit mixer, 0, ring, if at % beats.size == 0 { 0.19 } else { 0.1 })
    if beat.number % 2 == 0 and not is_last {
      mixer.play(hi_hat, 0, length, 0.07)
      ride.strike(edit mixer, length * swing_percent(tempo) / 100, ring, 0.06)
    }

    add(mixer.advance(length))
  }

  add(mixer.advance(ring_out))
}
