// Makes the sound of each instrument, as one stroke that peaks at 1 and dies away.
import math { pi, tau }
import random
import ./pitch { Pitch }
import ./wav { sample_rate }

fn samples_in(seconds: F64) -> Size {
  (seconds * F64(sample_rate)).to_int() else panic("a stroke is short")
}

fn silence(seconds: F64) -> List<F64> { List.filled(samples_in(seconds), 0.0) }

// Adds a sine wave that falls to 1/e of its level in `decay` seconds.
fn add_partial(edit sound: [F64], hertz: F64, level: F64, decay: F64) {
  // Each sample follows from the two before it, which is much quicker than a sine and a power.
  angle = tau * hertz / F64(sample_rate)
  fall = (-1.0 / (decay * F64(sample_rate))).exp()
  pull = 2.0 * fall * angle.cos()
  var now = 0.0, next = level * fall * angle.sin()
  audible = min(samples_in(9.0 * decay), sound.size)
  for edit sample in sound[..audible] {
    sample += now
    after = pull * next - fall * fall * now
    now = next
    next = after
  }
}

fn normalize(edit sound: [F64]) {
  var peak = 0.0
  for sample in sound { peak = max(peak, sample.abs()) }
  for edit sample in sound { sample /= peak }
}

// A string that's plucked near the end of the fingerboard. Its overtones die sooner than its
// fundamental, and they're what lets a small speaker carry the note.
pub fn bass(pitch: Pitch) -> List<F64> {
  hertz = 440.0 * F64(2.0).pow(F64(pitch - 69) / 12.0)
  var sound = silence(3.0), rng = random.new(pitch)
  for harmonic in 1..=24 {
    n = F64(harmonic)
    stiffness = (1.0 + 0.0001 * (n * n - 1.0)).sqrt()
    level = (pi * n * 0.21).sin() / n.pow(1.25)
    add_partial(
      edit sound,
      hertz * n * stiffness,
      level,
      decay: 1.0 / (1.0 + 0.5 * n + hertz * n / 110.0),
    )
  }

  // The finger's thump is a handful of the body's resonances, which are gone almost at once.
  for _ in 0..12 {
    add_partial(edit sound, 90.0 + 900.0 * rng.float(), 0.04 * rng.normal(), decay: 0.012)
  }

  attack = samples_in(0.003)
  for at in 0..attack { sound[at] *= F64(at) / F64(attack) }
  normalize(edit sound)
  sound
}

// Metal rings at many frequencies that have nothing to do with each other, and the highest die
// first.
fn metal(seed: Int, from_hertz: F64, decay: F64) -> List<F64> {
  var sound = silence(5.0 * decay), rng = random.new(seed)
  for _ in 0..160 {
    hertz = from_hertz * (15_000.0 / from_hertz).pow(rng.float())
    add_partial(
      edit sound,
      hertz,
      rng.normal(),
      decay: decay * (0.3 + 0.7 * rng.float()) * (from_hertz / hertz).sqrt(),
    )
  }

  normalize(edit sound)

  // The tick of the stick. The difference of two random numbers is a noise with no bass in it.
  var before = 0.0
  for at, edit sample in sound {
    noise = rng.float()
    sample += 0.7 * (noise - before) * (-F64(at) / F64(samples_in(0.012))).exp()
    before = noise
  }

  normalize(edit sound)
  sound
}

// Each spot on the cymbal rings differently, so that a run of strokes doesn't sound like a loop.
pub fn ride(spot: Int) -> List<F64> { metal(spot, from_hertz: 3000.0, decay: 0.45) }

pub fn hi_hat() -> List<F64> { metal(-1, from_hertz: 5000.0, decay: 0.03) }

// Two sticks knocked together, for the count-in.
pub fn sticks() -> List<F64> {
  var sound = silence(0.1)
  for hertz in [1150.0, 1900.0, 2750.0] { add_partial(edit sound, hertz, 1.0, decay: 0.012) }
  normalize(edit sound)
  sound
}
