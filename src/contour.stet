// The long shape of the line: climbs and descents of a few bars each, which pay no heed to where a
// chorus ends. The line is drawn toward this shape, as far as the chords let it.
import random { Rng }
import ./pitch { Floor, Pitch }

pub data Aim { height: F64, is_climbing: Bool }

// A slope takes about a beat for each half step. Any gentler, and the line zigzags along it.
fn slope_length(half_steps: Int, edit rng: Rng) -> Int {
  (half_steps * rng.between(70, 130)).ceil_div(100)
}

// Most summits are in the middle of the range, since the top of the neck is thin to live in.
fn summit(edit rng: Rng) -> Pitch {
  if rng.chance(0.35) { rng.between(51, 55) } else { rng.between(45, 50) }
}

fn valley(edit rng: Rng) -> Pitch { rng.between(pitch.lowest, 34) }

// The shape is drawn for the bass's whole range, and then shrunk to fit above the floor.
fn shrunk(height: Pitch, floor: Floor) -> Int {
  pitch.highest
    - (pitch.highest - height) * (pitch.highest - floor) / (pitch.highest - pitch.lowest)
}

// Returns an aim for each beat.
pub fn draw(beat_count: Size, floor: Floor, edit rng: Rng) -> List<Aim> {
  start: Pitch = rng.between(33, 43)
  var aims = List<Aim>(), from = shrunk(start, floor), is_climbing = start < 39
  while aims.size < beat_count {
    to = shrunk(if is_climbing { summit(edit rng) } else { valley(edit rng) }, floor)
    length = slope_length((to - from).abs(), edit rng)
    for step in 0..length {
      aims.push(Aim { height: F64(from) + F64((to - from) * step) / F64(length), is_climbing })
    }

    from = to
    is_climbing = not is_climbing
  }

  aims.truncate(beat_count)
  aims
}

test "the shape has no jumps, and moves the way that it says" (
  seed: u32,
  beat_count: u8,
  floor: Floor,
) {
  var rng = random.new(seed)
  aims = draw(beat_count, floor, edit rng)
  expect aims.size == beat_count and aims.all(aim => F64(floor) <= aim.height <= 55.0)
  for at in 1..aims.size {
    rise = aims[at].height - aims[at - 1].height
    expect rise.abs() < 3.0 and (rise > 0.0) == aims[at - 1].is_climbing
  }
}
