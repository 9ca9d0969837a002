import ./samples { Few, SampleBar, SampleChart, SampleKeys, beats_of, chart_text }

const blues: Str = embed "../charts/blues.txt"
const standard: Str = embed "../charts/minor-standard.txt"
const waltz: Str = embed "../charts/waltz.txt"

test "any chart gets a line that keeps the rules" (
  bars: SampleChart,
  chorus_count: Few,
  seed: Int,
  some_keys: SampleKeys,
  some_floor: Floor,
) {
  keys = each(Keys {}, some_keys.keys())
  floor: Floor = each(28, some_floor)
  beats = beats_of(chart_text(bars))
  notes = plan(beats, chorus_count, seed, keys, floor).flat_map(chorus => chorus)
  expect notes.all(note => note.pitch >= floor)
  var at = 0
  for chorus in 0..chorus_count {
    for change in bars.flat_map(bar => bar) {
      first =
        notes[at].pitch - (samples.distance(keys, chorus) + samples.sounds_above(keys.horn)) % 12
      if change.bass is some(bass) {
        expect first % 12 == bass.class()
      } else {
        expect change.quality.notes.has((first - change.root.class()) % 12)
      }

      at += change.beats
    }
  }

  expect notes.size == at
  for index, note in notes {
    if note.job is :approach(target) {
      expect notes[index + 1].pitch == target and (note.pitch - target).abs() == 1
    }
  }
}

// Four choruses, end to end.
data Performance { beats: List<Beat>, notes: List<Note> }

fn perform(text: Str, keys: Keys = Keys {}, floor: Floor = 28) -> Performance {
  beats = beats_of(text)
  Performance {
    beats: beats + beats + beats + beats,
    notes: plan(beats, 4, each(1, 2), keys, floor).flat_map(chorus => chorus),
  }
}

fn perform_in_keys(text: Str) -> Performance {
  perform(text, each(Keys {}, Keys { transpose: 1, step: 5 }))
}

// The percentage of beats that pass the test. The last is left out, since it leads nowhere.
fn Performance.percent(self, passes: fn(Int) -> Bool) -> Int {
  100 * List.filled_by(@notes.size - 1, at => at).count(at => passes(at)) / (@notes.size - 1)
}

fn Performance.move(self, at: Int) -> Int { (@notes[at + 1].pitch - @notes[at].pitch).abs() }

test "the line walks: mostly by step, seldom repeating a note, and never leaping over an octave" {
  line = perform_in_keys(each(blues, standard, waltz, "Dm7 | % | % | %", "|: C | F7 | Bm7 :| x50"))
  expect line.percent(at => line.move(at) is 1 | 2) >= 50
  expect line.percent(at => line.move(at) == 0) <= 2
  for at in 0..line.notes.size - 1 { expect line.move(at) <= 12 }
}

test "the line mixes chord notes, scale steps and approaches" {
  line = perform_in_keys(each(blues, standard))
  expect line.percent(at => line.notes[at].job is :chord_note(_)) >= 45
  expect line.percent(at => line.notes[at].job is :scale_step(_)) >= 8
  expect line.percent(at => line.notes[at].job is :approach(_)) >= 10
}

test "the line steers into most chords by step, and lands on most of their roots" {
  line = perform_in_keys(each(blues, standard))
  starts = line.percent(at => line.beats[at + 1].starts_chord)
  expect line.percent(at => line.beats[at + 1].starts_chord and line.move(at) <= 2) * 10
    >= starts * 7
  expect line.percent(
    at => line.beats[at + 1].starts_chord
      and line.notes[at + 1].job is :chord_note(:root) | :bass_note
  ) * 10 >= starts * 7
  expect line.notes[0].job == :chord_note(:root) and line.notes.last()?.job == :chord_note(:root)
}

test "the line makes long climbs and descents, even when the chord stands still" {
  line = perform_in_keys(each(blues, standard, "|: Dm7 :| x12"))
  heights = line.notes.chunks(4).map(bar => bar.sum(note => note.pitch) / 4)
  var climbs = 0, descents = 0
  for at in 3..heights.size {
    four_bars = heights[at - 3..at + 1]
    if (heights[at] - heights[at - 3]).abs() < 9 { continue }
    if four_bars.is_sorted() { climbs += 1 }
    if four_bars.reversed().is_sorted() { descents += 1 }
  }

  expect climbs >= 3 and descents >= 3
}

// Plans the chart, and returns each chorus's pitches.
fn pitches_of(
  text: Str,
  chorus_count: Count,
  seed: Int = 1,
  keys: Keys = Keys {},
  floor: Floor = 28,
) -> List<List<Int>> {
  plan(beats_of(text), chorus_count, seed, keys, floor)
    .map(chorus => chorus.map(note => Int(note.pitch)))
}

fn is_another_route(before: [Int], after: [Int], step: Int) -> Bool {
  after != before and after != before.map(pitch => pitch + step)
}

// Lists a bar each time that it's played as in the chorus before, or just moved by the step.
fn repeated_bars(
  bars: SampleChart,
  chorus_count: Count,
  seed: Int,
  keys: Keys = Keys {},
  floor: Floor = 28,
) -> List<SampleBar> {
  pitches = pitches_of(chart_text(bars), chorus_count, seed, keys, floor)
  var repeated = List<SampleBar>()
  for index in 1..chorus_count {
    step = samples.distance(keys, index) - samples.distance(keys, index - 1)
    var start = 0
    for bar in bars {
      end = start + bar.sum(change => change.beats)
      (before, after) = (pitches[index - 1][start..end], pitches[index][start..end])
      if not is_another_route(before, after, step) { repeated.push(bar) }
      start = end
    }
  }

  repeated
}

test "no bar is played as it was one chorus earlier" (bars: SampleChart, seed: Int) {
  expect repeated_bars(bars, 3, seed) == []
}

test "no bar is played as it was before a change of key, nor just moved by the step" (
  bars: SampleChart,
  seed: Int,
  some_keys: SampleKeys,
) {
  expect repeated_bars(bars, 4, seed, some_keys.keys()) == []
}

test "any two choruses differ in many of their notes, and not only by octaves" {
  choruses = pitches_of(each(blues, standard, waltz), 8)
  for later in 1..choruses.size {
    for earlier in 0..later {
      changed = List.filled_by(choruses[0].size, at => choruses[later][at] - choruses[earlier][at])
      expect changed.count(distance => distance % 12 != 0) * 4 >= changed.size
    }
  }
}

test "the bass never walks through B as a scale step under G7sus4" {
  line = perform("|: Dm7 | G7sus4 | % | Cmaj7 :| x4")
  for at, note in line.notes {
    if line.beats[at].chord.symbol == "G7sus4" and note.job is :scale_step(_) {
      expect note.pitch % 12 != 11
    }
  }
}

test "a seed repeats its line, and another seed gives another" {
  beats = beats_of(blues)
  expect plan(beats, 2, 7) == plan(beats, 2, 7) and plan(beats, 2, 7) != plan(beats, 2, 8)
}

test "every scale step is one that the chart has as typed, though retyping would lose it" {
  beats = beats_of("C | G/B | Am7 | F")
  contexts = scale.contexts(beats)
  expect scale.contexts(beats_of("Gb | Db/F | Ebm7 | B")).map(here => here.steps)
    != contexts.map(here => here.steps)
  for chorus in plan(beats, 24, 1, each(Keys { transpose: 6 }, Keys { step: 1 })) {
    for at, note in chorus {
      if note.job is :scale_step(degree) { expect contexts[at].steps.has(degree) }
    }
  }
}

test "in one key, the line is that of the chart retyped there, if that has the same scales" (
  bars: SampleChart,
  half_steps: Move,
  seed: Int,
) {
  beats = beats_of(chart_text(bars))
  interval = transpose.interval(beats, half_steps.floor_mod(12))
  retyped = beats.map(beat => interval.move(beat))
  if scale.contexts(retyped).map(here => here.steps)
      == scale.contexts(beats).map(here => here.steps) {
    expect plan(beats, 2, seed, Keys { transpose: half_steps }) == plan(retyped, 2, seed)
  }
}

test "two spellings of a chord become one chord if they're retyped as one" {
  typed = beats_of("C#7 | Db7 | C#7 | Db7")
  retyped = beats_of("F7 | F7 | F7 | F7")
  expect plan(typed, 4, 1, Keys { transpose: 4 }) == plan(retyped, 4, 1)
}

// Of the beats in two choruses that are `apart`, the percentage that have different degrees.
fn percent_changed(beats: [Beat], keys: Keys, apart: Int) -> Int {
  choruses = plan(beats, 24, 1, keys)
  var changed = 0
  for index in apart..24 {
    moved = samples.distance(keys, index) - samples.distance(keys, index - apart)
    for at, note in choruses[index] {
      if (note.pitch - choruses[index - apart][at].pitch - moved) % 12 != 0 { changed += 1 }
    }
  }

  100 * changed / ((24 - apart) * beats.size)
}

test "counted in degrees, choruses differ about as much through the keys as in one" {
  beats = beats_of(each(blues, waltz))
  apart = each(1, 2)
  usual = percent_changed(beats, Keys {}, apart)
  for step in [1, 5, 7, -11] {
    expect (percent_changed(beats, Keys { step: Move(step) }, apart) - usual).abs() <= 6
  }
}

test "a chorus's last note leads into the new key, mostly by step" {
  choruses = pitches_of(blues, 25, keys: Keys { step: each(1, 5, -2, 6) })
  moves = List.filled_by(24, at => (choruses[at + 1][0] - choruses[at][47]).abs())
  expect moves.count(move => move is 1 | 2) * 10 >= moves.size * 7 and moves.all(move => move <= 12)
}

const c2 = 36
const a_flat_2 = 44

test "a bar whose second beat has only one note left varies on another" {
  (text, free_beat) = each(("C/E G/B Am Am/G", 2), ("C/E G/B F/A /", 3), ("C G/B F/A C/G", 0))
  pitches = pitches_of(text, 6, floor: a_flat_2)
  for index in 1..6 {
    expect pitches[index][1] == 47 and pitches[index][free_beat] != pitches[index - 1][free_beat]
  }
}

test "a bar of written basses varies by an octave if it has one, and otherwise repeats" {
  pitches = pitches_of("2/4 C/E G/B | F/A G/B | C", 6, floor: c2)
  for index in 1..6 {
    expect (pitches[index][0] - pitches[index - 1][0]).abs() == 12
    expect pitches[index][1..4] == [47, 45, 47] and pitches[index][4..] != pitches[index - 1][4..]
  }
}

test "above any floor, a bar varies unless it's all slash chords or chords of two notes" (
  bars: SampleChart,
  seed: Int,
  some_keys: SampleKeys,
  floor: Floor,
) {
  keys = each(Keys {}, some_keys.keys())
  repeated = repeated_bars(bars, 4, seed, keys, floor)
  expect repeated.filter(bar => has_room(bar) or floor <= a_flat_1) == []
}

fn has_room(bar: SampleBar) -> Bool {
  bar.any(change => (change.bass is none or change.beats > 1) and change.quality.notes.size >= 3)
}

// How often 48 choruses of the blues move by step, and meet a new chord on its root, as
// percentages.
fn blues_habits(floor: Floor, seed: Int) -> (Int, Int) {
  beats = beats_of(blues)
  notes = plan(beats, 48, seed, Keys {}, floor).flat_map(chorus => chorus)
  var steps = 0, changes = 0, roots = 0
  for at in 1..notes.size {
    if (notes[at].pitch - notes[at - 1].pitch).abs() is 1 | 2 { steps += 1 }
    if beats[at % beats.size].chord == beats[(at - 1) % beats.size].chord { continue }
    changes += 1
    if notes[at].job is :chord_note(:root) | :bass_note { roots += 1 }
  }

  (100 * steps / (notes.size - 1), 100 * roots / changes)
}

test "above C2, the blues moves by step and meets chords on their roots nearly as often as ever" {
  seed = each(1, 2)
  (usual_steps, usual_roots) = blues_habits(28, seed)
  (steps, roots) = blues_habits(c2, seed)
  expect steps >= usual_steps - 3 and roots >= usual_roots - 3
}

test "above a floor, the line still walks, and climbs and descends through the room that's left" {
  floor: Floor = each(c2, 40, a_flat_2)
  line = perform(each(blues, standard, "|: Dm7 :| x12"), Keys {}, floor)
  expect line.percent(at => line.move(at) is 1 | 2) >= 50
  expect line.percent(at => line.move(at) == 0) <= 2

  // A climb goes from the bottom quarter of the range to the top third, and a descent back again.
  room = 55 - floor
  var crossings = 0, is_high = false
  for note in line.notes {
    if (if is_high { note.pitch <= floor + room / 4 } else { note.pitch >= 55 - room / 3 }) {
      crossings += 1
      is_high = not is_high
    }
  }

  expect crossings * 24 >= line.notes.size
}

// Every way to play those notes in that key, from the floor to G3.
fn ways_to_play(basses: [samples.NoteName], key: Int, floor: Floor) -> List<List<Int>> {
  var ways: List<List<Int>> = [[]]
  for bass in basses {
    pitches = List
      .filled_by(56 - floor, at => floor + at)
      .filter(pitch => (pitch - bass.class() - key) % 12 == 0)
    ways = ways.flat_map(way => pitches.map(pitch => way + [pitch]))
  }

  ways
}

type Basses = List<samples.NoteName> where 1 <= it.size <= 4

test "a bar of written basses varies in every chorus, if any choice of octaves would do that" (
  basses: Basses,
  seed: Int,
  some_keys: SampleKeys,
) {
  keys = some_keys.keys()
  floor = Floor(each(33..45))
  bar = basses.map(bass => "C/{bass.text()}").join(" ")
  played = pitches_of("{basses.size}/4 {bar} | 1/4 C", 6, seed, keys, floor)
    .map(chorus => copy chorus[..basses.size])

  // These are the ways to play the latest chorus that a varied line could have led to.
  horn = samples.sounds_above(keys.horn)
  var ways = ways_to_play(basses, samples.distance(keys, 0) + horn, floor), has_varied = true
  for index in 1..6 {
    step = samples.distance(keys, index) - samples.distance(keys, index - 1)
    ways = ways_to_play(basses, samples.distance(keys, index) + horn, floor)
      .filter(after => ways.any(before => is_another_route(before, after, step)))
    has_varied = has_varied and is_another_route(played[index - 1], played[index], step)
  }

  expect has_varied == not ways.is_empty()
}

test "a bar of two-note chords may part from the next chorus on two beats, if one can't do" {
  // Each chord has two notes left, and the next key's root is often one of them.
  text = each("3/4 F5 Db5 C5", "2/4 Bb5 A5")
  step: Move = each(-5, 7)
  pitches = pitches_of(text, 12, each(1..5), Keys { step }, a_flat_2)
  for index in 1..12 {
    expect is_another_route(pitches[index - 1], pitches[index], step)
  }
}
