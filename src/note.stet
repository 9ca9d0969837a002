// The rules of a walking line: which notes a beat allows, and what job each would do there.
import ./chord { Chord }
import ./form { Beat }
import ./pitch { Degree, Floor, Name, Pitch, PitchClass, class_of }
import ./scale { Context }
import ./transpose

pub type Job =
  | bass_note  // the one that's written after a slash
  | chord_note(Degree)
  | scale_step(Degree)
  | approach(target: Pitch)

pub data Note { pitch: Pitch, job: Job }

// Whether the pitch is that degree above the named note, in some octave.
pub spec fn is_degree(pitch: Int, name: Name, degree: Degree) -> Bool {
  (pitch - name.letter.half_steps - name.accidental.half_steps - degree.half_steps) % 12 == 0
}

pub spec fn is_written_bass(chord: Chord, pitch: Int) -> Bool {
  chord.bass is some(bass) and is_degree(pitch, bass, :root)
}

pub spec fn belongs_to(chord: Chord, pitch: Int) -> Bool {
  is_written_bass(chord, pitch)
    or is_degree(pitch, chord.root, :root)
    or any tone in chord.tones { is_degree(pitch, chord.root, tone) }
}

// A chord begins on one of its own notes, and on its written bass note if it has one.
pub spec fn begins_well(beat: Beat, pitch: Int) -> Bool {
  not beat.starts_chord
    or (belongs_to(beat.chord, pitch)
      and (beat.chord.bass is none or is_written_bass(beat.chord, pitch)))
}

// Whether the note does what its job says, given the pitch on the next beat, if there is one.
pub spec fn does_its_job(beat: Beat, note: Note, next_beat: Beat, next: Pitch?) -> Bool {
  does_its_job_in_key(beat, note, next_beat, next, 0, 0)
}

// The same, for beats that sound `key` and `next_key` half steps above their chords.
pub spec fn does_its_job_in_key(
  beat: Beat,
  note: Note,
  next_beat: Beat,
  next: Pitch?,
  key: Int,
  next_key: Int,
) -> Bool {
  match note.job {
    :bass_note => is_written_bass(beat.chord, note.pitch - key)
    :chord_note(degree) => (degree is :root or beat.chord.tones.has(degree))
      and is_degree(note.pitch - key, beat.chord.root, degree)
    :scale_step(degree) => is_degree(note.pitch - key, beat.chord.root, degree)
      and scale.suits(beat.chord, degree)
      and next is some(to)
      and 1 <= (to - note.pitch).abs() <= 2
    :approach(target) => next == some(target)
      and (target - note.pitch).abs() == 1
      and belongs_to(next_beat.chord, target - next_key)
  }
}

// A pitch is to a moved chord what the `lower` one, in any octave, is to the chord as typed.
pub proof fn moves_with_chord(typed: Beat, moved: Beat, key: PitchClass, pitch: Int, lower: Int) {
  require transpose.is_moved(typed, moved, key) and (pitch - lower - key) % 12 == 0
  claim every degree: Degree {
    is_degree(pitch, moved.chord.root, degree) == is_degree(lower, typed.chord.root, degree)
  }

  claim is_written_bass(moved.chord, pitch) == is_written_bass(typed.chord, lower)
  claim belongs_to(moved.chord, pitch) == belongs_to(typed.chord, lower)
  claim begins_well(moved, pitch) == begins_well(typed, lower)
  claim every step: Degree {
    scale.suits(moved.chord, step) == scale.suits(typed.chord, step)
  }

  // The root needs no help, and a written bass moves as it does.
  moves_with_name(typed.chord.bottom(), moved.chord.bottom(), key, pitch, lower, :root)
}

proof fn moves_with_name(
  from: Name,
  to: Name,
  key: PitchClass,
  pitch: Int,
  lower: Int,
  degree: Degree,
) {
  require to.class() == (from.class() + key) % 12 and (pitch - lower - key) % 12 == 0
  claim is_degree(pitch, to, degree) == is_degree(lower, from, degree)
}

// A scale step has to come from the scale that was chosen for its beat.
pub spec fn keeps_to_scale(here: Context, job: Job) -> Bool {
  if job is :scale_step(degree) { here.steps.has(degree) } else { true }
}

// Whether the beat allows the pitch whatever comes next.
pub spec fn rests_on(beat: Beat, pitch: Int) -> Bool {
  belongs_to(beat.chord, pitch) and begins_well(beat, pitch)
}

// Returns the job of such a pitch.
pub fn resting_job(beat: Beat, pitch: Pitch) -> Job? {
  claim (result is not none) == rests_on(beat, pitch)
  claim if class_of(pitch) == beat.chord.bottom().class() { result is not none }

  if beat.chord.bass is some(bass) {
    if bass.class() == class_of(pitch) { return :bass_note }
    if beat.starts_chord { return none }
  }

  :chord_note(try beat.chord.degree_of(class_of(pitch)))
}

// Returns none if the pitch can't be played on this beat, on the way to `next`.
pub fn job_of(here: Context, pitch: Pitch, next_beat: Beat, next: Pitch?) -> Job? {
  claim if result is some(job) {
    begins_well(here.beat, pitch)
      and does_its_job(here.beat, Note { pitch, job }, next_beat, next)
      and keeps_to_scale(here, job)
  }

  claim if rests_on(here.beat, pitch) { result is not none }

  if resting_job(here.beat, pitch) is some(job) { return job }
  if here.beat.starts_chord { return none }
  target = try next
  distance = (target - pitch).abs()
  if distance is not 1 | 2 { return none }

  // A half step into a new chord is heard as an approach, even if it's also in the scale.
  step = here.step_of(class_of(pitch))
  can_approach = distance == 1 and resting_job(next_beat, target) is not none
  if can_approach and (next_beat.starts_chord or step is none) { return :approach(target) }
  :scale_step(try step)
}

// The pitches that are open to a beat. Some are closed so that its bar will vary.
pub data Room { floor: Floor, closed: List<Int> = [] }

pub fn Room.allows(self, pitch: Int) -> Bool { pitch >= @floor and not @closed.has(pitch) }

// Whether the room has a note that the beat allows whatever comes next.
pub spec fn has_note(beat: Beat, room: Room) -> Bool {
  any candidate in room.floor..pitch.highest + 1 {
    not room.closed.has(candidate) and rests_on(beat, candidate)
  }
}

pub fn can_rest(beat: Beat, room: Room) -> Bool {
  claim result == has_note(beat, room)

  for candidate in room.floor..pitch.highest + 1 {
    if room.allows(candidate) and resting_job(beat, candidate) is not none { return true }
  }

  false
}

// Lists every note in the room that the beat allows on the way to `next`.
pub fn options(here: Context, next_beat: Beat, next: Pitch?, room: Room) -> List<Note> {
  claim every note in result {
    begins_well(here.beat, note.pitch)
      and does_its_job(here.beat, note, next_beat, next)
      and keeps_to_scale(here, note.job)
      and room.allows(note.pitch)
  }

  // The line is never cornered.
  proved require has_note(here.beat, room)
  claim result.size > 0

  var notes = List<Note>()
  for candidate in room.floor..pitch.highest + 1 {
    if not room.allows(candidate) { continue }
    if job_of(here, candidate, next_beat, next) is some(job) {
      notes.push(Note { pitch: candidate, job })
    }
  }

  notes
}
