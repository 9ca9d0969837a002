// The three things that "the same chord" can mean, from the strictest to the loosest.
import ./choices
import ./chord { Chord }

// For taste, which takes any new symbol as a new chord, and wants to hear its root. So Db/B isn't
// Db/Cb, and Dm7 isn't D-7.
pub fn by_symbol(one: Chord, other: Chord) -> Bool { one.symbol == other.symbol }

// For finding a chord's neighbors. A bass that settles a step of the scale may be spelled either
// way, so Db/B is Db/Cb. But Dm7 still isn't D-7, and so they're each other's neighbors.
pub fn by_symbol_and_bass_step(one: Chord, other: Chord) -> Bool {
  claim if result { choices.has_same_notes(one, other) }

  one == other or choices.with_bass_respelled(one) == choices.with_bass_respelled(other)
}

// For measuring how long a chord lasts. No spelling matters, so Dm7 is D-7, and D#m7 is Ebm7.
pub fn by_sound(one: Chord, other: Chord) -> Bool {
  one.root.class() == other.root.class()
    and one.bottom().class() == other.bottom().class()
    and one.tones == other.tones
    and Set.of(one.tones + one.colors) == Set.of(other.tones + other.colors)
}
