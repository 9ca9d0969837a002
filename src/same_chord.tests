import ./chord

// Each meaning's answer, from the strictest to the loosest.
fn answers(first: Str, second: Str) -> [Bool; 3] {
  (some(one), some(other)) = (chord.parse(first), chord.parse(second)) else panic("both are chords")
  [by_symbol(one, other), by_symbol_and_bass_step(one, other), by_sound(one, other)]
}

test answers {
  "Dm7", "Dm7"               => [true, true, true]
  "Db/B", "Db/Cb"            => [false, true, true]
  "C/E", "C/Fb"              => [false, false, true]
  "Dm7", "D-7"               => [false, false, true]
  "D#m7", "Ebm7"             => [false, false, true]
  "C7(b9,#11)", "C7(#11,b9)" => [false, false, true]
  "Dm7", "Dm9"               => [false, false, false]
  "Dm7", "Dm7/Bb"            => [false, false, false]
}
