// Spells a chord as "root tones + colors / bass".
fn spelled(symbol: Str) -> Text {
  chord = parse(symbol) else return "not a chord"
  var names = [chord.root.text()] + chord.tones.map(tone => chord.root.above(tone).text())
  for color in chord.colors { names.push("+{chord.root.above(color).text()}") }
  if chord.bass is some(bass) { names.push("/{bass.text()}") }
  names.join(" ")
}

test "each kind of chord has its own notes, however it's written" {
  expect spelled(each("C", "Cmaj", "CM")) == "C E G"
  expect spelled(each("Cm", "Cmi", "Cmin", "CMi", "CMI", "C-")) == "C Eb G"
  expect spelled(each("C+", "Caug", "C(#5)")) == "C E G#"
  expect spelled(each("Cdim", "Co", "C°")) == "C Eb Gb"
}

test "sevenths" {
  expect spelled(each("Bbmaj7", "BbM7", "Bbma7", "B♭Δ", "Bb^7")) == "Bb D F A"
  expect spelled(each("F#m7b5", "F♯ø", "F#ø7", "F#-7(b5)", "F#h7")) == "F# A C E"
  expect spelled(each("Cm(maj7)", "CmM7", "C-Δ", "Cminmaj7")) == "C Eb G B"
}

test "sixths, suspensions and altered fifths" {
  expect spelled("G7") == "G B D F"
  expect spelled("Bdim7") == "B D F Ab"
  expect spelled("Am6") == "A C E F#"
  expect spelled("Dsus2") == "D E A"
  expect spelled("E5") == "E B"
  expect spelled("C7b5") == "C E Gb Bb"
  expect spelled(each("G7sus", "G7sus4")) == "G C D F"
  expect spelled(each("C7#5", "C+7", "C7+", "Caug7")) == "C E G# Bb"
}

test "extensions" {
  expect spelled("C9") == "C E G Bb +D"
  expect spelled("Cmadd9") == "C Eb G +D"
  expect spelled("Cm11") == "C Eb G Bb +D +F"
  expect spelled("C11") == "C F G Bb +D +F"
  expect spelled("C13b9") == "C E G Bb +A +Db"
  expect spelled("C7(b9,#9)") == "C E G Bb +Db +D#"
  expect spelled("Fmaj7#11") == "F A C E +B"
  expect spelled("C7alt") == "C E Bb +Db +D# +Gb +Ab"
}

test "a slash names the bass note, except in 6/9" {
  expect spelled("C/E") == "C E G /E"
  expect spelled("Dm7/Ab") == "D F A C /Ab"
  expect spelled("C6/9") == "C E G A +D"
  expect spelled("C6/9/G") == "C E G A +D /G"
}

test "anything else is refused" {
  expect parse(each("", "H7", "c7", "C8", "C/", "C/H", "C/E7", "Cmajor7", "N.C.", "D.C.")) is none
}
