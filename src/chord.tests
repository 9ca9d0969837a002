// Spells a chord as "root tones + colors / bass".
fn spelled(symbol: Str) -> Text {
  chord = parse(symbol) else return "not a chord"
  var names = [chord.root.text()] + chord.tones.map(tone => chord.root.above(tone).text())
  for color in chord.colors { names.push("+{chord.root.above(color).text()}") }
  if chord.bass is some(bass) { names.push("/{bass.text()}") }
  names.join(" ")
}

test "each kind of chord has its own notes, however it's written" {
  expect spelled(each("C", "Cmaj", "CM")) == "C E G"
  expect spelled(each("Cm", "Cmi", "Cmin", "CMi", "CMI", "C-")) == "C Eb G"
  expect spelled(each("C+", "Caug", "C(#5)")) == "C E G#"
  expect spelled(each("Cdim", "Co", "C°")) == "C Eb Gb"
}

test "a seventh chord has its own notes, however it's written" {
  expect spelled(each("Bbmaj7", "BbM7", "Bbma7", "B♭Δ", "Bb^7")) == "Bb D F A"
  expect spelled(each("F#m7b5", "F♯ø", "F#ø7", "F#-7(b5)", "F#h7")) == "F# A C E"
  expect spelled(each("Cm(maj7)", "CmM7", "C-Δ", "Cminmaj7", "Cm(maj)")) == "C Eb G B"
}

test "sixths, suspensions and altered fifths have their own notes" {
  expect spelled("G7") == "G B D F"
  expect spelled("Bdim7") == "B D F Ab"
  expect spelled("Am6") == "A C E F#"
  expect spelled("Dsus2") == "D E A"
  expect spelled("E5") == "E B"
  expect spelled("C7b5") == "C E Gb Bb"
  expect spelled(each("G7sus", "G7sus4")) == "G C D F"
  expect spelled(each("C7#5", "C+7", "C7+", "Caug7")) == "C E G# Bb"
}

test "a 9th, an 11th or a 13th is a color above the chord's tones" {
  expect spelled("C9") == "C E G Bb +D"
  expect spelled("Cmadd9") == "C Eb G +D"
  expect spelled("Cm11") == "C Eb G Bb +D +F"
  expect spelled("C11") == "C F G Bb +D +F"
  expect spelled("C13b9") == "C E G Bb +A +Db"
  expect spelled("C7(b9,#9)") == "C E G Bb +Db +D#"
  expect spelled("Fmaj7#11") == "F A C E +B"
  expect spelled("C7alt") == "C E Bb +Db +D# +Gb +Ab"
}

test "a 9, an 11 or a 13 has the seventh that a 7 would, over the same triad" {
  (prefix, notes) = each(
    ("C", "C E G Bb"),
    ("Cmaj", "C E G B"),
    ("CΔ", "C E G B"),
    ("Cm", "C Eb G Bb"),
    ("CmM", "C Eb G B"),
    ("C+", "C E G# Bb"),
    ("C+maj", "C E G# B"),
    ("Cø", "C Eb Gb Bb"),
    ("Cdim", "C Eb Gb A"),
  )
  expect spelled("{prefix}7") == notes
  expect spelled("{prefix}9") == "{notes} +D"
  expect spelled("{prefix}13") == "{notes} +D +A"
  if prefix != "C" { expect spelled("{prefix}11") == "{notes} +D +F" }
}

test "each way to write a triad or a major seventh gives its notes" {
  expect spelled("C{each("min", "Min", "MIN", "mi", "Mi", "MI", "m", "-", "−")}7") == "C Eb G Bb"
  expect spelled("C{each("dim", "o", "°", "º")}7") == "C Eb Gb A"
  expect spelled("C{each("ø", "Ø", "h")}") == "C Eb Gb Bb"
  expect spelled("C{each("Δ", "∆", "△", "^")}") == "C E G B"
}

test "no way to write maj makes a chord minor" {
  major = each("maj", "Maj", "MAJ", "ma", "Ma", "MA", "M")
  expect spelled("C{major}{each("9", "11", "13")}").starts_with("C E G B +D")
  expect spelled("C{major}7") == "C E G B"
  expect spelled("Cm({each("maj", "Maj", "M")}7)") == "C Eb G B"
}

test "each alteration changes its own note, and no other" {
  (spellings, notes) = each(
    ("b9 -9", "C E G Bb +Db"),
    ("add9 add2 9 2", "C E G Bb +D"),
    ("#9 +9", "C E G Bb +D#"),
    ("add11 add4 11", "C E G Bb +F"),
    ("#11 +11 #4", "C E G Bb +F#"),
    ("b13 -13 b6", "C E G Bb +Ab"),
    ("add13 add6 13", "C E G Bb +A"),
    ("sus2", "C D G Bb"),
    ("sus4 sus", "C F G Bb"),
    ("b5 -5", "C E Gb Bb"),
    ("#5 +5 + aug", "C E G# Bb"),
    ("no3 omit3", "C G Bb"),
    ("no5 omit5", "C E Bb"),
  )
  for spelling in spellings.words() {
    expect spelled("C7{spelling}") == notes and spelled("C7({spelling})") == notes
  }
}

test "a tone that's written and then displaced is still passed through" {
  expect spelled("Cm7sus4") == "C F G Bb +Eb"
  expect spelled("Csus2sus4") == "C F G +D"
  expect spelled("C7(b5,#5)") == "C E G# Bb +Gb"
  expect spelled("Cø(no5)") == "C Eb Bb +Gb"
}

test "no3 takes nothing from a suspended chord" {
  expect spelled("C7sus4(no3)") == spelled("C7sus4")
}

test "alt and omit need no number" {
  expect spelled("Calt") == spelled("C7alt")
  expect spelled("Comit3") == "C G"
}

test "a flat after the letter belongs to the root" {
  expect spelled("Cb5") == "Cb Gb"
  expect spelled("C(b5)") == "C E Gb"
}

test "a symbol is read with every sign that its letter seems to have, or it's refused" {
  signs = ["", "b", "#", "♭", "♯"]
  var misread = List<Text>()
  for letter in Letter.all {
    name = letter.name.upper_ascii()
    for first in signs {
      for second in signs {
        for number in ["", "4", "5", "6", "6/9", "7", "9", "11", "13", "m7", "9/E"] {
          symbol = "{name}{first}{second}{number}"
          chord = parse(symbol) else continue

          // A player takes a whole run of flats, or of sharps, as the letter's.
          after = symbol[1..].replace("♭", "b").replace("♯", "#")
          flats = after.bytes.skip(0, "b")
          sharps = after.bytes.skip(0, "#")
          if chord.root.accidental.half_steps != sharps - flats { misread.push(symbol) }
        }
      }
    }
  }

  expect misread == []
}

test "an alteration may follow the other sign, or a bracket" {
  expect spelled(each("Bb(b9)", "B♭(♭9)")) == "Bb D F +Cb"
  expect spelled("Bb#11") == "Bb D F +E"
  expect spelled("F#b9") == "F# A# C# +G"
}

test "a slash names the bass note, except in 6/9" {
  expect spelled("C/E") == "C E G /E"
  expect spelled("Dm7/Ab") == "D F A C /Ab"
  expect spelled("C6/9") == "C E G A +D"
  expect spelled("C6/9/G") == "C E G A +D /G"
}

test "a fake book's sus9 has a seventh, and its 6-9 has no flat" {
  expect spelled("Gsus9") == "G C D F +A"
  expect spelled("C6-9") == "C E G A +D"
}

// Each way that a fake book may write a chord, with the usual way.
fn synonyms() -> List<(Text, Text)> {
  var pairs: List<(Text, Text)> = [("6-9", "6/9"), ("7-9", "7b9"), ("13-9", "13b9")]
  pairs.push(("sus11", "11"))
  for number in ["7", "9", "13"] { pairs.push(("sus{number}", "{number}sus4")) }
  for added in ["add9", "add2", "add11"] {
    for major in ["maj", "Maj", "MAJ", "Ma", "MA", "M"] { pairs.push(("{major}{added}", added)) }
  }

  for minor in ["min", "Min", "MIN", "mi", "Mi", "MI", "m", "-", "−"] {
    pairs.push(("{minor}6-9", "m6/9"))
    for major in ["maj", "Maj", "MAJ", "ma", "Ma", "MA", "M"] {
      pairs.push(("{minor}({major}7)", "m(maj7)"))
      for number in ["9", "11", "13"] {
        pairs.push(("{minor}{number}({major}7)", "m(maj{number})"))
      }
    }
  }

  pairs
}

test "a fake book's symbol is the usual one's chord, on any root and whatever follows it" {
  tail = each("", "(#11)", "b13", "/E")
  pairs = synonyms()
  var misread = List<Text>()
  for letter in Letter.all {
    for sign in ["", "b", "#", "♭", "♯"] {
      root = "{letter.name.upper_ascii()}{sign}"
      for (written, usual) in pairs {
        symbol = "{root}{written}{tail}"
        meant = parse("{root}{usual}{tail}") else panic("the usual spelling is read")
        if parse(symbol) != some(Chord { ..meant, symbol }) { misread.push(symbol) }
      }
    }
  }

  expect misread == []
}

test "symbols that only look like a fake book's keep their own notes" {
  expect spelled("Gsus2") == "G A D"
  expect spelled(each("Gsus4(9)", "Gsus(9)", "Gsusadd9")) == "G C D +A"
  expect spelled(each("Gsus4(11)", "Gsus(11)")) == "G C D +C"
  expect spelled("Gmaj7sus9") == "G C D F# +A"
  expect spelled(each("C6(-9)", "C6b9")) == "C E G A +Db"
  expect spelled("C7b6-9") == "C E G Bb +Ab +Db"
  expect spelled("Cm(Madd9)") == "C Eb G B +D"
  expect parse(each("Cm7(maj7)", "C7(maj7)", "Cm9(maj)", "Gsus47")) is none
}

test "text that isn't a chord symbol is refused" {
  expect parse(each("", "H7", "c7", "C8", "C/", "C/H", "C/E7", "Cmajor7", "N.C.", "D.C.")) is none
}
