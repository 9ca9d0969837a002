// Shows each beat as the chord that starts on it, or else as a dot.
fn played(text: Str) -> Text {
  bars = parse(text) catch e { return "{e.line}:{e.column} {e.message}" }
  bars
    .map(
      bar => bar.beats()
        .map(beat => if beat.starts_chord { beat.chord.symbol } else { "." })
        .join(" ")
    )
    .join(" | ")
}

test "chords share a bar equally" {
  expect played("| C | Dm7 G7 | C A7 Dm7 G7 |") == "C . . . | Dm7 . G7 . | C A7 Dm7 G7"
}

test "a slash holds a chord, and a percent sign copies a bar" {
  expect played("C / / G7 | % | / F") == "C . . G7 | C . . G7 | G7 . F ."
}

test "a meter lasts until the next one" {
  expect played("3/4 | C | F / G | 5/4 C | 1/4 D | E") == "C . . | F . G | C . . . . | D | E"
}

test "a line's end is a barline, and a line that starts with # is a comment" {
  expect played(each("C|F\nG", "\u{feff}# Blues | in C\r\n| C | F |\r\n\r\n  # last\n| G |\n"))
    == "C . . . | F . . . | G . . ."
}

test "a mistake in a bar is reported where it is" {
  expect played("C |\nF | H7") == "2:5 'H7' isn't a chord"
  expect played("C7 #9") == "1:4 '#9' isn't a chord"
  expect played("C F G |")
    == "1:7 this bar's 4 beats can't be split evenly in 3: write a chord or a / for each beat"
  expect played("C | | F") == "1:5 this bar is empty: write % to play the one before it again"
  expect played("%") == "1:1 there's no bar before this % to copy"
  expect played("/ C") == "1:1 there's no chord before this / to hold"
  expect played(each("C | % F", "C | F %")) == "1:7 % stands for a whole bar, so it can't share one"
  expect played("C 3/4") == "1:3 a meter goes at the start of a bar"
  expect played("6/8 C") == "1:1 '6/8' isn't a meter in quarter notes, such as 3/4"
  expect played("0/4 C") == "1:1 '0/4' isn't a meter in quarter notes, such as 3/4"
  expect played("C : F") == "1:3 a colon has to touch a barline"
  expect played(each("", "# only a title\n")) == "1:1 the chart has no chords"
}
