import ./form

// Shows each beat as the chord that starts on it, or else as a dot.
fn played(text: Str) -> Text {
  bars = form.unfold(parse(text)) catch e { return "{e.line}:{e.column} {e.message}" }
  bars
    .map(
      bar => bar.beats()
        .map(beat => if beat.starts_chord { beat.chord.symbol } else { "." })
        .join(" ")
    )
    .join(" | ")
}

test "chords share a bar equally" {
  expect played("| C | Dm7 G7 | C A7 Dm7 G7 |") == "C . . . | Dm7 . G7 . | C A7 Dm7 G7"
}

test "a slash holds a chord, and a percent sign copies a bar" {
  expect played("C / / G7 | % | / F") == "C . . G7 | C . . G7 | G7 . F ."
}

test "a meter lasts until the next one" {
  expect played("3/4 | C | F / G | 5/4 C | 1/4 D | E") == "C . . | F . G | C . . . . | D | E"
}

test "a line's end is a barline, and a line that starts with # is a comment" {
  expect played(each("C|F\nG", "\u{feff}# Blues | in C\r\n| C | F |\r\n\r\n  # last\n| G |\n"))
    == "C . . . | F . . . | G . . ."
}

test "a mistake in a bar is reported where it is" {
  expect played("C |\nF | H7") == "2:5 'H7' isn't a chord"
  expect played("C7 #9") == "1:4 '#9' isn't a chord"
  expect played("C F G |")
    == "1:7 this bar's 4 beats can't be split evenly in 3: write a chord or a / for each beat"
  expect played("C | | F") == "1:5 this bar is empty: write % to play the one before it again"
  expect played("%") == "1:1 there's no bar before this % to copy"
  expect played("/ C") == "1:1 there's no chord before this / to hold"
  expect played(each("C | % F", "C | F %")) == "1:7 % stands for a whole bar, so it can't share one"
  expect played("C 3/4") == "1:3 a meter goes at the start of a bar"
  expect played("6/8 C")
    == "1:1 '6/8' isn't an ending, such as 1., or a meter in quarter notes, such as 3/4"
  expect played("0/4 C")
    == "1:1 '0/4' isn't an ending, such as 1., or a meter in quarter notes, such as 3/4"
  expect played("C : F") == "1:3 a colon has to touch a barline"
  expect played(each("", "# only a title\n")) == "1:1 the chart has no chords"
}

// Shows each bar as its first chord.
fn order(text: Str) -> Text {
  bars = form.unfold(parse(text)) catch e { return "{e.line}:{e.column} {e.message}" }
  bars.map(bar => bar.slots[0].chord.symbol).join(" ")
}

test "a repeat is played twice, or as often as it says" {
  expect order("A |: B | C :| D") == "A B C B C D"
  expect order("|: A :| x3 | B") == "A A A B"
  expect order(each("|: A :|: B :|", "|: A :| |: B :|", "||: A :||: B :||", "|: A\n:|\n|: B :|]"))
    == "A A B B"
}

test "a repeat with no start goes back to the top, or to the end of the last repeat" {
  expect order("A || B :| C :|") == "A B A B C C"
  expect order("A |1. B :|2. C || D :|") == "A B A C D D"
}

test "endings are taken in order" {
  expect order("|: A |1. B | C :|2. D | E || F") == "A B C A D E F"
  expect order("|: A |\n|1,2. B :|\n|3. C |: D :|") == "A B A B A C D D"
  expect order("|: A |1,3. B :|2. C :|4. D") == "A B A C A B A D"
}

test "each ending follows on from the bar before the endings" {
  expect played("|: C |1. 2/4 G :|2. % | F") == "C . . . | G . | C . . . | C . . . | F . . ."
}

test "a repeat that can't be followed is refused" {
  expect order("|: A | B\n") == "1:9 a repeat was opened with |: and never closed with :|"
  expect order("|: A |: B :| :|") == "1:6 a repeat can't start inside another"
  expect order("A :| :|") == "1:6 there are no bars to repeat"
  expect order("A :| x0") == "1:6 x needs the number of times to play, as in x3"
}

test "endings that can't be followed are refused" {
  expect order("A |1. B |2. C") == "1:10 the ending before this one needs a :|"
  expect order(each("A |1. B :| C", "A |1. B :|  |: C", "A |1. BbM7 :|")).ends_with(ending_is_due)
  expect order("A |1. B :|3. C") == "1:15 ending 2 is missing"
  expect order("A |1. B :|1. C") == "1:15 ending 1 is written twice"
  expect order("A |1. B") == "1:8 ending 1 needs a :|, and a last ending after it"
  expect order("A |1. B :|2,3. C") == "1:17 ending 2 needs a :|, and a last ending after it"
  expect order("A |1. B :|2.") == "1:13 an ending has no bars"
  expect order("A 1. B") == "1:3 an ending's number goes at the start of a bar"
  expect order("A |1. B :| x3 2. C") == "1:9 the endings' numbers already say how often to repeat"
}

table Word  | text: Str {
  bar       | "C |"
  repeat    | "C :|"
  double    | "C ||"
  open      | "|:"
  first     | "1."
  second    | "2."
  third     | "3."
  first_two | "1,2."
  new_line  | "\n"
}

// Reads the signs as a player would, with a finger on the page. Returns the written bars' numbers.
fn follow_with_finger(words: [Word]) -> List<Int> {
  var bars = List<Int>(), at = 0, top = 0, pass = 1, is_in_ending = false, is_skipping = false
  while at < words.size {
    word = words[at]
    at += 1
    var is_done = word is :open
    if word is :first | :second | :third | :first_two {
      is_in_ending = true
      is_skipping = not word.text.contains("{pass}")
    } else if word is :bar | :repeat | :double and not is_skipping {
      bars.push(words[..at].count(other => other is :bar | :repeat | :double))
      if word is :repeat and (is_in_ending or pass == 1) {
        at = top
        pass += 1
        is_in_ending = false
      } else {
        is_done = word is :repeat or (word is :double and is_in_ending)
      }
    }

    if is_done {
      top = at
      pass = 1
      is_in_ending = false
    }
  }

  bars
}

test "every short chart that's accepted is played as a player would read it" {
  var accepted = 0
  for length in 1..=5 {
    for code in 0..Word.all.size.pow(length) {
      words = List.filled_by(length, at => Word.all[code / Word.all.size.pow(at) % Word.all.size])
      sections = parse(words.map(word => word.text).join(" ")) catch _ { continue }
      expect form.unfold(sections).map(bar => bar.number) == follow_with_finger(words)
      accepted += 1
    }
  }

  expect accepted > 1000
}

test "a longer chart is too" (words: List<Word>) {
  // Drops the words that would be refused, as far as a last ending could still mend the chart.
  var kept = List<Word>()
  for word in words {
    for tail in [
      List<Word>(),
      [:bar],
      [:repeat],
      [:second, :bar],
      [:repeat, :second, :bar],
      [:repeat, :third, :bar],
    ] {
      whole = kept + [word] + tail
      sections = parse(whole.map(other => other.text).join(" ")) catch _ { continue }
      expect form.unfold(sections).map(bar => bar.number) == follow_with_finger(whole)
      expect form.beat_count(sections) == form.beats(sections).size
      kept.push(word)
      break
    }
  }
}

test "damaged text is refused or read, and never panics" (position: u8, damage: Text) {
  chart = "3/4 |: C6/9 | F / G7(b9) |1,2. % :|3. Bb/D || A :| x3"
  at = Int(position) % chart.size
  _ = order(chart[..at] + damage + chart[at + 1..])
}
