import ./form
import ./pitch { Letter }

// Shows each beat as the chord that starts on it, or else as a dot.
fn played(text: Str) -> Text {
  bars = form.unfold(parse(text)) catch e { return "{e.line}:{e.column} {e.message}" }
  bars
    .map(
      bar => bar.beats()
        .map(beat => if beat.starts_chord { beat.chord.symbol } else { "." })
        .join(" ")
    )
    .join(" | ")
}

test "chords share a bar equally" {
  expect played("| C | Dm7 G7 | C A7 Dm7 G7 |") == "C . . . | Dm7 . G7 . | C A7 Dm7 G7"
}

test "a slash holds a chord, and a percent sign copies a bar" {
  expect played("C / / G7 | % | / F") == "C . . G7 | C . . G7 | G7 . F ."
}

test "a meter lasts until the next one" {
  expect played("3/4 | C | F / G | 5/4 C | 1/4 D | E") == "C . . | F . G | C . . . . | D | E"
}

test "a line's end is a barline, and a line that starts with # is a comment" {
  expect played(each("C|F\nG", "\u{feff}# Blues | in C\r\n| C | F |\r\n\r\n  # last\n| G |\n"))
    == "C . . . | F . . . | G . . ."
}

test "a carriage return ends a line by itself" {
  expect played("C | F\rG | A\r") == "C . . . | F . . . | G . . . | A . . ."
}

test "a mistake in a bar is reported where it is" {
  expect played("C |\nF | H7") == "2:5 'H7' isn't a chord"
  expect played("C7 #9") == "1:4 '#9' isn't a chord"
  expect played("C F G |")
    == "1:7 this bar's 4 beats can't be split evenly in 3: write a chord or a / for each beat"
  expect played("C | | F") == "1:5 this bar is empty: write % to play the one before it again"
  expect played("%") == "1:1 there's no bar before this % to copy"
  expect played("/ C") == "1:1 there's no chord before this / to hold"
  expect played(each("C | % F", "C | F %")) == "1:7 % stands for a whole bar, so it can't share one"
  expect played("C 3/4") == "1:3 a meter goes at the start of a bar"
  expect played("6/8 C")
    == "1:1 '6/8' isn't an ending, such as 1., or a meter in quarter notes, such as 3/4"
  expect played("0/4 C")
    == "1:1 '0/4' isn't an ending, such as 1., or a meter in quarter notes, such as 3/4"
  expect played("C : F") == "1:3 a colon has to touch a barline"
  expect played(each("", "# only a title\n")) == "1:1 the chart has no chords"
}

const is_empty_bar = "this bar is empty: write % to play the one before it again"

test "a blank bar beside a repeat sign is refused" {
  expect played("| C |    |: F :|\n") == "1:10 {is_empty_bar}"
  expect played("|: C :|    | F |\n") == "1:12 {is_empty_bar}"
  expect played("|: C |1. F :|2.    | G |\n") == "1:20 {is_empty_bar}"
}

// Shows each bar as its first chord.
fn order(text: Str) -> Text {
  bars = form.unfold(parse(text)) catch e { return "{e.line}:{e.column} {e.message}" }
  bars.map(bar => bar.slots[0].chord.symbol).join(" ")
}

test "a repeat is played twice, or as often as it says" {
  expect order("A |: B | C :| D") == "A B C B C D"
  expect order("|: A :| x3 | B") == "A A A B"
  expect order(each("|: A :|: B :|", "|: A :| |: B :|", "||: A :||: B :||", "|: A\n:|\n|: B :|]"))
    == "A A B B"
}

test "a repeat with no start goes back to the top, or to the end of the last repeat" {
  expect order("A || B :| C :|") == "A B A B C C"
  expect order("A |1. B :|2. C || D :|") == "A B A C D D"
}

test "endings are taken in order" {
  expect order("|: A |1. B | C :|2. D | E || F") == "A B C A D E F"
  expect order("|: A |\n|1,2. B :|\n|3. C |: D :|") == "A B A B A C D D"
  expect order("|: A |1,3. B :|2. C :|4. D") == "A B A C A B A D"
}

test "each ending follows on from the bar before the endings" {
  expect played("|: C |1. 2/4 G :|2. % | F") == "C . . . | G . | C . . . | C . . . | F . . ."
}

test "a meter ahead of the first ending holds for every ending that has none of its own" {
  expect played("|: 1/4 C | 3/4 1. 2/4 G :|2. % | F") == "C | G . | C | C . . | F . ."
  expect played("|: 1/4 C | 3/4 1. G :| 2/4 2. A :|3. F") == "C | G . . | C | A . | C | F . ."
}

test "a repeat that can't be followed is refused" {
  expect order("|: A | B\n") == "1:9 a repeat was opened with |: and never closed with :|"
  expect order("|: A |: B :| :|") == "1:6 a repeat can't start inside another"
  expect order("A :| :|") == "1:6 {is_empty_bar}"
  expect order("A :|\n:|") == "2:1 there are no bars to repeat"
  expect order("A :| x0") == "1:6 x needs the number of times to play, as in x3"
}

test "endings that can't be followed are refused" {
  expect order("A |1. B |2. C") == "1:10 the ending before this one needs a :|"
  expect order(each("A |1. B :| C", "A |1. B :|  |: C", "A |1. BbM7 :|")).ends_with(ending_is_due)
  expect order("A |1. B :|3. C") == "1:15 ending 2 is missing"
  expect order("A |1. B :|1. C") == "1:15 ending 1 is written twice"
  expect order("A |1,2,3. B :|3. C :|4. D") == "1:26 ending 3 is written twice"
  expect order("A |1,1. B :|2. C") == "1:17 ending 1 is written twice"
  expect order("A |1,2,3. B :|5. C") == "1:19 ending 4 is missing"
  expect order("A |1. B :|\n:|2. C") == "2:1 {ending_is_due}"
  expect order("A |1. B") == "1:8 ending 1 needs a :|, and a last ending after it"
  expect order("A |1. B :|2,3. C") == "1:17 ending 2 needs a :|, and a last ending after it"
  expect order("A |1. B :|2.") == "1:13 an ending has no bars"
  expect order("A 1. B") == "1:3 an ending's number goes at the start of a bar"
  expect order("A |1. B :| x3 2. C") == "1:9 the endings' numbers already say how often to repeat"
}

test "a repeat needs a bar of its own before its first ending" {
  start = each("|", "|: ", "A |: ", "A :|", "A :| x3 |", "A :|: ", "A |1. B :|2. C ||", "3/4 |")
  expect order("{start}1. D :|2. E")
    == "1:{start.size + 1} this repeat has no bar before its first ending: look for an extra :| or |:"
}

// Each way to write a barline, and the parts that it can play in the one exception to the rule.
table Spelling      | text: Str | may_come_first: Bool | may_come_second: Bool {
  plain             | "|"       | false                | false
  double            | "||"      | true                 | false
  final             | "|]"      | true                 | false
  close             | ":|"      | true                 | false
  double_close      | ":||"     | true                 | false
  final_close       | ":|]"     | true                 | false
  open              | "|:"      | false                | true
  double_open       | "||:"     | false                | true
  close_open        | ":|:"     | false                | false
  close_double_open | ":||:"    | false                | false
  ending            | "|2."     | false                | true
  spaced_ending     | "| 2."    | false                | true
  double_ending     | "||2."    | false                | true
  close_ending      | ":|2."    | false                | false
}

test "any two barlines on a line enclose an empty bar, unless they only join two sections" {
  starts = ["A ", "|: A |1. B "]
  ends = [" C", " C :|"]
  gap = each(" ", "    ", "\t")
  var wrong = List<Text>()
  for first in Spelling.all {
    for second in Spelling.all {
      for start in starts {
        for end in ends {
          // On two lines they enclose nothing, so this shows what else is wrong with the chart.
          apart = order("{start}{first.text}\n{second.text}{end}")
          if apart.starts_with("1:") { continue }  // The first barline can't follow this start.

          text = "{start}{first.text}{gap}{second.text}{end}"
          is_right = if first.may_come_first and second.may_come_second {
            without_place(order(text)) == without_place(apart)
          } else {
            order(text) == "1:{start.size + first.text.size + gap.size + 1} {is_empty_bar}"
          }

          if not is_right { wrong.push(text) }
        }
      }
    }
  }

  expect wrong == []
}

fn without_place(outcome: Str) -> Str {
  if outcome[0].is_digit() { outcome.cut(' ').1 else outcome } else { outcome }
}

test "barlines that touch enclose an empty bar too" {
  expect order(each("A ||| B", "A |]| B", "|:| A :|", "|::|", "A :|:| B :|"))
    .ends_with(is_empty_bar)
  expect order(each("A :|||: B :|", "A :|]|: B :|")) == "A A B B"
}

test "a count or a meter between two barlines isn't a bar, but doesn't hide one" {
  expect order(each("A :| x2 | B", "A :|x2|| B", "A :| 3/4 | B")) == "A A B"
  expect order("A | 3/4 |: B :|") == "A B B"
  expect order(each("A |1. B :| | 3/4 2. C", "A |1. B :|2. 3/4 | C")) == "A B A C"
  expect order(each("A | 3/4 | B", "A :| x3 | | B", "A :| 3/4 | |: B :|", "3/4 | |: A :|"))
    .ends_with(is_empty_bar)
}

table Word  | text: Str {
  bar       | "C |"
  repeat    | "C :|"
  double    | "C ||"
  open      | "|:"
  first     | "1."
  second    | "2."
  third     | "3."
  first_two | "1,2."
  new_line  | "\n"
}

// Reads the signs as a player would, with a finger on the page. Returns the written bars' numbers.
fn follow_with_finger(words: [Word]) -> List<Int> {
  var bars = List<Int>(), at = 0, top = 0, pass = 1, is_in_ending = false, is_skipping = false
  while at < words.size {
    word = words[at]
    at += 1
    var is_done = word is :open
    if word is :first | :second | :third | :first_two {
      is_in_ending = true
      is_skipping = not word.text.contains("{pass}")
    } else if word is :bar | :repeat | :double and not is_skipping {
      bars.push(words[..at].count(other => other is :bar | :repeat | :double))
      if word is :repeat and (is_in_ending or pass == 1) {
        at = top
        pass += 1
        is_in_ending = false
      } else {
        is_done = word is :repeat or (word is :double and is_in_ending)
      }
    }

    if is_done {
      top = at
      pass = 1
      is_in_ending = false
    }
  }

  bars
}

test "every short chart that's accepted is played as a player would read it" {
  var accepted = 0
  for length in 1..=5 {
    for code in 0..Word.all.size.pow(length) {
      words = List.filled_by(length, at => Word.all[code / Word.all.size.pow(at) % Word.all.size])
      sections = parse(words.map(word => word.text).join(" ")) catch _ { continue }
      expect form.unfold(sections).map(bar => bar.number) == follow_with_finger(words)
      accepted += 1
    }
  }

  expect accepted > 1000
}

test "a longer chart that's accepted is played as a player would read it" (words: List<Word>) {
  // Drops the words that would be refused, as far as a last ending could still mend the chart.
  var kept = List<Word>()
  for word in words {
    for tail in [
      List<Word>(),
      [:bar],
      [:repeat],
      [:second, :bar],
      [:repeat, :second, :bar],
      [:repeat, :third, :bar],
    ] {
      whole = kept + [word] + tail
      sections = parse(whole.map(other => other.text).join(" ")) catch _ { continue }
      expect form.unfold(sections).map(bar => bar.number) == follow_with_finger(whole)
      expect form.beat_count(sections) == form.beats(sections).size
      kept.push(word)
      break
    }
  }
}

// Lines that may be mistaken for a label, or for a line with a barline. L stands for a letter.
table Line       | text: Str  | bars: Str | is_lone: Bool | has_barline: Bool {
  letter         | "L"        | "L"       | true          | false
  padded_letter  | " \tL \t"  | "L"       | true          | false
  flat           | "Lb"       | "Lb"      | false         | false
  minor          | "Lm"       | "Lm"      | false         | false
  held           | "L /"      | "L"       | false         | false
  two_chords     | "L L"      | "L"       | false         | false
  after_meter    | "2/4 L"    | "L"       | false         | false
  after_barline  | "| L"      | "L"       | false         | true
  before_barline | "L |"      | "L"       | false         | true
  repeated       | "|: L :|"  | "L L"     | false         | true
  only_barline   | "|]"       | ""        | false         | true
  comment        | " # L | L" | ""        | false         | false
  blank          | ""         | ""        | false         | false
}

type Page = List<(Line, Letter)> where it.size <= 6

test "a lone letter is refused if a later line has a barline, and is otherwise a bar" (page: Page) {
  text = page
    .map(((line, letter)) => line.text.replace("L", letter.name.upper_ascii()))
    .join(each("\n", "\r\n", "\r"))
  outcome = order(each("", "\u{feff}") + text)

  var meant = List<Text>()
  for at, (line, letter) in page {
    name = letter.name.upper_ascii()
    if line.is_lone and page[at + 1..].any(((later, _)) => later.has_barline) {
      expect outcome.starts_with("{at + 1}:")
      expect without_place(outcome)
        == "this letter could be a label or a chord: write # {name} for a label, or | {name} | for a bar"
      return
    }

    if line.bars != "" { meant.push(line.bars.replace("L", name)) }
  }

  expect outcome == if meant.is_empty() { "1:1 the chart has no chords" } else { meant.join(" ") }
}

// A tune as its writer means it. Writing one out gives a chart, and the beats that it should have.
type Tune = List<Part> where 1 <= it.size <= 3

type Part =
  | once(Phrase)
  | repeated(Phrase, times: UpToSix)
  | with_endings(Phrase, early: EarlyEndings, last: Phrase)

type UpToSix = Int where 1 <= it <= 6
type Phrase = List<WrittenBar> where 1 <= it.size <= 3
data WrittenBar { new_meter: UpToSix?, is_copy: Bool, signs: Signs, ends_line: Bool }
type Signs = List<Symbol?> where 1 <= it.size <= 4  // A none is a slash.
type Symbol = c | d | e | f

// Each of these has a pass of its own, and `extra_passes` picks among them for any further ones.
data EarlyEndings {
  phrases: List<Phrase>,
  extra_passes: List<UpToSix>,
  meter_ahead: (UpToSix, Layout)?,
} where 1 <= phrases.size <= 3 and extra_passes.size <= 3

// The ways to write a meter, M, between the last shared bar and the first ending's number.
table Layout    | text: Str {
  own_line      | "|\nM\n|"
  after_barline | "| M "
  ends_line     | "| M\n|"
  starts_line   | "|\nM |"
  no_barline    | "|\nM "
  after_double  | "|| M |"
}

data Share { symbol: Symbol, is_struck: Bool }

type Writer { text: Text = "", bar_count: Int = 0, meter: Int = 4, shares: List<Share> = [] }

// Writes the bars with no barline after the last, and returns their beats as `beat_text` shows
// them.
fn Writer.phrase(edit self, phrase: Phrase) -> List<Text> {
  var beats = List<Text>()
  for at, bar in phrase {
    if at > 0 {
      // A lone letter needs a barline, or it would be refused as a label.
      is_lone = @text.lines().last()?.trim() is some("C" | "D" | "E" | "F")
      @text.add(if not bar.ends_line { "| " } else if is_lone { "|\n" } else { "\n" })
    }

    @bar(bar)
    for beat in 0..@meter {
      share = @shares[beat * @shares.size / @meter]
      starts = beat == 0 or (share.is_struck and beat * @shares.size % @meter == 0)
      beats.push(beat_text(@bar_count, beat + 1, @meter, share.symbol.name.upper_ascii(), starts))
    }
  }

  beats
}

fn Writer.bar(edit self, bar: WrittenBar) {
  @bar_count += 1
  if bar.new_meter is some(meter) {
    @meter = meter
    @text.add("{meter}/4 ")
  }

  if bar.is_copy and not @shares.is_empty() and @meter % @shares.size == 0 {
    @text.add("% ")
    return
  }

  var count = bar.signs.size, symbol = @shares.last()?.symbol
  while @meter % count != 0 { count -= 1 }
  @shares = []
  for sign in bar.signs[..count] {
    is_struck = sign is not none or symbol is none
    share = Share { symbol: sign else symbol else :c, is_struck }
    @text.add(if is_struck { "{share.symbol.name.upper_ascii()} " } else { "/ " })
    @shares.push(share)
    symbol = share.symbol
  }
}

fn Writer.part(edit self, part: Part) -> List<Text> {
  if part is not :once(_) { @text.add("|: ") }
  match part {
    :once(phrase) => {
      beats = @phrase(phrase)
      @text.add("||\n")
      beats
    }
    :repeated(phrase, times) => {
      beats = @phrase(phrase)
      @text.add(if times == 2 { ":|\n" } else { ":| x{times}\n" })
      List.filled(times, beats).flat_map(pass => pass)
    }
    :with_endings(phrase, early, last) => {
      body = @phrase(phrase)
      @endings(early, last).flat_map(ending => body + ending)
    }
  }
}

// Returns the beats of each pass's ending.
fn Writer.endings(edit self, early: EarlyEndings, last: Phrase) -> List<List<Text>> {
  count = early.phrases.size
  turns = early.extra_passes.map(pick => pick % count) + List.filled_by(count, at => at) + [count]
  var lead = "|"
  if early.meter_ahead is some((meter, way)) {
    @meter = meter
    lead = way.text.replace("M", "{meter}/4")
  }

  body_end = copy self
  var written = List<List<Text>>()
  for at, phrase in early.phrases + [last] {
    passes = List.filled_by(turns.size, pass => pass + 1).filter(pass => turns[pass - 1] == at)
    @text.add("{if at == 0 { lead } else { ":|" }}{passes.map(pass => "{pass}").join(",")}. ")
    @meter = body_end.meter
    @shares = body_end.shares
    written.push(@phrase(phrase))
  }

  @text.add("||\n")
  turns.map(turn => written[turn])
}

fn beat_text(bar: Int, number: Int, meter: Int, symbol: Str, starts_chord: Bool) -> Text {
  "bar {bar}, {number}/{meter}: {if starts_chord { "new" } else { "held" }} {symbol}"
}

test "any tune that's written out properly is accepted, and has the beats that were meant" (
  tune: Tune,
) {
  var writer = Writer {}, meant = List<Text>()
  for part in tune { meant.append(writer.part(part)) }
  sections = parse(writer.text)
  expect form.beats(sections).map(
    beat => beat_text(beat.bar, beat.number, beat.meter, beat.chord.symbol, beat.starts_chord)
  ) == meant
  expect form.beat_count(sections) == meant.size
}

// Every way to end a line that Unicode has.
table LineEnd         | text: Str {
  lf                  | "\n"
  cr_lf               | "\r\n"
  cr                  | "\r"
  vertical_tab        | "\u{b}"
  form_feed           | "\u{c}"
  next_line           | "\u{85}"
  line_separator      | "\u{2028}"
  paragraph_separator | "\u{2029}"
}

test "a chart has the same bars, or the same mistake in the same place, however its lines end" (
  tune: Tune,
) {
  var writer = Writer {}
  for part in tune { _ = writer.part(part) }
  text = "# A title\n{writer.text}\n{each("G", "G A B", "H7")}\n"
  for end in LineEnd.all { expect played(text.replace("\n", end.text)) == played(text) }
}

test "damaged text is refused or read, and never panics" (position: u8, damage: Text) {
  chart = "3/4 |: C6/9 | F / G7(b9) |1,2. % :|3. Bb/D || A :| x3"
  at = Int(position) % chart.size
  _ = order(chart[..at] + damage + chart[at + 1..])
}
