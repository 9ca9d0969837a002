// Splits a chart's text into chords, barlines and other signs.
must only panic explicitly

import scan { Scanner }
import ./chord { Chord }
import ./form { Count, Passes }

pub data Barline {
  repeats: Bool,        // ":|"
  times: Count?,        // ":| x3"
  is_double: Bool,      // "||" or "|]"
  opens: Bool,          // "|:"
  starts_ending: Bool,  // "|2.", whose number is the next sign, or comes after a meter
}

pub type Sign =
  | chord(Chord)
  | hold            // "/"
  | same_bar        // "%"
  | meter(Count)    // "3/4"
  | ending(Passes)  // "1." or "1,2."
  | barline(Barline)
  | line_end

pub data Token { sign: Sign, offset: Size }

const blank = ascii_set(" \t")
const word_end = ascii_set(" \t\n|:")

// Ends every line with an LF, whichever of Unicode's line ends it had.
pub fn with_plain_line_ends(text: Str) -> Text {
  var plain = text.replace("\r\n", "\n")
  for end in ["\r", "\u{b}", "\u{c}", "\u{85}", "\u{2028}", "\u{2029}"] {
    plain = plain.replace(end, "\n")
  }

  plain
}

// The text's lines have to end with an LF. The last token is always a line's end.
pub fn read(text: Str) -> List<Token> {
  var scanner = scan.new(text), tokens = List<Token>()
  _ = scanner.eat("\u{feff}")
  while not scanner.is_at_end() { read_line(edit scanner, edit tokens) }

  tokens
}

fn read_line(edit scanner: Scanner, edit tokens: List<Token>) {
  // Only a whole line can be a comment, so that "C7 #9" is an error and not a lost bar.
  scanner.skip_while(blank)
  if scanner.eat("#") { _ = scanner.eat_until('\n') }

  while scanner.peek_byte() is some(byte) and byte != '\n' {
    offset = scanner.offset()
    sign = if byte is '|' | ':' { read_barline(edit scanner) } else { read_word(edit scanner) }
    tokens.push(Token { sign, offset })
    scanner.skip_while(blank)
  }

  tokens.push(Token { sign: :line_end, offset: scanner.offset() })
  _ = scanner.eat("\n")
}

fn read_barline(edit scanner: Scanner) -> Sign {
  offset = scanner.offset()
  repeats = scanner.eat(":")
  if not scanner.eat("|") {
    fail scanner.error_at(offset, "a colon has to touch a barline")
  }

  is_double = scanner.eat("|") or scanner.eat("]")
  opens = scanner.eat(":")
  times = if repeats and not opens { read_times(edit scanner) } else { none }
  :barline(Barline { repeats, times, is_double, opens, starts_ending: ending_comes_next(scanner) })
}

fn ending_comes_next(scanner: Scanner) -> Bool {
  var ahead = copy scanner
  loop {
    ahead.skip_while(blank)
    word = ahead.eat_until_one_of(word_end)
    if parse_meter(word) is none { return parse_passes(word) is not none }
  }
}

fn read_times(edit scanner: Scanner) -> Count? {
  scanner.skip_while(blank)
  offset = scanner.offset()
  if not scanner.eat("x") { return none }
  parse_count(scanner.eat_until_one_of(word_end))
    else fail scanner.error_at(offset, "x needs the number of times to play, as in x3")
}

fn read_word(edit scanner: Scanner) -> Sign {
  offset = scanner.offset()
  word = scanner.eat_until_one_of(word_end)
  if word == "/" { return :hold }
  if word == "%" { return :same_bar }
  if word.get(0) is some(first) and first.is_digit() {
    if parse_meter(word) is some(meter) { return :meter(meter) }
    if parse_passes(word) is some(passes) { return :ending(passes) }
    fail scanner.error_at(
      offset,
      "'{word}' isn't an ending, such as 1., or a meter in quarter notes, such as 3/4",
    )
  }

  :chord(chord.parse(word) else fail scanner.error_at(offset, "'{word}' isn't a chord"))
}

fn parse_meter(word: Str) -> Count? { parse_count(try word.strip_suffix("/4")) }

fn parse_passes(word: Str) -> Passes? {
  var passes = List<Count>()
  for digits in (try word.strip_suffix(".")).split(',') { passes.push(try parse_count(digits)) }
  passes
}

fn parse_count(digits: Str) -> Count? { Count.of(try digits.parse_digits(10)) }
