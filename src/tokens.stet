// Splits a chart's text into chords, barlines and other signs.
import scan { Scanner }
import ./chord { Chord }
import ./form { Count }

pub type Sign =
  | chord(Chord)
  | hold          // "/"
  | same_bar      // "%"
  | meter(Count)  // "3/4"
  | barline
  | line_end

pub data Token { sign: Sign, offset: Size }

const blank = ascii_set(" \t\r")
const word_end = ascii_set(" \t\r\n|:")

// The last token is always a line's end.
pub fn read(text: Str) -> List<Token> {
  var scanner = scan.new(text), tokens = List<Token>()
  _ = scanner.eat("\u{feff}")
  while not scanner.is_at_end() { read_line(edit scanner, edit tokens) }

  tokens
}

fn read_line(edit scanner: Scanner, edit tokens: List<Token>) {
  // Only a whole line can be a comment, so that "C7 #9" is an error and not a lost bar.
  scanner.skip_while(blank)
  if scanner.eat("#") { _ = scanner.eat_until('\n') }

  while scanner.peek_byte() is some(byte) and byte != '\n' {
    offset = scanner.offset()
    sign = if byte is '|' | ':' { read_barline(edit scanner) } else { read_word(edit scanner) }
    tokens.push(Token { sign, offset })
    scanner.skip_while(blank)
  }

  tokens.push(Token { sign: :line_end, offset: scanner.offset() })
  _ = scanner.eat("\n")
}

fn read_barline(edit scanner: Scanner) -> Sign {
  if not scanner.eat("|") { fail scanner.error("a colon has to touch a barline") }
  :barline
}

fn read_word(edit scanner: Scanner) -> Sign {
  offset = scanner.offset()
  word = scanner.eat_until_one_of(word_end)
  if word == "/" { return :hold }
  if word == "%" { return :same_bar }
  if word[0].is_digit() {
    return :meter(
      parse_meter(word)
        else fail scanner.error_at(offset, "'{word}' isn't a meter in quarter notes, such as 3/4")
    )
  }

  :chord(chord.parse(word) else fail scanner.error_at(offset, "'{word}' isn't a chord"))
}

fn parse_meter(word: Str) -> Count? { parse_count(try word.strip_suffix("/4")) }

fn parse_count(digits: Str) -> Count? { Count.of(try digits.parse_digits(10)) }
