// Reads chord symbols, such as Bbmaj7, F#m7b5 and C7(#9)/E.
must only panic explicitly

import scan { Scanner }
import ./pitch { Accidental, Degree, Letter, Name, PitchClass }

pub data Chord {
  symbol: Text,  // as it was typed
  root: Name,
  bass: Name?,           // the note after a slash
  tones: List<Degree>,   // the third, the fifth and the sixth or seventh, if it has them
  colors: List<Degree>,  // ninths, elevenths and thirteenths, which a bass only passes through
}

// Returns the note's degree if it's the root or one of the chord's tones.
pub fn Chord.degree_of(self, class: PitchClass) -> Degree? {
  if class == @root.class() { return :root }
  @tones.first_where(tone => @root.class_above(tone) == class)
}

// The note that belongs at the bottom of the chord.
pub fn Chord.bottom(self) -> Name { @bass else @root }

// The same kind of chord on another root and bass. The rest of its symbol stays as it was typed.
pub fn Chord.renamed(self, root: Name, bass: Name?) -> Chord {
  var scanner = scan.new(if @bass is none { @symbol[..] } else { @symbol.cut_last('/').0 })
  _ = read_name(edit scanner)
  slash = bass.map(name => "/{name.text()}") else ""
  var symbol = "{root.text()}{scanner.rest}{slash}"

  // Brackets keep a sign from running into the root, as in C(#11) and Bb(b9).
  if not has_root(symbol, root) { symbol = "{root.text()}({scanner.rest}){slash}" }
  Chord { symbol, root, bass, tones: @tones, colors: @colors }
}

fn has_root(symbol: Str, root: Name) -> Bool {
  var scanner = scan.new(symbol)
  read_name(edit scanner) == root
}

// A chord's notes above its root, while its symbol is being read.
data Stack {
  third: Degree? = :three,
  fifth: Degree? = :five,
  top: Degree? = none,
  colors: List<Degree> = [],
}

// An altered color replaces the plain one that the chord's number implied, as in C13b9.
fn Stack.add_color(edit self, degree: Degree) {
  @colors.retain(other => other.letters != degree.letters or other is not :two | :four | :six)
  @colors.push_unique(degree)
}

// A tone that the symbol spelled out stays in the scale when a later sign takes its place, so that
// Cm7sus4 is still minor. A major third and a perfect fifth were only assumed.
fn Stack.keep_as_color(edit self, tone: Degree?) {
  if tone is some(degree) and degree is not :three | :five { @colors.push_unique(degree) }
}

fn Stack.set_third(edit self, third: Degree?) {
  if @third != third { @keep_as_color(@third) }
  @third = third
}

fn Stack.set_fifth(edit self, fifth: Degree?) {
  if @fifth != fifth { @keep_as_color(@fifth) }
  @fifth = fifth
}

pub fn parse(symbol: Str) -> Chord? {
  // The slash of 6/9 would be taken for a bass note's. Without it, the 9 is read as an added note.
  plain = symbol.replace("♭", "b").replace("♯", "#").replace("6/9", "69")
  var scanner = scan.new(plain)
  root = try read_name(edit scanner)
  var stack = read_quality(edit scanner)
  while read_alteration(edit scanner, edit stack) {}
  bass: Name? = if scanner.eat("/") { try read_name(edit scanner) } else { none }
  if not scanner.is_at_end() { return none }

  tones = [stack.third, stack.fifth, stack.top].filter_map(tone => tone)
  Chord { symbol, root, bass, tones, colors: stack.colors }
}

// Reads a root or a bass, which is a letter and at most one sign.
fn read_name(edit scanner: Scanner) -> Name? {
  letter = try Letter.all.first_where(letter => scanner.rest.starts_with(letter.text))
  _ = scanner.eat(letter.text)
  accidental = read_accidental(edit scanner)

  // A double sign is refused, since Bbb6 could be B double flat, or Bb with a flat 6th.
  var ahead = copy scanner
  if accidental is not :natural and read_accidental(edit ahead) == accidental { return none }
  Name { letter, accidental }
}

fn read_accidental(edit scanner: Scanner) -> Accidental {
  if scanner.eat("b") or scanner.eat("♭") { return :flat }
  if scanner.eat("#") or scanner.eat("♯") { return :sharp }
  :natural
}

// Takes the first of the spellings that comes next. They're separated by spaces.
fn eat_any(edit scanner: Scanner, spellings: Str) -> Bool {
  for spelling in spellings.words() {
    if scanner.eat(spelling) { return true }
  }

  false
}

fn comes_next(scanner: Scanner, spellings: Str) -> Bool {
  var ahead = copy scanner
  eat_any(edit ahead, spellings)
}

// The 7th is the one that a 7, 9, 11 or 13 adds, unless it's marked as major.
table Triad       | third: Degree | fifth: Degree | seventh: Degree {
  major           | :three        | :five         | :flat_seven
  suspended       | :four         | :five         | :flat_seven
  minor           | :flat_three   | :five         | :flat_seven
  augmented       | :three        | :sharp_five   | :flat_seven
  diminished      | :flat_three   | :flat_five    | :diminished_seven
  half_diminished | :flat_three   | :flat_five    | :flat_seven
}

// These begin with the m of a minor chord or the o of a diminished one, but are neither. A "ma"
// only counts before its number, since Cmadd9 is minor.
const triad_lookalikes = "maj ma7 ma9 ma11 ma13 omit"

fn read_triad(edit scanner: Scanner) -> Triad {
  if comes_next(scanner, triad_lookalikes) { return :major }
  if eat_any(edit scanner, "min Min MIN mi Mi MI m - −") { return :minor }
  if eat_any(edit scanner, "aug +") { return :augmented }
  if eat_any(edit scanner, "dim o ° º") { return :diminished }
  if eat_any(edit scanner, "ø Ø h") { return :half_diminished }

  // A sus only stands for the triad if the chord's number follows it. Any other is an alteration.
  if comes_next(scanner, "sus7 sus9 sus11 sus13") and scanner.eat("sus") { return :suspended }
  :major
}

// How a symbol marks its 7th as major.
type MajorMark = triangle | word

fn read_major_mark(edit scanner: Scanner) -> MajorMark? {
  if eat_any(edit scanner, "Δ ∆ △ ^") { return :triangle }
  if eat_major(edit scanner) { :word } else { none }
}

// Takes a "maj", however it's spelled, with any bracket that opens before it.
fn eat_major(edit scanner: Scanner) -> Bool {
  var ahead = copy scanner
  _ = ahead.eat("(")

  // The a of "Madd9" belongs to the word after the M.
  spellings = if comes_next(ahead, "Madd Maug Malt") { "M" } else { "maj Maj MAJ Ma MA ma M" }
  if not eat_any(edit ahead, spellings) { return false }
  scanner = ahead
  true
}

// The number after the triad. The dash of 6-9 is the slash of 6/9, and not a flat.
table Number | text: Str | colors: List<Degree> {
  six_nine   | "6-9"     | [:two]
  six        | "6"       | []
  seven      | "7"       | []
  nine       | "9"       | [:two]
  eleven     | "11"      | [:two, :four]
  thirteen   | "13"      | [:two, :six]
}

fn read_number(edit scanner: Scanner) -> Number? {
  for number in Number.all {
    if scanner.eat(number.text) { return number }
  }

  none
}

// Reads the triad and the number after it, as in m7, maj9, sus7 or dim.
fn read_quality(edit scanner: Scanner) -> Stack {
  triad = read_triad(edit scanner)
  mark = read_major_mark(edit scanner)
  number = read_number(edit scanner) else return read_unnumbered(edit scanner, triad, mark)
  is_major = mark is not none or eat_late_major(edit scanner, triad, number)
  Stack {
    third: played_third(triad, number, is_major),
    fifth: triad.fifth,
    top: if number is :six | :six_nine { :six } else if is_major { :seven } else { triad.seventh },
    colors: number.colors,
  }
}

// A minor 9th, 11th or 13th may mark its 7th as major after the number, as in Cm9(maj7).
fn eat_late_major(edit scanner: Scanner, triad: Triad, number: Number) -> Bool {
  if triad is not :minor or number is not :nine | :eleven | :thirteen { return false }
  var ahead = copy scanner
  if not (eat_major(edit ahead) and ahead.eat("7")) { return false }
  scanner = ahead
  true
}

// C11 is played as C9sus4, but Cmaj11 and Cm11 keep their thirds.
fn played_third(triad: Triad, number: Number, is_major: Bool) -> Degree {
  if triad is :major and number is :eleven and not is_major { :four } else { triad.third }
}

// Finishes a chord that has none of those numbers, though it may be a bare fifth, as C5 is.
fn read_unnumbered(edit scanner: Scanner, triad: Triad, mark: MajorMark?) -> Stack {
  plain = Stack { third: triad.third, fifth: triad.fifth }

  // A triangle is a major 7th even with no number, as is the "maj" of "Cm(maj)". But "Cmaj" is only
  // a triad.
  if mark == :triangle or (mark == :word and triad.third is :flat_three) {
    return Stack { ..plain, top: :seven }
  }

  if triad is :half_diminished { return Stack { ..plain, top: triad.seventh } }
  if triad is :major and scanner.eat("5") { return Stack { ..plain, third: none } }
  plain
}

table Color     | spellings: Str  | degree: Degree {
  flat_nine     | "b9 -9"         | :flat_two
  nine          | "add9 add2 9 2" | :two
  sharp_nine    | "#9 +9"         | :sharp_two
  eleven        | "add11 add4 11" | :four
  sharp_eleven  | "#11 +11 #4"    | :sharp_four
  flat_thirteen | "b13 -13 b6"    | :flat_six
  thirteen      | "add13 add6 13" | :six
}

// Reads one change to the chord, such as b9 or sus4. Returns false if none comes next.
fn read_alteration(edit scanner: Scanner, edit stack: Stack) -> Bool {
  if eat_any(edit scanner, "( ) ,") { return true }
  for color in Color.all {
    if eat_any(edit scanner, color.spellings) {
      stack.add_color(color.degree)
      return true
    }
  }

  if scanner.eat("sus2") {
    stack.set_third(:two)
  } else if eat_any(edit scanner, "sus4 sus") {
    stack.set_third(:four)
  } else if eat_any(edit scanner, "b5 -5") {
    stack.set_fifth(:flat_five)
  } else if eat_any(edit scanner, "#5 +5 + aug") {
    stack.set_fifth(:sharp_five)
  } else if eat_any(edit scanner, "no3 omit3") {
    // A suspended chord has no third already.
    if stack.third is some(:three | :flat_three) { stack.set_third(none) }
  } else if eat_any(edit scanner, "no5 omit5") {
    stack.set_fifth(none)
  } else if scanner.eat("alt") {
    stack.set_fifth(none)
    stack.top = stack.top else :flat_seven
    for degree in [Degree.flat_two, :sharp_two, :flat_five, :flat_six] { stack.add_color(degree) }
  } else {
    return false
  }

  true
}
