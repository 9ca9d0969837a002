// Reads chord symbols, such as Bbmaj7, F#m7b5 and C7(#9)/E.
must only panic explicitly

import scan { Scanner }
import ./pitch { Accidental, Degree, Letter, Name, PitchClass }

pub data Chord {
  symbol: Text,  // as it was typed
  root: Name,
  bass: Name?,           // the note after a slash
  tones: List<Degree>,   // the third, the fifth and the sixth or seventh, if it has them
  colors: List<Degree>,  // ninths, elevenths and thirteenths, which a bass only passes through
}

// Returns the note's degree if it's the root or one of the chord's tones.
pub fn Chord.degree_of(self, class: PitchClass) -> Degree? {
  if class == @root.class() { return :root }
  @tones.first_where(tone => @root.class_above(tone) == class)
}

// The note that belongs at the bottom of the chord.
pub fn Chord.bottom(self) -> Name { @bass else @root }

// The same kind of chord on another root and bass. The rest of its symbol stays as it was typed.
pub fn Chord.renamed(self, root: Name, bass: Name?) -> Chord {
  var scanner = scan.new(if @bass is none { @symbol[..] } else { @symbol.cut_last('/').0 })
  _ = read_name(edit scanner)
  slash = bass.map(name => "/{name.text()}") else ""
  var symbol = "{root.text()}{scanner.rest}{slash}"

  // Brackets keep a sign from running into the root, as in C(#11) and Bb(b9).
  if not has_root(symbol, root) { symbol = "{root.text()}({scanner.rest}){slash}" }
  Chord { symbol, root, bass, tones: @tones, colors: @colors }
}

fn has_root(symbol: Str, root: Name) -> Bool {
  var scanner = scan.new(symbol)
  read_name(edit scanner) == root
}

// A chord's notes above its root, while its symbol is being read.
data Stack {
  third: Degree? = :three,
  fifth: Degree? = :five,
  top: Degree? = none,
  colors: List<Degree> = [],
}

// An altered color replaces the plain one that the chord's number implied, as in C13b9.
fn Stack.add_color(edit self, degree: Degree) {
  @colors.retain(other => other.letters != degree.letters or other is not :two | :four | :six)
  @colors.push_unique(degree)
}

// A tone that the symbol spelled out stays in the scale when a later sign takes its place, so that
// Cm7sus4 is still minor. A major third and a perfect fifth were only assumed.
fn Stack.keep_as_color(edit self, tone: Degree?) {
  if tone is some(degree) and degree is not :three | :five { @colors.push_unique(degree) }
}

fn Stack.set_third(edit self, third: Degree?) {
  if @third != third { @keep_as_color(@third) }
  @third = third
}

fn Stack.set_fifth(edit self, fifth: Degree?) {
  if @fifth != fifth { @keep_as_color(@fifth) }
  @fifth = fifth
}

type Triad = major | minor | augmented | diminished | half_diminished

pub fn parse(symbol: Str) -> Chord? {
  plain = symbol.replace("♭", "b").replace("♯", "#").replace("6/9", "69")
  var scanner = scan.new(plain)
  root = try read_name(edit scanner)
  var stack = read_quality(edit scanner)
  while read_alteration(edit scanner, edit stack) {}
  bass: Name? = if scanner.eat("/") { try read_name(edit scanner) } else { none }
  if not scanner.is_at_end() { return none }

  tones = [stack.third, stack.fifth, stack.top].filter_map(tone => tone)
  Chord { symbol, root, bass, tones, colors: stack.colors }
}

// Reads a root or a bass, which is a letter and at most one sign.
fn read_name(edit scanner: Scanner) -> Name? {
  letter = try Letter.all.first_where(letter => scanner.rest.starts_with(letter.text))
  _ = scanner.eat(letter.text)
  accidental = read_accidental(edit scanner)

  // A double sign is refused, since Bbb6 could be B double flat, or Bb with a flat 6th.
  var ahead = copy scanner
  if accidental is not :natural and read_accidental(edit ahead) == accidental { return none }
  Name { letter, accidental }
}

fn read_accidental(edit scanner: Scanner) -> Accidental {
  if scanner.eat("b") or scanner.eat("♭") { return :flat }
  if scanner.eat("#") or scanner.eat("♯") { return :sharp }
  :natural
}

// Takes the first of the spellings that comes next. They're separated by spaces.
fn eat_any(edit scanner: Scanner, spellings: Str) -> Bool {
  for spelling in spellings.words() {
    if scanner.eat(spelling) { return true }
  }

  false
}

fn comes_next(scanner: Scanner, spellings: Str) -> Bool {
  var ahead = copy scanner
  eat_any(edit ahead, spellings)
}

fn read_triad(edit scanner: Scanner) -> Triad {
  if comes_next(scanner, "maj ma7 ma9 ma11 ma13 omit") { return :major }
  if eat_any(edit scanner, "min Min MIN mi Mi MI m - −") { return :minor }
  if eat_any(edit scanner, "aug +") { return :augmented }
  if eat_any(edit scanner, "dim o ° º") { return :diminished }
  if eat_any(edit scanner, "ø Ø h") { return :half_diminished }
  :major
}

// Takes a "maj", however it's spelled, with any bracket that opens before it.
fn eat_major(edit scanner: Scanner) -> Bool {
  var ahead = copy scanner
  _ = ahead.eat("(")

  // The a of "Madd9" belongs to the word after the M.
  spellings = if comes_next(ahead, "Madd Maug Malt") { "M" } else { "maj Maj MAJ Ma MA ma M" }
  if not eat_any(edit ahead, spellings) { return false }
  scanner = ahead
  true
}

fn eat_major_seven(edit scanner: Scanner) -> Bool {
  var ahead = copy scanner
  if not (eat_major(edit ahead) and ahead.eat("7")) { return false }
  scanner = ahead
  true
}

// Reads the triad and the number after it, as in m7, maj9, sus7 or dim.
fn read_quality(edit scanner: Scanner) -> Stack {
  is_suspended = comes_next(scanner, "sus7 sus9 sus11 sus13") and scanner.eat("sus")
  triad = read_triad(edit scanner)
  var stack = match triad {
    :major => Stack { third: if is_suspended { :four } else { :three } }
    :minor => Stack { third: :flat_three }
    :augmented => Stack { fifth: :sharp_five }
    :diminished => Stack { third: :flat_three, fifth: :flat_five }
    :half_diminished => Stack { third: :flat_three, fifth: :flat_five, top: :flat_seven }
  }

  // A triangle is a major seventh even with no number, as is the "maj" of "Cm(maj)". But "Cmaj" is
  // only a triad.
  has_triangle = eat_any(edit scanner, "Δ ∆ △ ^")
  is_major = has_triangle or eat_major(edit scanner)
  seventh: Degree = if is_major {
    :seven
  } else if triad is :diminished {
    :diminished_seven
  } else {
    :flat_seven
  }

  if scanner.eat("6") {
    stack.top = :six
    if scanner.eat("-9") { stack.colors = [:two] }  // This dash is the slash of 6/9, and no flat.
  } else if scanner.eat("7") {
    stack.top = seventh
  } else if scanner.eat("9") {
    stack.top = seventh
    stack.colors = [:two]
  } else if scanner.eat("11") {
    stack.top = seventh
    stack.colors = [:two, :four]
    if triad is :major and not is_major { stack.third = :four }  // C11 is played as C9sus4.
  } else if scanner.eat("13") {
    stack.top = seventh
    stack.colors = [:two, :six]
  } else if has_triangle or (is_major and stack.third == :flat_three) {
    stack.top = seventh
  } else if triad is :major and scanner.eat("5") {
    stack.third = none
  }

  // A minor 9th, 11th or 13th may name its seventh afterwards, as in Cm9(maj7).
  if triad is :minor
      and stack.top == :flat_seven
      and stack.colors.has(:two)
      and eat_major_seven(edit scanner) {
    stack.top = :seven
  }

  stack
}

table Color     | spellings: Str  | degree: Degree {
  flat_nine     | "b9 -9"         | :flat_two
  nine          | "add9 add2 9 2" | :two
  sharp_nine    | "#9 +9"         | :sharp_two
  eleven        | "add11 add4 11" | :four
  sharp_eleven  | "#11 +11 #4"    | :sharp_four
  flat_thirteen | "b13 -13 b6"    | :flat_six
  thirteen      | "add13 add6 13" | :six
}

// Reads one change to the chord, such as b9 or sus4. Returns false if none comes next.
fn read_alteration(edit scanner: Scanner, edit stack: Stack) -> Bool {
  if eat_any(edit scanner, "( ) ,") { return true }
  for color in Color.all {
    if eat_any(edit scanner, color.spellings) {
      stack.add_color(color.degree)
      return true
    }
  }

  if scanner.eat("sus2") {
    stack.set_third(:two)
  } else if eat_any(edit scanner, "sus4 sus") {
    stack.set_third(:four)
  } else if eat_any(edit scanner, "b5 -5") {
    stack.set_fifth(:flat_five)
  } else if eat_any(edit scanner, "#5 +5 + aug") {
    stack.set_fifth(:sharp_five)
  } else if eat_any(edit scanner, "no3 omit3") {
    // A suspended chord has no third already.
    if stack.third is some(:three | :flat_three) { stack.set_third(none) }
  } else if eat_any(edit scanner, "no5 omit5") {
    stack.set_fifth(none)
  } else if scanner.eat("alt") {
    stack.set_fifth(none)
    stack.top = stack.top else :flat_seven
    for degree in [Degree.flat_two, :sharp_two, :flat_five, :flat_six] { stack.add_color(degree) }
  } else {
    return false
  }

  true
}
