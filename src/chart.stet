// Reads a chord chart. Whatever could be played in two ways is refused, with its line and column.
must only panic explicitly

import scan { Scanner }
import ./chord { Chord }
import ./form { Bar, Count, Ending, Passes, Section, Slot }
import ./tokens { Barline, Sign, Token }

// What's wrong with the sign that's being read.
type Mistake { message: Text }

fn mistake(message: Str) -> Mistake { Mistake { message } }

// What a bar follows on from.
data Lead {
  bar: Bar? = none,  // which % and / refer to
  meter: Count = 4,  // which holds unless the bar has its own
}

// Gathers the signs between two barlines into a bar.
type BarReader {
  count: Size = 0,
  lead: Lead = Lead {},
  meter: Count? = none,
  slots: List<Slot> = [],
  is_copy: Bool = false,
}
  claim form.holds_match(@slots)

const copy_is_alone = "% stands for a whole bar, so it can't share one"

fn BarReader.is_empty(self) -> Bool { @slots.is_empty() }

fn BarReader.set_meter(edit self, meter: Count) {
  if not @is_empty() or @meter is not none { fail mistake("a meter goes at the start of a bar") }
  @meter = meter
}

fn BarReader.add(edit self, take slot: Slot) {
  proved require not slot.is_held
    or @slots.is_empty()
    or @slots[@slots.size - 1].chord == slot.chord

  if @is_copy { fail mistake(copy_is_alone) }
  @slots.push(slot)
}

fn BarReader.hold(edit self) {
  before = @slots.last() else @lead.bar?.slots.last()
  held = before else fail mistake("there's no chord before this / to hold")
  @add(Slot { chord: held.chord, is_held: true })
}

fn BarReader.copy_previous(edit self) {
  if not @is_empty() { fail mistake(copy_is_alone) }
  previous = @lead.bar else fail mistake("there's no bar before this % to copy")
  @slots = previous.slots
  @is_copy = true
}

// Returns none if no chord has been read since the last bar.
fn BarReader.finish(edit self) -> Bar? {
  if @is_empty() { return none }
  meter = @meter else @lead.meter
  if meter % @slots.size != 0 {
    fail mistake(
      "this bar's {meter.with_noun("beat", "beats")} can't be split evenly in {@slots.size}: write a chord or a / for each beat"
    )
  }

  number = Size.of(@count + 1) else panic("a chart has fewer bars than bytes")
  bar = Bar { number, meter, slots: @slots }
  self = BarReader { count: number, lead: Lead { bar, meter } }
  bar
}

// What this line has had since its last barline, apart from chords.
data Gap { after: Barline, has_meter: Bool = false }

// Whether a gap with no chords is a bar that was left blank, if this barline ends it.
fn Gap.is_blank_bar(self, next: Barline) -> Bool {
  closes = (@after.repeats or @after.is_double) and not @after.opens

  // A meter may stand by itself where a section ends, or a repeat begins.
  if @has_meter { return not closes and not next.opens }
  if not closes or @after.starts_ending { return true }

  // After ":|", "||" or "|]", there's only room for a count, or for the start of what comes next.
  starts_next = (next.opens or next.starts_ending) and not next.repeats
  @after.times is none and not starts_next
}

// Where the next bar goes.
type Place =
  | in_plain_bars  // which a ":|" may yet repeat
  | in_repeat      // after "|:"
  | in_ending
  | between_endings

const ending_is_due = "an ending that goes back with :| has to be followed by the next ending"

type ChartReader {
  bar_reader: BarReader = BarReader {},
  place: Place = :in_plain_bars,
  body: List<Bar> = [],  // of the section that's being read
  endings: List<Ending> = [],
  sections: List<Section> = [],
  before_endings: Lead = Lead {},
  gap: Gap? = none,
}
  claim if @place is :in_ending | :between_endings { @body.size > 0 and @endings.size > 0 }

fn ChartReader.read(edit self, take sign: Sign) {
  match sign {
    :chord(chord) => @bar_reader.add(Slot { chord, is_held: false })
    :hold => @bar_reader.hold()
    :same_bar => @bar_reader.copy_previous()
    :meter(meter) => {
      @bar_reader.set_meter(meter)
      if edit @gap is some(gap) { gap.has_meter = true }
    }
    :ending(passes) => @start_ending(passes)
    :barline(barline) => @read_barline(barline)
    :line_end => {
      @end_bar()
      @gap = none
    }
  }
}

fn ChartReader.end_bar(edit self) {
  bar = @bar_reader.finish() else return
  match @place {
    :in_plain_bars | :in_repeat => @body.push(bar)
    :in_ending => @endings[@endings.size - 1].bars.push(bar)
    :between_endings => fail mistake(ending_is_due)
  }
}

fn ChartReader.read_barline(edit self, barline: Barline) {
  if @bar_reader.is_empty() and @gap is some(gap) and gap.is_blank_bar(barline) {
    fail mistake("this bar is empty: write % to play the one before it again")
  }

  @end_bar()
  if barline.repeats {
    @go_back(barline.times)
  } else if barline.is_double and @place is :in_ending {
    @end_section()
  }

  if barline.opens {
    if @place is :in_repeat { fail mistake("a repeat can't start inside another") }
    @end_section()
    @place = :in_repeat
  }

  @gap = Gap { after: barline }
}

// Reads a ":|".
fn ChartReader.go_back(edit self, times: Count?) {
  match @place {
    :in_plain_bars | :in_repeat => {
      if @body.is_empty() { fail mistake("there are no bars to repeat") }
      @keep_section(Section.new(@body, times else 2))
    }
    :in_ending => {
      if times is not none {
        fail mistake("the endings' numbers already say how often to repeat")
      }

      @place = :between_endings
    }
    :between_endings => fail mistake(ending_is_due)
  }
}

fn ChartReader.start_ending(edit self, take passes: Passes) {
  if not @bar_reader.is_empty() {
    fail mistake("an ending's number goes at the start of a bar")
  }

  match @place {
    :in_plain_bars | :in_repeat => {
      if @body.is_empty() {
        fail mistake("this repeat has no bar before its first ending: look for an extra :| or |:")
      }

      // A meter that's ahead of the first ending's number is for every ending.
      if @bar_reader.meter.take() is some(meter) { @bar_reader.lead.meter = meter }
      @before_endings = @bar_reader.lead
    }
    :in_ending => fail mistake("the ending before this one needs a :|")
    // A later ending follows the bar that's played before it, and not the one that's written there.
    :between_endings => @bar_reader.lead = @before_endings
  }

  @endings.push(Ending { passes, bars: [] })
  @place = :in_ending
}

// Ends the section without a ":|".
fn ChartReader.end_section(edit self) {
  match @place {
    :in_plain_bars => if not @body.is_empty() { @keep_section(Section.new(@body, 1)) }
    :in_repeat => fail mistake("a repeat was opened with |: and never closed with :|")
    :in_ending => @keep_section(Section.new(@body, count_passes(@endings), @endings))
    :between_endings => fail mistake(ending_is_due)
  }
}

fn ChartReader.keep_section(edit self, take section: Section) {
  @sections.push(section)
  @body = []
  @endings = []
  @place = :in_plain_bars
}

// Each pass needs exactly one ending, and only the last pass may leave the repeat.
fn count_passes(endings: [Ending]) -> Count {
  proved require endings.size > 0
  claim if succeeds { form.take_turns(endings, result) }

  if endings.any(ending => ending.bars.is_empty()) { fail mistake("an ending has no bars") }
  passes = endings.flat_map(ending => ending.passes).sorted()
  for index, pass in passes {
    // The sorted passes count up from 1, with no gap and none twice.
    invariant every done in 0..index { passes[done] == done + 1 }

    if pass <= index { fail mistake("ending {pass} is written twice") }
    if pass > index + 1 { fail mistake("ending {index + 1} is missing") }
  }

  times = passes[passes.size - 1]
  prove every pass in 1..times + 1 {
    endings.count(ending => form.is_written_for(ending, pass)) == 1
  } by {
    counted_once(passes, pass)
    written_once(endings, pass)
  }

  last = endings[endings.size - 1]
  if times == 1 or last.passes != [times] {
    fail mistake(
      "ending {last.passes.min() else panic("an ending has a number")} needs a :|, and a last ending after it"
    )
  }

  times
}

// A list that counts up from 1 has each of its numbers once.
proof fn counted_once(passes: [Count], pass: Int) {
  require every at, number in passes { number == at + 1 }
  claim passes.count(number => number == pass) == if 1 <= pass <= passes.size { 1 } else { 0 }
}

// A pass that's mentioned just once has just one ending.
proof fn written_once(endings: [Ending], pass: Int) {
  spec mentions = endings.flat_map(ending => ending.passes).count(number => number == pass)
  claim if mentions <= 1 {
    endings.count(ending => form.is_written_for(ending, pass)) == mentions
  }
}

// A letter that's alone on its line may be a section's label, if any barline comes after it.
fn refuse_labels(all: [Token], scanner: Scanner) {
  last_barline = all.find_last_where(token => token.sign is :barline(_)) else return
  for at, token in all[..last_barline] {
    :chord(chord) = token.sign else continue
    is_alone = (at == 0 or all[at - 1].sign is :line_end) and all[at + 1].sign is :line_end
    if is_alone and is_bare_letter(chord) {
      fail scanner.error_at(
        token.offset,
        "this letter could be a label or a chord: write # {chord.symbol} for a label, or | {chord.symbol} | for a bar",
      )
    }
  }
}

// Every symbol begins with its root's letter, so one of a single byte has nothing else.
fn is_bare_letter(chord: Chord) -> Bool { chord.symbol.size == 1 }

pub fn parse(typed: Str) -> List<Section> {
  text = tokens.with_plain_line_ends(typed)
  scanner = scan.new(text)
  all = tokens.read(text)
  refuse_labels(all, scanner)

  var reader = ChartReader {}
  for token in all {
    reader.read(token.sign) catch e { fail scanner.error_at(token.offset, e.message) }
  }

  reader.end_section() catch e { fail scanner.error_at(text.trim_end().size, e.message) }
  if reader.sections.is_empty() { fail scanner.error_at(0, "the chart has no chords") }
  reader.sections
}
