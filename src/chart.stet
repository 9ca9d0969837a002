// Reads a chord chart. Whatever could be played in two ways is refused, with its line and column.
import scan
import ./form { Bar, Count, Slot }
import ./tokens { Sign }

// What's wrong with the sign that's being read.
type Mistake { message: Text }

fn mistake(message: Str) -> Mistake { Mistake { message } }

// Gathers the signs between two barlines into a bar.
type BarReader {
  count: Int = 0,
  previous: Bar? = none,  // the bar that this one takes its meter from, and that % and / refer to
  meter: Count? = none,
  slots: List<Slot> = [],
  is_copy: Bool = false,
}

const copy_is_alone = "% stands for a whole bar, so it can't share one"

fn BarReader.is_empty(self) -> Bool { @slots.is_empty() }

fn BarReader.set_meter(edit self, meter: Count) {
  if not @is_empty() or @meter is not none { fail mistake("a meter goes at the start of a bar") }
  @meter = meter
}

fn BarReader.add(edit self, take slot: Slot) {
  if @is_copy { fail mistake(copy_is_alone) }
  @slots.push(slot)
}

fn BarReader.hold(edit self) {
  before = @slots.last() else @previous?.slots.last()
  held = before else fail mistake("there's no chord before this / to hold")
  @add(Slot { chord: held.chord, is_held: true })
}

fn BarReader.copy_previous(edit self) {
  if not @is_empty() { fail mistake(copy_is_alone) }
  previous = @previous else fail mistake("there's no bar before this % to copy")
  @slots = previous.slots
  @is_copy = true
}

// Returns none if no chord has been read since the last bar.
fn BarReader.finish(edit self) -> Bar? {
  if @is_empty() { return none }
  meter = @meter else @previous?.meter else 4
  if meter % @slots.size != 0 {
    fail mistake(
      "this bar's {meter.with_noun("beat", "beats")} can't be split evenly in {@slots.size}: write a chord or a / for each beat"
    )
  }

  bar = Bar { number: @count + 1, meter, slots: @slots }
  self = BarReader { count: bar.number, previous: bar }
  bar
}

type ChartReader {
  bar: BarReader = BarReader {},
  bars: List<Bar> = [],
  expects_bar: Bool = false,  // whether a barline on this line has begun a bar
}

fn ChartReader.read(edit self, take sign: Sign) {
  match sign {
    :chord(chord) => @bar.add(Slot { chord, is_held: false })
    :hold => @bar.hold()
    :same_bar => @bar.copy_previous()
    :meter(meter) => @bar.set_meter(meter)
    :barline => {
      if @expects_bar and @bar.is_empty() {
        fail mistake("this bar is empty: write % to play the one before it again")
      }

      @end_bar()
      @expects_bar = true
    }
    :line_end => {
      @end_bar()
      @expects_bar = false
    }
  }
}

fn ChartReader.end_bar(edit self) {
  if @bar.finish() is some(bar) { @bars.push(bar) }
}

pub fn parse(text: Str) -> List<Bar> {
  scanner = scan.new(text)
  var reader = ChartReader {}
  for token in tokens.read(text) {
    reader.read(token.sign) catch e { fail scanner.error_at(token.offset, e.message) }
  }

  if reader.bars.is_empty() { fail scanner.error_at(0, "the chart has no chords") }
  reader.bars
}
