// A tune's bars, repeats and endings, and the beats that they're played as.
import ./chord { Chord }

// A number of beats, passes or choruses. A WAV file can't hold a million beats at any tempo.
pub type Count = Int where 1 <= it <= 1_000_000

// An equal share of a bar. A held slot carries on the chord before it.
pub data Slot { chord: Chord, is_held: Bool }

pub data Bar {
  number: Int,   // its place in the written chart, from 1
  meter: Count,  // how many beats it has
  slots: List<Slot>,
} where slots.size > 0 and meter % slots.size == 0 and holds_match(slots)

pub fn holds_match(slots: [Slot]) -> Bool {
  every at in 1..slots.size {
    not slots[at].is_held or slots[at].chord == slots[at - 1].chord
  }
}

pub type Passes = List<Count> where it.size > 0

pub data Ending { passes: Passes, bars: List<Bar> }

// Bars that are played `times` times over, each time followed by the ending for that pass.
pub type Section {
  pub readonly body: List<Bar>,
  pub readonly times: Count,
  pub readonly endings: List<Ending>,
}
  // Every pass has a bar before its ending, so no two endings are played in a row.
  claim @body.size > 0
  claim @endings.is_empty() or take_turns(@endings, @times)

// Each pass has exactly one ending, and each ending has bars, and is only for passes that are
// played.
pub spec fn take_turns(endings: [Ending], times: Int) -> Bool {
  (every pass in 1..times + 1 { endings.count(ending => is_written_for(ending, pass)) == 1 })
    and every ending in endings {
      ending.bars.size > 0 and every pass in ending.passes { pass <= times }
    }
}

pub spec fn is_written_for(ending: Ending, pass: Int) -> Bool {
  any number in ending.passes { number == pass }
}

pub fn Section.new(take body: List<Bar>, times: Count, take endings: List<Ending> = []) -> Section {
  proved require body.size > 0
  proved require endings.is_empty() or take_turns(endings, times)

  Section { body, times, endings }
}

pub data Beat {
  bar: Int,       // the number of the written bar
  number: Count,  // its place in that bar, from 1
  meter: Count,
  chord: Chord,
  starts_chord: Bool,  // A chord that's held over a barline starts again there.
}

// Whether it starts a slash chord, and so has to be that chord's written bass.
pub fn Beat.starts_on_bass(self) -> Bool { @starts_chord and @chord.bass is not none }

fn Bar.beat(self, index: Int) -> Beat {
  require 0 <= index < @meter

  beats_per_slot = @meter / @slots.size
  slot = @slots[index / beats_per_slot]
  starts_chord = index == 0 or (index % beats_per_slot == 0 and not slot.is_held)
  Beat { bar: @number, number: index + 1, meter: @meter, chord: slot.chord, starts_chord }
}

pub fn Bar.beats(self) -> List<Beat> {
  // A bar has exactly its number of beats, counted from 1.
  claim result.size == @meter
  claim every index, beat in result {
    beat.bar == @number and beat.number == index + 1 and beat.meter == @meter
  }

  // Every chord that's written gets a beat to start on, at the start of its share of the bar.
  claim every index, slot in @slots {
    beat = result[index * (@meter / @slots.size)]
    beat.chord == slot.chord and (slot.is_held or beat.starts_chord)
  }

  // The chord lasts for all of its share, and only starts once there.
  claim every index, slot in @slots {
    share = @meter / @slots.size
    every at in index * share..(index + 1) * share {
      result[at].chord == slot.chord
        and result[at].starts_chord == (at == 0 or (at == index * share and not slot.is_held))
    }
  }

  // Every downbeat starts a chord, and so does every beat on which the chord changes.
  claim result[0].starts_chord
  claim every at in 1..result.size {
    result[at].starts_chord or result[at].chord == result[at - 1].chord
  }

  List.filled_by(@meter, index => @beat(index))
}

fn Ending.is_for(self, pass: Int) -> Bool { @passes.any(number => number == pass) }

spec fn pass_through(section: Section, pass: Int) -> [Bar] {
  section.body + section.endings.flat_map(ending => if is_written_for(ending, pass) {
    ending.bars[..]
  } else {
    []
  })
}

spec fn all_passes(section: Section) -> [Bar] {
  range_list(1, section.times + 1).flat_map(pass => pass_through(section, pass))
}

fn Section.pass(self, pass: Int) -> List<Bar> {
  claim result == pass_through(self, pass)
  claim every ending in @endings {
    if is_written_for(ending, pass) {
      every bar in ending.bars { result.has(bar) }
    }
  }

  // A pass is the body and then one ending, its own, unless the section has no endings at all.
  claim if @endings.is_empty() {
    result == @body
  } else if 1 <= pass <= @times {
    any ending in @endings {
      is_written_for(ending, pass) and result == @body + ending.bars
    }
  }

  var bars = @body
  for at, ending in @endings {
    invariant bars
      == @body + @endings[..at].flat_map(done => if is_written_for(done, pass) {
        done.bars[..]
      } else {
        []
      })

    invariant if @endings[..at].count(done => is_written_for(done, pass)) == 1 {
      any done in @endings[..at] { is_written_for(done, pass) and bars == @body + done.bars }
    }

    if ending.is_for(pass) { bars.extend(ending.bars) }
  }

  bars
}

fn Section.unfold(self) -> List<Bar> {
  claim result == all_passes(self)
  claim every ending in @endings {
    every bar in ending.bars { result.has(bar) }
  }

  var bars = List<Bar>()
  for pass in 1..@times + 1 {
    invariant every ending in @endings {
      if ending.passes[0] < pass {
        every bar in ending.bars { bars.has(bar) }
      }
    }

    bars.append(@pass(pass))
  }

  bars
}

// Lists the bars of one chorus, in the order that they're played.
pub fn unfold(sections: [Section]) -> List<Bar> {
  claim result == sections.flat_map(section => all_passes(section))

  // No bar is lost, whether it's in a section's body or in one of its endings.
  claim every section in sections {
    every bar in section.body { result.has(bar) }
  }

  claim every section in sections {
    every ending in section.endings {
      every bar in ending.bars { result.has(bar) }
    }
  }

  var bars = List<Bar>()
  for section in sections { bars.append(section.unfold()) }
  bars
}

// How many beats come before the bar in that place.
pub spec fn downbeat(bars: [Bar], place: Int) -> Int { bars[..place].sum(bar => bar.meter) }

// Whether that bar's beats come straight after those of the bars before it, and open on its first
// chord.
pub spec fn is_laid_out(bars: [Bar], place: Int, all: [Beat]) -> Bool {
  bar = bars.get(place) else return false
  start = downbeat(bars, place)
  0 <= start
    and start + bar.meter <= all.size
    and all[start].starts_chord
    and all[start].chord == bar.slots[0].chord
    and every at in start..start + bar.meter {
      all[at].number == at - start + 1 and all[at].meter == bar.meter
    }
}

// Lists the beats of one chorus.
pub fn beats(sections: [Section]) -> List<Beat> {
  claim result.size == unfold(sections).sum(bar => bar.meter)
  claim result == unfold(sections).flat_map(bar => bar.beats())

  claim every place in 0..unfold(sections).size { is_laid_out(unfold(sections), place, result) }

  var all = List<Beat>()
  for bar in unfold(sections) { all.append(bar.beats()) }
  all
}

fn length(bars: [Bar]) -> i128 { bars.sum(bar => i128(bar.meter)) }

// Counts a chorus's beats without listing them, since a few repeat signs can ask for billions.
pub fn beat_count(sections: [Section]) -> i128 {
  sections.sum(
    section => length(section.body) * section.times
      + section.endings.sum(ending => length(ending.bars) * ending.passes.size)
  )
}
