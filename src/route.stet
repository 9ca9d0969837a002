// Finds the cheapest way through a stretch of beats, by the Viterbi algorithm. For each beat, and
// each pair of pitches on it and the next, it keeps the cost of the best line that leads there.
import ./note { Note, Room }
import ./pitch { Pitch }
import ./scale { Context }
import ./taste { Wish }

const pitch_count = pitch.highest - pitch.lowest + 1

// Indexed by the next beat's pitch and then by this one's, both counted from the lowest.
type Grid = [[F64; pitch_count]; pitch_count]

pub type Routes { first: Size, wishes: List<Wish>, grids: List<Grid> }

// Searches the beats from `first` on, which have one wish each.
pub fn search(contexts: [Context], rooms: [Room], first: Size, take wishes: List<Wish>) -> Routes {
  proved require rooms.size == contexts.size
  proved require every at, here in contexts { note.has_note(here.beat, rooms[at]) }

  var routes = Routes { first, wishes, grids: [] }
  for at in first..first + routes.wishes.size - 1 {
    var grid: Grid = [[F64.infinity(); pitch_count]; pitch_count]
    for next in rooms[at + 1].floor..=pitch.highest {
      for option in note.options(contexts[at], contexts[at + 1].beat, Pitch(next), rooms[at]) {
        grid[next - pitch.lowest][option.pitch - pitch.lowest] =
          routes.cost_through(at, option, Pitch(next))
      }
    }

    routes.grids.push(grid)
  }

  routes
}

// The cost of the best line that plays this note and goes on to `next`.
fn Routes.cost_through(self, at: Size, note: Note, next: Pitch?) -> F64 {
  wish = @wishes[at - @first]
  own = wish.note_cost(note) + (next.map(to => wish.move_cost(note.pitch, to)) else 0.0)
  if at == @first { return own }

  var best = F64.infinity()
  for index, so_far in @grids[at - @first - 1][note.pitch - pitch.lowest] {
    if so_far >= best { continue }
    turn = next.map(to => taste.turn_cost(pitch.lowest + index, note, to)) else 0.0
    best = min(best, so_far + turn)
  }

  own + best
}

// The cost of the best line that plays this note, and then the two that have been chosen after it.
pub fn Routes.cost(self, at: Size, note: Note, next: Note?, after_next: Note?) -> F64 {
  through = @cost_through(at, note, next?.pitch)
  (some(middle), some(last)) = (next, after_next) else return through
  through + taste.turn_cost(note.pitch, middle, last.pitch)
}
