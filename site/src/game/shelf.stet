// Where one tab keeps every day's steps, so that they outlast a change of day.
import ../rules/tape { Tape }
import ./days { Day }
import ./game { Game }
import ./history { History }
import ./progress { Progress }

// A day's steps, and the recordings that they led to. They're no use with any others.
type Entry { tapes: List<Tape>, history: History }

pub type Shelf { entries: Map<Day, Entry> = Map() }

pub fn Shelf.new() -> Shelf { Shelf {} }

pub fn Shelf.put(edit self, game: Game) {
  @entries[game.day] = Entry { tapes: game.tapes, history: game.history }
}

pub fn Shelf.open(self, progress: Progress, day: Day) -> Game {
  saved = progress.game(day)
  entry = @entries.get(day) else return saved
  if progress.has_other_tapes(day, entry.tapes) { return saved }
  Game(day, entry.tapes, saved.you, history: entry.history)
}

// Forgets the steps of each day that another tab has recorded on, even if it later takes that back.
pub fn Shelf.catch_up(edit self, progress: Progress) {
  @entries.retain((day, entry) => not progress.has_other_tapes(day, entry.tapes))
}
