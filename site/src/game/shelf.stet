// Where one tab keeps every day's steps, so that they outlast a change of day and can be saved.
import ../rules/tape { Tape }
import ./days { Day }
import ./game { Game }
import ./history { History, Snapshot, max_steps }
import ./progress { Progress }
import ./saved_steps

// A day's steps, and the recordings that they led to. They're no use with any others. `earlier`
// are the steps that came before this tab's own, which it can't undo but goes on saving.
type Entry { tapes: List<Tape>, history: History, earlier: List<Snapshot>, is_saved: Bool }

// A day has no entry while this tab has no steps on it.
pub type Shelf { entries: Map<Day, Entry> }

// `stored` gives the text of a day's saved steps.
pub fn Shelf.new(progress: Progress, stored: fn(Day) -> Text?) -> Shelf {
  var entries = Map<Day, Entry>()
  for day in Day.all {
    text = stored(day) else continue
    tapes = progress.game(day).tapes
    history = saved_steps.decode(text, day, tapes) else continue
    entries[day] = Entry { tapes, history, earlier: [], is_saved: true }
  }

  Shelf { entries }
}

// `stored` is the text of the steps that are saved for the game's day.
pub fn Shelf.put(edit self, game: Game, stored: Text?) {
  claim if game.can_undo() or game.can_redo() {
    @entries.get(game.day) is some(entry)
      and entry.tapes == game.tapes
      and entry.history == game.history
  } else {
    not @entries.has(game.day)
  }

  claim every day: Day {
    day == game.day or @entries.get(day) == (old @entries).get(day)
  }

  if not game.can_undo() and not game.can_redo() {
    _ = @entries.swap_remove(game.day)
    return
  }

  var earlier = List<Snapshot>()
  if @entries.get(game.day) is some(entry) {
    // Only looking at a day mustn't save over the steps that another tab has added.
    if entry.tapes == game.tapes and entry.history == game.history { return }

    // Once the oldest steps are being dropped, the earlier ones no longer join on.
    if game.history.undos.size < max_steps { earlier = copy entry.earlier }
  } else if stored is some(text) and game.history.undos.first() is some(first) {
    earlier = saved_steps.decode(text, game.day, first.tapes)?.undos else []
  }

  @entries[game.day] = Entry { tapes: game.tapes, history: game.history, earlier, is_saved: false }
}

pub fn Shelf.open(self, progress: Progress, day: Day) -> Game {
  // A day comes back with its own recordings and steps, unless other recordings have been saved.
  claim result.day == day
  claim if @entries.get(day) is some(entry) and not progress.has_other_tapes(day, entry.tapes) {
    result.tapes == entry.tapes and result.history == entry.history
  } else {
    result.tapes == progress.game(day).tapes and not result.can_undo() and not result.can_redo()
  }

  // So opening a day never puts older recordings in place of the saved ones.
  claim not progress.has_other_tapes(day, result.tapes)

  saved = progress.game(day)
  entry = @entries.get(day) else return saved
  if progress.has_other_tapes(day, entry.tapes) { return saved }
  Game(day, entry.tapes, saved.you, history: entry.history)
}

// Forgets the steps of each day that another tab has recorded on, even if it later takes that back.
pub fn Shelf.catch_up(edit self, progress: Progress) {
  claim every day, entry in old @entries {
    @entries.get(day) == if progress.has_other_tapes(day, entry.tapes) { none } else { some(entry) }
  }

  @entries.retain((day, entry) => not progress.has_other_tapes(day, entry.tapes))
}

// Stores the steps that have changed. If `store` returns false, they're tried again next time.
pub fn Shelf.save(edit self, store: fn(Day, Text) -> Bool) {
  for day, edit entry in @entries {
    if entry.is_saved { continue }
    entry.is_saved = store(day, saved_steps.encode(entry.tapes, entry.history, entry.earlier))
  }
}
