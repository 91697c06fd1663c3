// Where one tab keeps every day's steps, so that they outlast a change of day and can be saved.
import ../rules/tape { Tape }
import ./days { DayKey }
import ./game { Game }
import ./history { History, Snapshot, max_steps }
import ./saved_steps
import ./saves { Saves }

// A day's steps, and the recordings that they led to. They're no use with any others. `earlier`
// are the steps that came before this tab's own, which it can't undo but goes on saving.
type Entry { tapes: List<Tape>, history: History, earlier: List<Snapshot>, is_saved: Bool }

// A day has no entry while this tab has no steps on it.
pub type Shelf { entries: Map<DayKey, Entry> }

// `stored` gives the text of a day's saved steps.
pub fn Shelf.new(saves: Saves, stored: fn(DayKey) -> Text?) -> Shelf {
  var entries = Map<DayKey, Entry>()
  for day in saves.keys() {
    text = stored(day) else continue
    saved = saves.game(day)
    history = saved_steps.decode(text, saved.level, saved.tapes) else continue
    entries[day] = Entry { tapes: saved.tapes, history, earlier: [], is_saved: true }
  }

  Shelf { entries }
}

// `stored` is the text of the steps that are saved for the game's day.
pub fn Shelf.put(edit self, game: Game, stored: Text?) {
  claim if game.can_undo() or game.can_redo() {
    @entries.get(game.day) is some(entry)
      and entry.tapes == game.tapes
      and entry.history == game.history
  } else {
    not @entries.has(game.day)
  }

  claim every day: DayKey {
    day == game.day or @entries.get(day) == (old @entries).get(day)
  }

  if not game.can_undo() and not game.can_redo() {
    _ = @entries.swap_remove(game.day)
    return
  }

  var earlier = List<Snapshot>()
  if @entries.get(game.day) is some(entry) {
    // Only looking at a day mustn't save over the steps that another tab has added.
    if entry.tapes == game.tapes and entry.history == game.history { return }

    // Once the oldest steps are being dropped, the earlier ones no longer join on.
    if game.history.undos.size < max_steps { earlier = copy entry.earlier }
  } else if stored is some(text) and game.history.undos.first() is some(first) {
    earlier = saved_steps.decode(text, game.level, first.tapes)?.undos else []
  }

  @entries[game.day] = Entry { tapes: game.tapes, history: game.history, earlier, is_saved: false }
}

pub fn Shelf.open(self, saves: Saves, day: DayKey) -> Game {
  require saves.has(day)

  // A day comes back with its own recordings and steps, unless other recordings have been saved.
  claim result.day == day and result.level == saves.game(day).level
  claim if @entries.get(day) is some(entry) and not saves.has_other_tapes(day, entry.tapes) {
    result.tapes == entry.tapes and result.history == entry.history
  } else {
    result.tapes == saves.game(day).tapes and not result.can_undo() and not result.can_redo()
  }

  // So opening a day never puts older recordings in place of the saved ones.
  claim not saves.has_other_tapes(day, result.tapes)

  saved = saves.game(day)
  entry = @entries.get(day) else return saved
  if saves.has_other_tapes(day, entry.tapes) { return saved }
  Game.on(day, saved.level, entry.tapes, saved.you, history: entry.history)
}

// Forgets the steps of each day that has gone, or that another tab has recorded on, even if it
// later takes that back.
pub fn Shelf.catch_up(edit self, saves: Saves) {
  claim every day, entry in old @entries {
    @entries.get(day) == if saves.has_other_tapes(day, entry.tapes) { none } else { some(entry) }
  }

  @entries.retain((day, entry) => not saves.has_other_tapes(day, entry.tapes))
}

// Stores the steps that have changed. If `store` returns false, they're tried again next time.
pub fn Shelf.save(edit self, store: fn(DayKey, Text) -> Bool) {
  for day, edit entry in @entries {
    if entry.is_saved { continue }
    entry.is_saved = store(day, saved_steps.encode(entry.tapes, entry.history, entry.earlier))
  }
}
