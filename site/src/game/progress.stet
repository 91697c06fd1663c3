// What's kept in the browser for the week: each day's tapes, and the fewest selves that have won
// it.
import json { Json, RawJson }
import ../rules/level { Level, minute }
import ../rules/papers { Holder }
import ../rules/replay { Replay }
import ../rules/tape { Action, Tape }
import ./days { Day }
import ./game { Game, blank_tapes, max_selves, selves_in }

pub type TeamSize = Int where 1 <= it <= max_selves

pub data Record { day: Day, tapes: List<Tape>, you: Int, best: TeamSize? }
Record is Json

pub data Progress { today: Day = :monday, records: List<Record> = [] }
Progress is Json

// If the whole can't be read, each day is read by itself, so a spoiled one doesn't cost the others.
pub fn Progress.from_save(text: Str) -> Progress? {
  saved = json.try_decode<Progress>(text) else try read_by_day(text)
  var records = List<Record>()
  for record in saved.records {
    if records.find_where(other => other.day == record.day) is some(at) {
      records[at] = likelier(records[at], record)
    } else {
      records.push(record)
    }
  }

  Progress { ..saved, records }
}

// A save whose days are still to be read.
data Parts is Json { today: RawJson?, records: List<RawJson> = [] }

fn read_by_day(text: Str) -> Progress? {
  parts = try json.try_decode<Parts>(text)
  Progress {
    today: json.try_decode<Day>(parts.today?.text() else "") else :monday,
    records: parts.records.filter_map(part => json.try_decode<Record>(part.text())),
  }
}

// Two records name one day if either's name is spoiled. Nothing says which, so this keeps the
// recordings that suit the day better, and the better result.
fn likelier(first: Record, second: Record) -> Record {
  best = [first, second].filter_map(record => record.best).min()
  Record { ..if second.merit() > first.merit() { second } else { first }, best }
}

// Whether there's a recording that fits the day, whether it's unflagged, and how long it is.
fn Record.merit(self) -> (Bool, Bool, Int) {
  if not @fits() or selves_in(@tapes) == 0 { return (false, false, 0) }
  (true, Replay(@day.level(), @tapes).flags().is_empty(), @tapes.sum(tape => tape.actions.size))
}

pub fn Progress.best(self, day: Day) -> TeamSize? { (try @record_of(day)).best }

pub fn Progress.has_begun(self) -> Bool {
  @today != :monday
    or @records.any(record => record.best is not none or record.tapes != blank_tapes())
}

fn Progress.record_of(self, day: Day) -> Record? {
  @records.first_where(record => record.day == day)
}

pub fn Progress.note(edit self, game: Game) {
  // A best result only comes from a win on that day, and is never lost or made worse.
  claim if game.day is :week(day) {
    earlier = (old self).best(day)
    if game.is_solved() {
      @best(day) is some(fewest) and fewest == min(game.selves_used(), earlier else max_selves)
    } else {
      @best(day) == earlier
    }
  }

  claim every day: Day {
    game.day == :week(day) or @record_of(day) == (old self).record_of(day)
  }

  claim if game.day is :week(day) {
    @record_of(day) is some(kept) and kept.tapes == game.tapes and kept.you == game.you
  }

  :week(today) = game.day else return
  var best = @best(today)
  if game.is_solved() { best = min(game.selves_used(), best else max_selves) }
  @today = today
  @records.retain(record => record.day != today)
  @records.push(Record { day: today, tapes: game.tapes, you: game.you, best })
}

// A record that doesn't fit its day, as after an edit by hand, gives way to a fresh start.
pub fn Progress.game(self, day: Day) -> Game {
  claim result.day == :week(day) and not result.can_undo() and not result.can_redo()
  claim if @record_of(day) is some(record) and record.fits() { result.tapes == record.tapes }

  if @record_of(day) is some(record) and record.fits() {
    return Game(day, record.tapes, record.you)
  }

  Game(day, blank_tapes(), 0)
}

pub fn Progress.is_up_to_date(self, game: Game) -> Bool {
  record = @record_of(@today) else return false
  game.day == :week(@today) and record.tapes == game.tapes and record.you == game.you
}

// A save that has been cleared or spoiled has no tapes to offer.
pub fn Progress.has_other_tapes(self, day: Day, tapes: [Tape]) -> Bool {
  @record_of(day) is some(record) and record.fits() and record.tapes != tapes
}

fn Record.fits(self) -> Bool { fits_day(@day.level(), @tapes, @you) }

pub fn fits_day(level: Level, tapes: [Tape], you: Int) -> Bool {
  tourists = level.tourists.size
  tapes.size == max_selves
    and 0 <= you < max_selves
    and tapes.all(
      tape => tape.actions.size <= minute and tape.actions.all(action => fits(action, tourists))
    )
}

fn fits(action: Action, tourists: Int) -> Bool {
  match action {
    :walk(:tourist(index)) | :step_up(_, some(index)) | :stray_pass(index, _) =>
      0 <= index < tourists
    :pass(index, from, to) => 0 <= index < tourists and exists(from) and exists(to)
    else => true
  }
}

fn exists(holder: Holder) -> Bool {
  if holder is :me(who) { 0 <= who < max_selves } else { true }
}

// Three for par or better, two for one self more, and one for any other win.
pub fn stars(par: Int, selves: Int) -> Int { (3 + par - selves).clamp(1, 3) }
