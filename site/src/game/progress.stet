// What's kept in the browser for the week: each day's tapes, and the fewest selves that have won
// it.
import json { Json }
import ../rules/tape { Tape }
import ./days { Day }
import ./game { Game, blank_tapes, max_selves }
import ./score { TeamSize }

pub data Record { day: Day, tapes: List<Tape>, you: Int, best: TeamSize? }
Record is Json

pub data Progress { today: Day = :monday, records: List<Record> = [] }
Progress is Json

pub fn Progress.best(self, day: Day) -> TeamSize? { (try @record_of(day)).best }

pub fn Progress.has_begun(self) -> Bool {
  @today != :monday
    or @records.any(record => record.best is not none or record.tapes != blank_tapes())
}

pub fn Progress.record_of(self, day: Day) -> Record? {
  @records.first_where(record => record.day == day)
}

pub fn Progress.note(edit self, game: Game) {
  // A best result only comes from a win on that day, and is never lost or made worse.
  claim if game.day is :week(day) {
    earlier = (old self).best(day)
    if game.is_solved() {
      @best(day) is some(fewest) and fewest == min(game.selves_used(), earlier else max_selves)
    } else {
      @best(day) == earlier
    }
  }

  claim every day: Day {
    game.day == :week(day) or @record_of(day) == (old self).record_of(day)
  }

  claim if game.day is :week(day) {
    @record_of(day) is some(kept) and kept.tapes == game.tapes and kept.you == game.you
  }

  :week(today) = game.day else return
  var best = @best(today)
  if game.is_solved() { best = min(game.selves_used(), best else max_selves) }
  @today = today
  @records.retain(record => record.day != today)
  @records.push(Record { day: today, tapes: game.tapes, you: game.you, best })
}
