// A day as it's saved, in one shape whether it's one of the week's or one of your own.
import ../rules/level { Level }
import ../rules/tape { Tape }
import ./days { DayKey }
import ./game { Game, blank_tapes }
import ./recordings { fits_day }

// The tapes, and which self you were.
pub data Played { tapes: List<Tape>, you: Int }

// `played` is none for a day of the week that has no record yet.
pub data SavedDay { day: DayKey, title: Text, level: Level, par: Int?, played: Played? }

// Recordings that don't fit their day, as after an edit by hand, count for nothing.
fn SavedDay.playable(self) -> read Played? {
  if @played is some(played) and fits_day(@level, played.tapes, played.you) { played } else { none }
}

pub fn SavedDay.game(self) -> Game {
  proved require if @day is :week(weekday) { @level == weekday.level() }

  played = @playable() else return Game.on(@day, @level, blank_tapes(), 0)
  Game.on(@day, @level, played.tapes, played.you)
}

// A save that has been cleared or spoiled has no tapes to offer.
pub fn SavedDay.has_other_tapes(self, tapes: [Tape]) -> Bool {
  @playable() is some(played) and played.tapes != tapes
}

pub fn SavedDay.holds(self, game: Game) -> Bool {
  @played is some(played) and played.tapes == game.tapes and played.you == game.you
}
