// Every day's recordings as they're saved, whether it's one of the week's or one of your own.
import json { Json }
import ../rules/tape { Tape }
import ./days { Day, DayKey }
import ./game { Game }
import ./my_days { MyDay, MyDays }
import ./progress { Progress }
import ./recordings { fits_day }
import ./saved_day { Played, SavedDay }
import ./solutions

pub data Saves { week: Progress = Progress {}, mine: MyDays = MyDays() }

// What a reload goes back to. Which of the week's days that is, is saved with the week.
pub type Bookmark = week | list | mine(Int)
Bookmark is Json

pub fn Bookmark.of(day: DayKey) -> Bookmark {
  if day is :mine(id, _) { :mine(id) } else { :week }
}

pub fn Saves.day_at(self, bookmark: Bookmark) -> DayKey? {
  match bookmark {
    :week => :week(@week.today)
    :list => none
    :mine(id) => @key_of(id)
  }
}

pub fn Saves.key_of(self, id: Int) -> DayKey? { :mine(id, (try @mine.days.get(id)).group) }

// The key that this day has now, unless it has been deleted.
pub fn Saves.latest(self, key: DayKey) -> DayKey? {
  if key is :mine(id, _) { @key_of(id) } else { key }
}

pub fn Saves.keys(self) -> List<DayKey> {
  Day.all.map(day => DayKey.week(day)) + @mine.days.map((id, day) => DayKey.mine(id, day.group))
}

pub fn Saves.my_day(self, key: DayKey) -> read MyDay? {
  :mine(id, group) = key else return none
  day = try @mine.days.get(id)
  if day.group == group { day } else { none }
}

pub fn Saves.has(self, key: DayKey) -> Bool { key is :week(_) or @my_day(key) is not none }

// It's none for one of your days that has been deleted, or has other tourists now.
pub fn Saves.day(self, key: DayKey) -> SavedDay? {
  if key is :week(day) {
    played = @week.record_of(day).map(record => Played { tapes: record.tapes, you: record.you })
    return SavedDay { day: key, title: day.title, level: day.level(), par: day.par, played }
  }

  day = try @my_day(key)
  played = Played { tapes: day.tapes, you: day.you }
  SavedDay { day: key, title: day.design.title, level: day.design.level, par: day.par(), played }
}

// A win at par. It's apart from `day`, since one of the week's takes a while to work out.
pub fn Saves.solution(self, key: DayKey) -> List<Tape>? {
  if key is :week(day) { solutions.solution(day) } else { @my_day(key)?.win }
}

pub fn Saves.game(self, key: DayKey) -> Game {
  require @has(key)
  claim result.day == key and not result.can_undo() and not result.can_redo()
  claim if @my_day(key) is some(day) { result.level == day.design.level }
  claim not @has_other_tapes(key, result.tapes)

  // A day opens with the recordings that are saved for it, if they fit.
  claim if key is :week(day) and @week.record_of(day) is some(record) {
    not fits_day(day.level(), record.tapes, record.you) or result.tapes == record.tapes
  }

  (@day(key) else panic("the day is there")).game()
}

// No tapes belong to a day that has gone.
pub fn Saves.has_other_tapes(self, key: DayKey, tapes: [Tape]) -> Bool {
  @day(key)?.has_other_tapes(tapes) else true
}

// Whether the game has moved on from what's saved. The week also saves which of its days is open.
pub fn Saves.is_due(self, game: Game) -> Bool {
  if game.day is :week(day) and day != @week.today { return true }
  @day(game.day) is some(saved) and not saved.holds(game)
}

// The game as it stands after a change from outside, or none if its day has been deleted. Other
// tapes start its Undo afresh, so that it can't take another tab's work back.
pub fn Saves.follow(self, game: Game) -> Game? {
  claim (result is none) == (game.day is :mine(id, _) and not @mine.days.has(id))
  claim if result is some(next) {
    if @has_other_tapes(game.day, game.tapes) {
      not next.can_undo() and not next.can_redo()
    } else {
      next.day == game.day and next.tapes == game.tapes and next.history == game.history
    }
  }

  claim if result is some(next) and next.day is :mine(_, _) {
    @my_day(next.day) is some(day) and next.level == day.design.level
  }

  key = try @latest(game.day)
  if @has_other_tapes(game.day, game.tapes) { return @game(key) }
  if @day(key) is some(saved) and saved.level != game.level {
    return Game.on(key, saved.level, game.tapes, game.you, history: game.history)
  }

  game
}
