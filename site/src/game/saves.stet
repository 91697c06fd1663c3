// Every day's recordings as they're saved, whether it's one of the week's or one of your own.
import ../rules/tape { Tape }
import ./days { Day, DayKey }
import ./game { Game, blank_tapes }
import ./my_days { MyDay, MyDays }
import ./progress { Progress, fits_day }

pub data Saves { week: Progress = Progress {}, mine: MyDays = MyDays() }

pub fn Saves.keys(self) -> List<DayKey> {
  Day.all.map(day => DayKey.week(day)) + @mine.days.map((id, day) => DayKey.mine(id, day.group))
}

pub fn Saves.my_day(self, key: DayKey) -> read MyDay? {
  :mine(id, group) = key else return none
  day = try @mine.days.get(id)
  if day.group == group { day } else { none }
}

pub fn Saves.has(self, key: DayKey) -> Bool { key is :week(_) or @my_day(key) is not none }

// A record that doesn't fit its day gives way to a fresh start.
pub fn Saves.game(self, key: DayKey) -> Game {
  require @has(key)
  claim result.day == key and not result.can_undo() and not result.can_redo()
  claim if @my_day(key) is some(day) { result.level == day.design.level }
  claim not @has_other_tapes(key, result.tapes)

  if key is :week(day) { return @week.game(day) }
  day = @my_day(key) else panic("the day is there")
  if fits(day) { return Game.on(key, day.design.level, day.tapes, day.you) }
  Game.on(key, day.design.level, blank_tapes(), 0)
}

// No tapes belong to a day that has gone.
pub fn Saves.has_other_tapes(self, key: DayKey, tapes: [Tape]) -> Bool {
  if key is :week(day) { return @week.has_other_tapes(day, tapes) }
  day = @my_day(key) else return true
  fits(day) and day.tapes != tapes
}

fn fits(day: MyDay) -> Bool { fits_day(day.design.level, day.tapes, day.you) }
