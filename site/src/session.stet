// The game that's being played in this tab, and all that changes it.
import widgets/toasts
import ./frames { each_frame }
import ./game/days { DayKey }
import ./game/game { Game }
import ./game/my_days { MyDay }
import ./game/saved_day { SavedDay }
import ./game/words
import ./pointer
import ./rules/errands { Errand }
import ./saving
import ./screens

pub live is_showing = screens.screen is :day

// While it isn't showing, this is only what was played last. It's neither run nor saved.
pub var play: Game = saving.open(saving.bookmarked_day() else :week(saving.saves.week.today))

// This changes less often than the game does, which is at every frame.
live today = @play.day

// The day that's being played, as it's saved, and all of it if it's one of your own.
pub live saved_day: SavedDay? = saving.saves.day(@today)
pub live my_day: MyDay? = saving.saves.my_day(@today)

pub live par: Int? = @saved_day?.par

pub fn open(day: DayKey) {
  pointer.point_at(none)
  @play = saving.open(day)
}

// Carries on from what another tab has recorded, edited or deleted.
pub fn catch_up() {
  claim @play.tapes == old @play.tapes or not (@play.can_undo() or @play.can_redo())

  screens.leave_deleted_day()
  if not @is_showing { return }
  followed = saving.saves.follow(@play) else panic("a deleted day isn't left showing")
  if followed.day != @play.day { pointer.point_at(none) }
  @play = followed
}

pub fn send(errand: Errand) {
  @play.send(errand) catch refusal {
    toasts.show(words.refusal(@play.level, refusal), kind: :warning)
    return
  }

  pointer.point_at(none)
}

// The next five are for watching, so none of them changes a recording.
pub fn seek(second: Int) {
  claim @play.tapes == old @play.tapes

  @play.seek(second)
}

pub fn toggle_clock() {
  claim @play.tapes == old @play.tapes

  @play.toggle_clock()
}

pub fn end_minute() {
  claim @play.tapes == old @play.tapes

  @play.end_minute()
}

pub fn take_over(who: Int) {
  claim @play.tapes == old @play.tapes

  @play.take_over(who)
}

pub fn resume() {
  claim @play.tapes == old @play.tapes

  @play.resume()
}

pub fn cut(who: Int, second: Int) { @play.cut(who, second) }

pub fn remove_you() { @play.remove_you() }

pub fn start_over() { @play.start_over() }

pub fn undo() { @play.undo() }

pub fn redo() { @play.redo() }

task keep_time {
  run while @is_showing and @play.phase != :paused and @play.phase != :won

  await each_frame(seconds => @play.advance(seconds))
}
