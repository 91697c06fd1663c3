// The game that's being played in this tab, and all that changes it.
import widgets/toasts
import ./game/challenge { Challenge }
import ./game/days { DayKey }
import ./game/design { Design }
import ./game/advice
import ./game/game { Game }
import ./game/my_days { MyDay, max_days }
import ./game/words
import ./rules/errands { Errand }
import ./saving

// What the editor starts from. It changes the day `target`, or else makes a new one. Cancel goes
// `back` to a day, or else to the list.
pub data Job { start: Design, target: DayKey?, back: DayKey? }

pub type Screen = day | list | editor(Job)

pub var screen: Screen = if saving.bookmarked_day() is none { :list } else { :day }

// On any other screen than a day's, this is only what was played last. It's neither run nor saved.
pub var play: Game = saving.open(saving.bookmarked_day() else :week(saving.saves.week.today))

pub var has_begun: Bool = saving.has_been_played()

// This changes less often than the game does, which is at every frame.
live today = @play.day

// The day that's being played, if it's one of your own.
pub live my_day: MyDay? = saving.saves.my_day(@today)

pub live par: Int? = if @today is :week(day) { day.par } else { @my_day?.par() }

// The errand that the pointer or the keyboard's focus is on.
var aim: Errand? = none

pub live forecast = if @play.takes_orders() {
  @aim.map(errand => advice.forecast(@play, errand))
} else {
  none
}

pub fn point_at(errand: Errand?) { @aim = errand }

pub fn point_away_from(errand: Errand) {
  if @aim == errand { @aim = none }
}

pub fn send(errand: Errand) {
  @play.send(errand) catch refusal {
    toasts.show(words.refusal(@play.level, refusal), kind: :warning)
    return
  }

  @aim = none
}

// The second half of a double click is ignored, since it would hand papers straight back.
pub fn click(errand: Errand, event: PointerEvent) {
  if event.click_count < 2 { send(errand) }
}

// The next five are for watching, so none of them changes a recording.
pub fn seek(second: Int) {
  claim @play.tapes == old @play.tapes

  @play.seek(second)
}

pub fn toggle_clock() {
  claim @play.tapes == old @play.tapes

  @play.toggle_clock()
}

pub fn end_minute() {
  claim @play.tapes == old @play.tapes

  @play.end_minute()
}

pub fn take_over(who: Int) {
  claim @play.tapes == old @play.tapes

  @play.take_over(who)
}

pub fn resume() {
  claim @play.tapes == old @play.tapes

  @play.resume()
}

pub fn cut(who: Int, second: Int) { @play.cut(who, second) }

pub fn remove_you() { @play.remove_you() }

pub fn start_over() { @play.start_over() }

pub fn undo() { @play.undo() }

pub fn redo() { @play.redo() }

pub fn begin() { @has_begun = true }

pub fn open_day(day: DayKey) {
  begin()
  if @screen is :day and day == @play.day { return }
  @aim = none
  @play = saving.open(day)
  @screen = :day
}

pub fn open_my_day(id: Int) {
  if saving.saves.key_of(id) is some(day) { open_day(day) } else { open_list() }
}

pub fn open_list() {
  begin()
  @screen = :list
  saving.bookmark_list()
}

pub fn start_new_day(start: Design) {
  if saving.saves.mine.is_full() { return refuse_another_day() }
  open_editor(start, none)
}

pub fn start_editing(id: Int) {
  day = saving.saves.mine.days.get(id) else return
  open_editor(copy day.design, :mine(id, day.group))
}

fn open_editor(start: Design, target: DayKey?) {
  @screen = :editor(Job { start, target, back: if @screen is :day { @play.day } else { none } })
}

pub fn cancel(job: Job) {
  if job.back is some(back) and saving.saves.latest(back) is some(day) {
    open_day(day)
  } else {
    open_list()
  }
}

pub fn add_day(design: Design) {
  id = saving.add_day(design) catch _ { return refuse_another_day() }
  open_my_day(id)
}

pub fn receive(sent: Challenge) {
  id = saving.receive_day(sent) catch _ { return refuse_another_day() }
  open_my_day(id)
}

fn refuse_another_day() {
  toasts.show("There's only room for {max_days} days. Delete one first.", kind: :warning)
}

pub fn revise_day(id: Int, design: Design, is_new_group: Bool) {
  saving.revise_day(id, design, is_new_group)
  open_my_day(id)
}

// Carries on from what another tab has recorded, edited or deleted.
pub fn catch_up() {
  claim @play.tapes == old @play.tapes or not (@play.can_undo() or @play.can_redo())

  if @screen is :editor(job) and job.target is some(:mine(id, _)) {
    @screen = if saving.saves.mine.days.get(id) is some(day) {
      :editor(Job { ..job, start: day.design, target: :mine(id, day.group) })
    } else {
      :list
    }
  }

  if @screen is not :day { return }
  followed = saving.saves.follow(@play) else {
    @screen = :list
    return
  }

  if followed.day != @play.day { @aim = none }
  @play = followed
}

task keep_time {
  run while @screen is :day and @play.phase != :paused and @play.phase != :won

  var last_frame = await Window.next_frame()
  loop {
    now = await Window.next_frame()

    // A hidden tab gets no frames, so a long gap counts as a short one.
    @play.advance(min(now - last_frame, 250.0) / 1000.0)
    last_frame = now
  }
}
