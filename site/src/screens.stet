// Which screen is showing: the welcome, a day, the list of my days or the editor.
import ./game/days { DayKey }
import ./game/design { Design }
import ./saving
import ./session

// What the editor starts from. It changes the day `target`, or else makes a new one. Cancel goes
// `back` to a day, or else to the list.
pub data Job { start: Design, target: DayKey?, back: DayKey? }

pub type Screen = day | list | editor(Job)

pub var screen: Screen = if saving.bookmarked_day() is none { :list } else { :day }

// Until this is true, the welcome shows in place of the screen.
pub var has_begun: Bool = saving.has_been_played()

pub fn begin() { @has_begun = true }

pub fn open_day(day: DayKey) {
  begin()
  if @screen is :day and day == session.play.day { return }
  session.open(day)
  @screen = :day
}

pub fn open_my_day(id: Int) {
  if saving.saves.key_of(id) is some(day) { open_day(day) } else { open_list() }
}

pub fn open_list() {
  begin()
  @screen = :list
  saving.bookmark_list()
}

pub fn open_editor(start: Design, target: DayKey?) {
  back = if @screen is :day { some(session.play.day) } else { none }
  @screen = :editor(Job { start, target, back })
}

pub fn cancel(job: Job) {
  if job.back is some(back) and saving.saves.latest(back) is some(day) {
    open_day(day)
  } else {
    open_list()
  }
}

// A day that another tab has deleted gives way to the list.
pub fn catch_up() {
  if @screen is :editor(job) and job.target is some(:mine(id, _)) {
    @screen = if saving.saves.mine.days.get(id) is some(day) {
      :editor(Job { ..job, start: day.design, target: :mine(id, day.group) })
    } else {
      :list
    }
  }

  if @screen is :day and saving.saves.latest(session.play.day) is none { @screen = :list }
}
