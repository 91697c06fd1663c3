// Which screen is showing: the welcome, a day, the list of my days or the editor.
import ./game/days { DayKey }
import ./game/form { Job }
import ./saving
import ./session

// Cancel in the editor goes `back` to a day, or else to the list.
pub type Screen = day | list | editor(job: Job, back: DayKey?)

pub var screen: Screen = if saving.bookmarked_day() is none { :list } else { :day }

// Until this is true, the welcome shows in place of the screen.
pub var has_begun: Bool = saving.has_been_played()

pub fn begin() { @has_begun = true }

pub fn open_day(day: DayKey) {
  begin()
  if @screen is :day and day == session.play.day { return }
  session.open(day)
  @screen = :day
}

pub fn open_my_day(id: Int) {
  if saving.saves.key_of(id) is some(day) { open_day(day) } else { open_list() }
}

pub fn open_list() {
  begin()
  @screen = :list
  saving.bookmark_list()
}

pub fn open_editor(job: Job) {
  @screen = :editor(job, back: if @screen is :day { session.play.day } else { none })
}

pub fn cancel_editing() {
  if @screen is :editor(_, some(back)) and saving.saves.latest(back) is some(day) {
    open_day(day)
  } else {
    open_list()
  }
}

// Another tab may have deleted the day that's being played or edited.
pub fn leave_deleted_day() {
  is_deleted = match @screen {
    :day => saving.saves.latest(session.play.day) is none
    :editor(job, _) => job.present(saving.saves.mine) is none
    :list => false
  }

  if is_deleted { @screen = :list }
}
