// The game that's being played in this tab, and all that changes it.
import storage
import widgets/toasts
import ./game/challenge { Challenge }
import ./game/days { Day, DayKey }
import ./game/design { Design }
import ./game/progress { Progress }
import ./game/advice
import ./game/game { Game }
import ./game/my_days { MyDay, MyDays, max_days }
import ./game/saves { Bookmark, Saves }
import ./game/shelf { Shelf }
import ./game/words
import ./rules/errands { Errand }
import ./scene/soundtrack
import ./unsaved { unsaved }

live progress = storage.slot(
  "progress",
  Progress {},
  from_text: Progress.from_save,
  on.outside_change: catch_up(),
)

live my_days =
  storage.slot("my_days", MyDays(), from_text: MyDays.from_save, on.outside_change: catch_up())

live bookmark = storage.slot("bookmark", Bookmark.week, shows_notice: false)

live unsaved_week = unsaved(@progress, "progress")
live unsaved_days = unsaved(@my_days, "my_days")
pub live is_overtaken = @unsaved_week.is_overtaken or @unsaved_days.is_overtaken

pub live saves = Saves { week: @progress.value, mine: @my_days.value }

var shelf = Shelf(@saves, day => Storage.get(:local, steps_key(day)))

// What the editor starts from. It changes the day `target`, or else makes a new one. Cancel goes
// `back` to a day, or else to the list.
pub data Job { start: Design, target: DayKey?, back: DayKey? }

pub type Screen = day | list | editor(Job)

pub var screen: Screen = if @saves.day_at(@bookmark.value) is none { :list } else { :day }

// On any other screen than a day's, this is only what was played last. It's neither run nor saved.
pub var play: Game =
  @shelf.open(@saves, @saves.day_at(@bookmark.value) else :week(@progress.value.today))

pub var has_begun: Bool =
  @progress.value.has_begun() or not @my_days.value.days.is_empty() or @bookmark.value != :week

// This changes less often than the game does, which is at every frame.
live today = @play.day

// The day that's being played, if it's one of your own.
pub live my_day: MyDay? = @saves.my_day(@today)

pub live par: Int? = if @today is :week(day) { day.par } else { @my_day?.par() }

// The errand that the pointer or the keyboard's focus is on.
var aim: Errand? = none

pub live forecast = if @play.takes_orders() {
  @aim.map(errand => advice.forecast(@play, errand))
} else {
  none
}

pub fn point_at(errand: Errand?) { @aim = errand }

pub fn point_away_from(errand: Errand) {
  if @aim == errand { @aim = none }
}

pub fn send(errand: Errand) {
  @play.send(errand) catch refusal {
    toasts.show(words.refusal(@play.level, refusal), kind: :warning)
    return
  }

  @aim = none
}

// The second half of a double click is ignored, since it would hand papers straight back.
pub fn click(errand: Errand, event: PointerEvent) {
  if event.click_count < 2 { send(errand) }
}

// The next five are for watching, so none of them changes a recording.
pub fn seek(second: Int) {
  claim @play.tapes == old @play.tapes

  @play.seek(second)
}

pub fn toggle_clock() {
  claim @play.tapes == old @play.tapes

  @play.toggle_clock()
}

pub fn end_minute() {
  claim @play.tapes == old @play.tapes

  @play.end_minute()
}

pub fn take_over(who: Int) {
  claim @play.tapes == old @play.tapes

  @play.take_over(who)
}

pub fn resume() {
  claim @play.tapes == old @play.tapes

  @play.resume()
}

pub fn cut(who: Int, second: Int) { @play.cut(who, second) }

pub fn remove_you() { @play.remove_you() }

pub fn start_over() { @play.start_over() }

pub fn undo() { @play.undo() }

pub fn redo() { @play.redo() }

pub fn best(day: Day) -> Int? { @progress.value.best(day) }

pub fn begin() { @has_begun = true }

pub fn open_day(day: DayKey) {
  begin()
  if @screen is :day and day == @play.day { return }
  @aim = none
  @play = @shelf.open(@saves, day)
  @screen = :day
}

pub fn open_my_day(id: Int) {
  if @saves.key_of(id) is some(day) { open_day(day) } else { open_list() }
}

pub fn open_list() {
  begin()
  @screen = :list
  mark(:list)
}

fn mark(place: Bookmark) {
  if @bookmark.value != place or @bookmark.has_failed { @bookmark.set(place) }
}

pub fn start_new_day(start: Design) {
  if @my_days.value.is_full() { return refuse_another_day() }
  open_editor(start, none)
}

pub fn start_editing(id: Int) {
  day = @my_days.value.days.get(id) else return
  open_editor(copy day.design, :mine(id, day.group))
}

fn open_editor(start: Design, target: DayKey?) {
  @screen = :editor(Job { start, target, back: if @screen is :day { @play.day } else { none } })
}

pub fn cancel(job: Job) {
  if job.back is some(back) and @saves.latest(back) is some(day) {
    open_day(day)
  } else {
    open_list()
  }
}

pub fn add_day(design: Design) {
  id = @my_days.change(it => it.add(design)) catch _ { return refuse_another_day() }
  open_my_day(id)
}

pub fn receive(sent: Challenge) {
  id = @my_days.change(it => it.receive(sent)) catch _ { return refuse_another_day() }
  open_my_day(id)
}

fn refuse_another_day() {
  toasts.show("There's only room for {max_days} days. Delete one first.", kind: :warning)
}

pub fn revise_day(id: Int, design: Design, is_new_group: Bool) {
  @my_days.change(it => it.revise(id, design, is_new_group))
  drop_stray_steps()
  open_my_day(id)
}

pub fn delete_day(id: Int) {
  @my_days.change(it => it.delete(id))
  drop_stray_steps()
}

// Carries on from what another tab has recorded, edited or deleted.
fn catch_up() {
  claim @play.tapes == old @play.tapes or not (@play.can_undo() or @play.can_redo())

  @shelf.catch_up(@saves)
  if @screen is :editor(job) and job.target is some(:mine(id, _)) {
    @screen = if @my_days.value.days.get(id) is some(day) {
      :editor(Job { ..job, start: day.design, target: :mine(id, day.group) })
    } else {
      :list
    }
  }

  if @screen is not :day { return }
  followed = @saves.follow(@play) else {
    @screen = :list
    return
  }

  if followed.day != @play.day { @aim = none }
  @play = followed
}

fn steps_key(day: DayKey) -> Text {
  match day {
    :week(weekday) => "steps/{weekday.name}"
    :mine(id, group) => "steps/mine/{id}/{group}"
  }
}

// Forgets the steps of days that have been deleted, or have had tourists added or removed.
fn drop_stray_steps() {
  @shelf.catch_up(@saves)
  if @my_days.has_failed { return }
  kept = @saves.keys().map(steps_key)
  for key in Storage.keys(:local) {
    if key.starts_with("steps/mine/") and not kept.has(key) { _ = Storage.set(:local, key, none) }
  }
}

task save {
  run while @screen is :day
  restart on @play.day, @play.tapes, @play.you, @play.history

  @shelf.put(@play, Storage.get(:local, steps_key(@play.day)))

  // What came from another tab isn't saved back, since that tab may have moved on by now.
  current = copy @play
  match current.day {
    :week(_) => {
      if not @progress.value.is_up_to_date(current) { @progress.change(it => it.note(current)) }
      mark(:week)
    }
    :mine(id, group) => {
      if @my_day is some(day) and (day.tapes != current.tapes or day.you != current.you) {
        @my_days.change(it => it.note(id, group, current.tapes, current.you))
      }

      mark(:mine(id))
    }
  }

  @unsaved_week.save_again()
  @unsaved_days.save_again()
  soundtrack.save_again()

  // Steps mustn't replace those that led to the saved recordings. So they wait while saving fails,
  // and since the slot hears no other tab meanwhile, it has to catch up before they go.
  @progress.read_again()
  @my_days.read_again()
  (is_week_saved, are_mine_saved) = (not @progress.has_failed, not @my_days.has_failed)
  @shelf.save((day, text) => {
    is_saved = if day is :week(_) { is_week_saved } else { are_mine_saved }
    is_saved and Storage.set(:local, steps_key(day), text)
  })
}

task keep_time {
  run while @screen is :day and @play.phase != :paused and @play.phase != :won

  var last_frame = await Window.next_frame()
  loop {
    now = await Window.next_frame()

    // A hidden tab gets no frames, so a long gap counts as a short one.
    @play.advance(min(now - last_frame, 250.0) / 1000.0)
    last_frame = now
  }
}
