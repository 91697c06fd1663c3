// All that's kept in the browser, and when it's written. No other file writes there.
//
// Play is saved at every step, by `save_play`. My days, the list's bookmark and the sound setting
// are saved as they change. Whatever there's no room for is tried again at the next step.
import json { Json }
import storage
import ./game/challenge { Challenge }
import ./game/days { DayKey }
import ./game/design { Design }
import ./game/game { Game }
import ./game/my_days { MyDays }
import ./game/progress { Progress }
import ./game/salvage
import ./game/saves { Bookmark, Saves }
import ./game/shelf { Shelf }

// The session and the screens start from what's saved, so this file has to start before them. It
// does, as long as the page imports the session first, and this imports nothing else that has vars.
import ./session

live week =
  storage.slot("progress", Progress {}, from_text: salvage.read_week, on.outside_change: hear())

live mine =
  storage.slot("my_days", MyDays(), from_text: salvage.read_my_days, on.outside_change: hear())

live bookmark = storage.slot("bookmark", Bookmark.week, shows_notice: false)
live sound = storage.slot("sound", true)

live unsaved_week = unsaved(@week, "progress")
live unsaved_mine = unsaved(@mine, "my_days")

pub live saves = Saves { week: @week.value, mine: @mine.value }
pub live is_sound_on = @sound.value
pub live is_overtaken = @unsaved_week.is_overtaken or @unsaved_mine.is_overtaken

// Each day's steps are saved under a key of their own.
var shelf = Shelf(@saves, day => Storage.get(:local, steps_key(day)))

fn steps_key(day: DayKey) -> Text {
  match day {
    :week(weekday) => "steps/{weekday.name}"
    :mine(id, group) => "steps/mine/{id}/{group}"
  }
}

// The day that a reload goes back to, or none if that's the list.
pub fn bookmarked_day() -> DayKey? { @saves.day_at(@bookmark.value) }

pub fn has_been_played() -> Bool {
  @saves.week.has_begun() or not @saves.mine.days.is_empty() or @bookmark.value != :week
}

// A day as it was left, with its steps.
pub fn open(day: DayKey) -> Game { @shelf.open(@saves, day) }

// Another tab has saved the week or my days.
fn hear() {
  @shelf.catch_up(@saves)
  session.catch_up()
}

task save_play {
  run while session.is_showing
  restart on session.play.day, session.play.tapes, session.play.you, session.play.history

  // Saving can bring news from another tab, which may replace the game and drop its steps. So the
  // steps are shelved first, and the rest works from a copy.
  play = copy session.play
  @shelf.put(play, Storage.get(:local, steps_key(play.day)))

  // What came from another tab isn't saved back, since that tab may have moved on by now.
  if @saves.is_due(play) { save_recordings(play) }
  set_bookmark(Bookmark.of(play.day))
  retry_what_failed()

  // The steps come last, since they're only written once their recordings have been.
  save_steps()
}

// The week and my days have a slot each, so that damage to one costs the other nothing.
fn save_recordings(play: Game) {
  match play.day {
    :week(_) => @week.change(it => it.note(play))
    :mine(id, group) => @mine.change(it => it.note(id, group, play.tapes, play.you))
  }
}

fn set_bookmark(place: Bookmark) {
  if @bookmark.value != place or @bookmark.has_failed { @bookmark.set(place) }
}

fn retry_what_failed() {
  @unsaved_week.save_again()
  @unsaved_mine.save_again()
  if @sound.has_failed { @sound.set(@is_sound_on) }
}

// Steps mustn't replace those that led to the saved recordings. So they wait while their slot is
// failing, and since it hears no other tab meanwhile, it has to catch up before they go.
fn save_steps() {
  @week.read_again()
  @mine.read_again()
  (is_week_saved, are_mine_saved) = (not @week.has_failed, not @mine.has_failed)
  @shelf.save((day, text) => {
    is_saved = if day is :week(_) { is_week_saved } else { are_mine_saved }
    is_saved and Storage.set(:local, steps_key(day), text)
  })
}

pub fn bookmark_list() { set_bookmark(:list) }

pub fn toggle_sound() { @sound.set(not @is_sound_on) }

// These two return the day's id, or fail if there's no room for another.
pub fn add_day(design: Design) -> Int { @mine.change(it => it.add(design)) }

pub fn receive_day(sent: Challenge) -> Int { @mine.change(it => it.receive(sent)) }

pub fn revise_day(id: Int, design: Design) {
  @mine.change(it => it.revise(id, design))
  drop_stray_steps()
}

pub fn regroup_day(id: Int, design: Design) {
  @mine.change(it => it.regroup(id, design))
  drop_stray_steps()
}

pub fn delete_day(id: Int) {
  @mine.change(it => it.delete(id))
  drop_stray_steps()
}

// Forgets the steps of days that have been deleted, or have had tourists added or removed.
fn drop_stray_steps() {
  @shelf.catch_up(@saves)
  if @mine.has_failed { return }
  kept = @saves.keys().map(steps_key)
  for key in Storage.keys(:local) {
    if key.starts_with("steps/mine/") and not kept.has(key) { _ = Storage.set(:local, key, none) }
  }
}

// What a slot couldn't save. It only tries again when it's next changed, and never while the stored
// text differs from what it last read. Its notice doesn't come back once it has been dismissed.
helper unsaved<T: Json + Copy + Owned>(slot: storage.slot<T>, key: Str) {
  // The stored text when saving began to fail, and now.
  var before: Text? = none
  var latest: Text? = none

  live other_tabs = storage.watch(key, on.outside_change: @latest = Storage.get(:local, key))

  // Whether another tab has saved in the meantime, so that this one can't.
  pub live is_overtaken = slot.has_failed and @latest is not none and @latest != @before

  task begin_failing {
    run while slot.has_failed

    @before = Storage.get(:local, key)
    @latest = @before
  }

  pub fn save_again() {
    if not slot.has_failed { return }

    // If the storage was cleared to make room, there's no other tab's work to keep.
    if Storage.get(:local, key) is none {
      slot.set(slot.value)
    } else {
      slot.change(_ => {})
    }
  }
}
