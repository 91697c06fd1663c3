// The game that's being played in this tab, and all that changes it.
import storage
import widgets/toasts
import ./game/days { Day, DayKey }
import ./game/progress { Progress }
import ./game/advice
import ./game/game { Game }
import ./game/saves { Saves }
import ./game/shelf { Shelf }
import ./game/words
import ./rules/errands { Errand }

live progress = storage.slot("progress", Progress {}, on.outside_change: catch_up())

live saves = Saves { week: @progress.value }

var shelf = Shelf(@saves, day => Storage.get(:local, steps_key(day)))

pub var play: Game = @shelf.open(@saves, :week(@progress.value.today))

pub var has_begun: Bool = @progress.value.has_begun()

// The errand that the pointer or the keyboard's focus is on.
var aim: Errand? = none

pub live forecast = if @play.takes_orders() {
  @aim.map(errand => advice.forecast(@play, errand))
} else {
  none
}

pub fn point_at(errand: Errand?) { @aim = errand }

pub fn point_away_from(errand: Errand) {
  if @aim == errand { @aim = none }
}

pub fn send(errand: Errand) {
  @play.send(errand) catch refusal {
    toasts.show(words.refusal(@play.level, refusal), kind: :warning)
    return
  }

  @aim = none
}

// The second half of a double click is ignored, since it would hand papers straight back.
pub fn click(errand: Errand, event: PointerEvent) {
  if event.click_count < 2 { send(errand) }
}

// The next five are for watching, so none of them changes a recording.
pub fn seek(second: Int) {
  claim @play.tapes == old @play.tapes

  @play.seek(second)
}

pub fn toggle_clock() {
  claim @play.tapes == old @play.tapes

  @play.toggle_clock()
}

pub fn end_minute() {
  claim @play.tapes == old @play.tapes

  @play.end_minute()
}

pub fn take_over(who: Int) {
  claim @play.tapes == old @play.tapes

  @play.take_over(who)
}

pub fn resume() {
  claim @play.tapes == old @play.tapes

  @play.resume()
}

pub fn cut(who: Int, second: Int) { @play.cut(who, second) }

pub fn start_over() { @play.start_over() }

pub fn undo() { @play.undo() }

pub fn redo() { @play.redo() }

pub fn best(day: Day) -> Int? { @progress.value.best(day) }

pub fn begin() { @has_begun = true }

pub fn open_day(day: Day) {
  begin()
  if @play.day == :week(day) { return }
  @aim = none
  @play = @shelf.open(@saves, :week(day))
}

// Carries on from what another tab has recorded. That starts the day's Undo afresh, so that it
// can't take the other tab's work back.
fn catch_up() {
  claim @play.tapes == old @play.tapes or not (@play.can_undo() or @play.can_redo())

  @shelf.catch_up(@saves)
  if @saves.has_other_tapes(@play.day, @play.tapes) {
    @play = @saves.game(@play.day)
  }
}

fn steps_key(day: DayKey) -> Text {
  match day {
    :week(weekday) => "steps/{weekday.name}"
    :mine(id, group) => "steps/mine/{id}/{group}"
  }
}

task save {
  restart on @play.day, @play.tapes, @play.you, @play.history

  @shelf.put(@play, Storage.get(:local, steps_key(@play.day)))

  // What came from another tab isn't saved back, since that tab may have moved on by now.
  if not @progress.value.is_up_to_date(@play) {
    current = copy @play
    @progress.change(it => it.note(current))
  }

  // Steps mustn't replace those that led to the saved recordings. So they wait while saving fails,
  // and since the slot hears no other tab meanwhile, it has to catch up before they go.
  @progress.read_again()
  if not @progress.has_failed {
    @shelf.save((day, text) => Storage.set(:local, steps_key(day), text))
  }
}

task keep_time {
  run while @play.phase != :paused and @play.phase != :won

  var last_frame = await Window.next_frame()
  loop {
    now = await Window.next_frame()

    // A hidden tab gets no frames, so a long gap counts as a short one.
    @play.advance(min(now - last_frame, 250.0) / 1000.0)
    last_frame = now
  }
}
