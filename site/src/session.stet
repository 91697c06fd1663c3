// The game that's being played in this tab, and all that changes it.
import widgets/toasts
import ./game/advice
import ./game/game { Game, blank_tapes }
import ./game/words
import ./rules/errands { Errand }

pub var play = Game(:monday, blank_tapes(), 0)

// The errand that the pointer or the keyboard's focus is on.
var aim: Errand? = none

pub live forecast = if @play.takes_orders() {
  @aim.map(errand => advice.forecast(@play, errand))
} else {
  none
}

pub fn point_at(errand: Errand?) { @aim = errand }

pub fn send(errand: Errand) {
  @aim = none
  @play.send(errand) catch refusal {
    toasts.show(words.refusal(@play.level, refusal), kind: :warning)
  }
}

pub fn seek(second: Int) { @play.seek(second) }

pub fn toggle_clock() { @play.toggle_clock() }

pub fn end_minute() { @play.end_minute() }

pub fn take_over(who: Int) { @play.take_over(who) }

pub fn undo() { @play.undo() }

task keep_time {
  run while @play.phase != :paused and @play.phase != :won

  var last_frame = await Window.next_frame()
  loop {
    now = await Window.next_frame()

    // A hidden tab gets no frames, so a long gap counts as a short one.
    @play.advance(min(now - last_frame, 250.0) / 1000.0)
    last_frame = now
  }
}
