// What the pointer or the keyboard's focus is aimed at in the hall, and what a click there does.
import ./game/advice
import ./rules/errands { Errand }
import ./session

var aim: Errand? = none

pub live forecast = if session.play.takes_orders() {
  @aim.map(errand => advice.forecast(session.play, errand))
} else {
  none
}

pub fn point_at(errand: Errand?) { @aim = errand }

pub fn point_away_from(errand: Errand) {
  if @aim == errand { @aim = none }
}

// The second half of a double click is ignored, since it would hand papers straight back.
pub fn click(errand: Errand, event: PointerEvent) {
  if event.click_count < 2 { session.send(errand) }
}
