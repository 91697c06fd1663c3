// What the pointer or the keyboard's focus is aimed at in the hall, and what a click there does.
import ./game/advice
import ./rules/errands { Errand }
import ./session

var aim: Errand? = none

pub live forecast = if session.play.takes_orders() {
  @aim.map(errand => advice.forecast(session.play, errand))
} else {
  none
}

pub fn point_at(errand: Errand?) { @aim = errand }

pub fn point_away_from(errand: Errand) {
  if @aim == errand { @aim = none }
}

pub fn click(errand: Errand, event: PointerEvent) {
  if is_first_click(event) { session.send(errand) }
}

// The second half of a double click is ignored wherever it would act on something new. It would
// hand papers straight back, remove another self, or cut at the flag that has moved up the list.
pub fn is_first_click(event: PointerEvent) -> Bool { event.click_count < 2 }
