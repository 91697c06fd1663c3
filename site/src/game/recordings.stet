// Whether recordings that come from a save or a link can be played on a day.
import ../rules/level { Level, minute }
import ../rules/papers { Holder }
import ../rules/tape { Action, Tape }
import ./game { max_selves }

pub fn fits_day(level: Level, tapes: [Tape], you: Int) -> Bool {
  tourists = level.tourists.size
  tapes.size == max_selves
    and 0 <= you < max_selves
    and tapes.all(
      tape => tape.actions.size <= minute and tape.actions.all(action => fits(action, tourists))
    )
}

fn fits(action: Action, tourists: Int) -> Bool {
  match action {
    :walk(:tourist(index)) | :step_up(_, some(index)) | :stray_pass(index, _) =>
      0 <= index < tourists
    :pass(index, from, to) => 0 <= index < tourists and exists(from) and exists(to)
    else => true
  }
}

fn exists(holder: Holder) -> Bool {
  if holder is :me(who) { 0 <= who < max_selves } else { true }
}
