// A day together with recordings that win it. That's what sets a par, and what a link holds.
import ../rules/level { Level }
import ../rules/replay { Replay }
import ../rules/tape { Action, Tape }
import ./design { Design }
import ./recordings { fits_day }

pub type Challenge { pub readonly design: Design, pub readonly win: List<Tape> }
  claim @design.is_within_limits() and is_win(@design.level, @win)

pub fn Challenge.of(take design: Design, take win: List<Tape>) -> Challenge? {
  claim (result is not none) == (design.is_within_limits() and is_win(design.level, win))
  claim if result is some(made) { made.design == design and made.win == win }

  if design.is_within_limits() and is_win(design.level, win) {
    Challenge { design, win }
  } else {
    none
  }
}

// It takes any tapes at all, and only replays those that fit the day.
pub fn is_win(level: Level, tapes: [Tape]) -> Bool {
  claim if result { tapes.size == 8 and Replay(level, tapes).is_success(level) }

  if not fits_day(level, tapes, 0) { return false }
  for who, tape in tapes {
    if not tape.actions.all(action => can_be_clicked(action, who)) { return false }
  }

  Replay(level, tapes).is_success(level)
}

// The station allows two things that no click records, and either could set a par that a player
// can't meet. At the door, for one, papers could be left with a self who isn't counted.
pub fn can_be_clicked(action: Action, who: Int) -> Bool {
  match action {
    :walk(:door) => false
    :pass(_, from, to) => from == :me(who) or to == :me(who)
    else => true
  }
}
