// The days, recordings and saves that several files' tests share.
import ../rules/errands { Errand }
import ../rules/level { Level }
import ../rules/tape { Tape }
import ./challenge { Challenge }
import ./days { Day }
import ./design { Design }
import ./game { Game, blank_tapes, max_selves }
import ./progress { Progress }
import ./saves { Saves }
import ./solutions { solution }

// Each self runs its errands from the top of the minute.
pub fn recorded(level: Level, parts: [List<Errand>]) -> List<Tape> {
  var tapes = blank_tapes()
  for who, part in parts {
    var now = 0
    for errand in part {
      outing = errands.plan(level, tapes, who, now, errand) catch _ {
        panic("an errand is refused")
      }

      tapes[who] = outing.tape
      now = outing.ends
    }
  }

  tapes
}

// The small day is a New day as it comes. One self wins it with these errands.
pub const small = Design.starter()
pub const small_errands: List<Errand> = [:visit(0), :queue(:photo), :visit(0)]
pub const small_win = recorded(small.level, [small_errands])

// A day's solution, with a blank tape for each self that it doesn't use.
pub fn full_solution(day: Day) -> List<Tape> {
  solution(day) + List.filled(max_selves - day.par, Tape {})
}

pub fn won(design: Design, win: List<Tape>) -> Challenge {
  Challenge.of(design, win) else panic("it's a win")
}

pub fn reopened(week: Progress, day: Day) -> Game { Saves { week }.game(:week(day)) }

// Monday's solution, in which you're No. 2. With a flag, No. 3 has cut in at Photo.
pub fn monday_save(has_flag: Bool) -> Progress {
  var game = Game(:monday, full_solution(:monday), 2)
  if has_flag { game.send(:queue(:photo)) }
  var saved = Progress {}
  saved.note(Game(:monday, game.tapes, 1))
  saved
}
