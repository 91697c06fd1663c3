import ../rules/errands { Errand }
import ./days { Day }
import ./game { Game, blank_tapes }
import ./samples { full_solution, small, small_win }

test "a remix is won by its day's solution, and not by blank tapes" {
  day = each(Day.all)
  expect Challenge.of(Design.remix(day), full_solution(day)) is not none
  expect Challenge.of(Design.remix(day), blank_tapes()) is none
}

test "a win that no clicks could record doesn't count" {
  level = small.level
  var tapes = small_win
  expect is_win(level, tapes)
  if each(true, false) {
    // No. 2, whose tape is blank, minds Ada's papers at the door.
    tapes[0].record(13, :walk(:door))
    tapes[0].record(20, :pass(0, :me(0), :me(1)))
    tapes[0].record(21, :pass(0, :me(1), :me(0)))
    tapes[0].record(22, :walk(:tourist(0)))
    tapes[0].record(30, :pass(0, :me(0), :owner))
  } else {
    // No. 2 makes No. 1 hand them back.
    tapes[0].actions.truncate(17)
    tapes[1].record(0, :walk(:tourist(0)))
    tapes[1].record(20, :pass(0, :me(0), :owner))
  }

  expect Replay(level, tapes).is_success(level) and not is_win(level, tapes)
}

test "any tapes can be judged" (first: Tape, second: Tape, blanks: u8) {
  tapes = [first, second] + List.filled(5 + blanks % 3, Tape {})
  expect not is_win(Design.remix(:sunday).level, tapes)
}

test "whatever clicks record is of a kind that counts" (clicks: List<(u8, u8, u8)>) {
  choices: List<Errand> = [:visit(0), :visit(1), :meet(0), :meet(1), :meet(2), :queue(:photo)]
  var game = Game(:monday, blank_tapes(), 0)
  for (who, second, choice) in clicks {
    game.take_over(who % 3)
    game.seek(second % 30)
    game.send(choices[choice % choices.size]) catch _ { continue }
    expect game.tapes[game.you].actions.all(action => can_be_clicked(action, game.you))
  }
}
