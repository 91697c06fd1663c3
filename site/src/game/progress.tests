import ../rules/tape { Action }
import ./solutions { solution }

test "the best result outlasts a worse win, and starting over" {
  var progress = Progress {}
  var game = Game(:monday, solution(:monday) + List.filled(6, Tape {}), 2)
  game.send(:queue(:exit))
  progress.note(game)
  expect progress.best(:monday) == 3
  game.undo()
  progress.note(game)
  game.send(:queue(:exit))
  progress.note(game)
  game.start_over()
  progress.note(game)
  expect progress.best(:monday) == 2 and progress.best(:tuesday) is none
}

test "whatever was saved, the day opens" (first: Tape, second: Tape, you: Int) {
  tapes = [first, second] + List.filled(6, Tape {})
  game = Progress { records: [Record { day: :friday, tapes, you, best: none }] }.game(:friday)
  expect game.tapes == tapes or game.tapes == blank_tapes()
}

test "a won day comes back from its save as it was, whichever self you are" {
  (day, you) = (each(Day.all), each(0..max_selves))
  tapes = solution(day) + List.filled(max_selves - day.par, Tape {})
  var progress = Progress {}
  progress.note(Game(day, tapes, you))
  reopened = json.decode<Progress>(json.encode(progress)).game(day)
  expect (reopened.tapes, reopened.you) == (tapes, you)
}

// Monday has two tourists.
fn is_loaded(second: Size, action: Action) -> Bool {
  var tapes = blank_tapes()
  tapes[0].record(second, action)
  progress = Progress { records: [Record { day: :monday, tapes, you: 0, best: none }] }
  progress.game(:monday).tapes == tapes
}

test is_loaded {
  59, :pass(1, :owner, :me(7)) => true
  60, :pass(1, :owner, :me(7)) => false
  0, :pass(2, :owner, :me(0))  => false
  0, :pass(0, :owner, :me(8))  => false
  0, :pass(0, :me(-1), :owner) => false
  0, :walk(:tourist(2))        => false
  0, :step_up(:photo, -1)      => false
  0, :stray_pass(1, true)      => true
  0, :stray_pass(2, true)      => false
}
