import ./solutions { solution }

test "the best result outlasts a worse win, and starting over" {
  var progress = Progress {}
  var game = Game(:monday, solution(:monday) + List.filled(6, Tape {}), 2)
  game.send(:queue(:exit))
  progress.note(game)
  expect progress.best(:monday) == 3
  game.undo()
  progress.note(game)
  game.send(:queue(:exit))
  progress.note(game)
  game.start_over()
  progress.note(game)
  expect progress.best(:monday) == 2 and progress.best(:tuesday) is none
}

test "stars go by par" {
  expect [3, 4, 5, 6, 8].map(selves => stars(:saturday, selves)) == [3, 3, 2, 1, 1]
}

test "whatever was saved, the day opens" (first: Tape, second: Tape, you: Int) {
  tapes = [first, second] + List.filled(6, Tape {})
  game = Progress { records: [Record { day: :friday, tapes, you, best: none }] }.game(:friday)
  expect game.tapes == tapes or game.tapes == blank_tapes()
}
