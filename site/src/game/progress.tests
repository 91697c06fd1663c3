import ./samples { full_solution }

test "the best result outlasts a worse win, and starting over" {
  var progress = Progress {}
  var game = Game(:monday, full_solution(:monday), 2)
  game.send(:queue(:exit))
  progress.note(game)
  expect progress.best(:monday) == 3
  game.undo()
  progress.note(game)
  game.send(:queue(:exit))
  progress.note(game)
  game.start_over()
  progress.note(game)
  expect progress.best(:monday) == 2 and progress.best(:tuesday) is none
}
