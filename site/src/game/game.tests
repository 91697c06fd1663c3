fn monday() -> Game { Game(:monday, blank_tapes(), 0) }

fn settle(edit game: Game) {
  while game.phase != :paused and game.phase != :won { game.advance(0.1) }
}

fn play(edit game: Game, errands: [Errand]) {
  for errand in errands { game.send(errand) }
  settle(edit game)
}

fn next_minute(edit game: Game) {
  game.end_minute()
  settle(edit game)
}

test "errands given in a hurry follow one another, and the clock stops after the last" {
  var game = monday()
  play(edit game, [:visit(0), :queue(:photo)])
  expect game.second() == 18 and game.replay.frames[18].papers[0].stamps == [:photo]
}

test "the minute begins again with a new self, unless you did nothing" {
  var game = monday()
  next_minute(edit game)
  expect game.cast() == [0]
  play(edit game, [:visit(0)])
  next_minute(edit game)
  expect (game.you, game.second(), game.selves_used()) == (1, 0, 1) and game.cast() == [0, 1]
}

test "the minute ends by itself, whether you wait it out or work to the last second" {
  var game = monday()
  play(edit game, [:visit(0)])
  game.toggle_clock()
  settle(edit game)
  expect (game.you, game.second()) == (1, 0)
  game.seek(56)
  play(edit game, [:visit(1)])
  expect (game.you, game.second()) == (2, 0)
}

test "with the hall full, you come back as the same self" {
  var game = monday()
  for _ in 0..max_selves {
    play(edit game, [:queue(:health)])
    next_minute(edit game)
  }

  expect (game.you, game.selves_used()) == (7, 8)
}

test "nothing is recorded between minutes, and Undo calls off the departure" {
  var game = monday()
  play(edit game, [:visit(0)])
  recorded = copy game.tapes
  game.end_minute()
  game.advance(0.5)
  game.send(:queue(:photo))
  game.cut(0, 0)
  game.end_minute()
  expect game.tapes == recorded
  game.undo()
  expect (game.you, game.second()) == (0, 4) and game.phase == :paused
  game.undo()
  expect game.tapes == blank_tapes() and not game.can_undo()
}

test "the day is won once the last errand has played out, and a stray click can't spoil it" {
  var game = monday()
  play(edit game, [:visit(0), :queue(:photo), :queue(:passport), :visit(0)])
  next_minute(edit game)
  play(edit game, [
    :visit(1), :queue(:photo), :queue(:passport), :queue(:visa), :visit(1), :visit(0),
  ])
  expect game.phase == :won and game.second() == 51
  game.start_over()
  expect game.selves_used() == 0
  game.undo()
  expect game.is_solved()
}

test "undoing the winning errand leaves the finale, and a cut takes the win away" {
  var game = monday()
  play(edit game, [:visit(0), :queue(:photo), :queue(:passport), :visit(0)])
  next_minute(edit game)
  play(edit game, [:visit(1), :queue(:photo), :queue(:passport), :queue(:visa), :visit(1)])
  game.undo()
  expect game.phase == :paused and not game.is_solved()
  play(edit game, [:visit(1)])
  expect game.phase == :won
  game.resume()
  game.cut(0, 30)
  game.end_minute()
  expect game.phase == :departing and game.replay.boards_at(game.level, 0) is none
}
