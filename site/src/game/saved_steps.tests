import ./days { Day }
import ./game { Game, blank_tapes, max_selves }
import ./progress
import ./samples { reopened }

// Ada's papers have been collected, and a turn at Photo has been undone.
fn one_each_way() -> Game {
  var game = Game(:monday, blank_tapes(), 0)
  game.send(:visit(0))
  game.send(:queue(:photo))
  game.undo()
  game
}

test "saved steps are only read with the recordings that they led to" {
  game = one_each_way()
  text = encode(game.tapes, game.history, [])
  expect decode(text, Day.monday.level(), game.tapes) == game.history
  expect decode(text, Day.monday.level(), blank_tapes()) is none
}

test "steps that are spoiled are dropped" {
  game = one_each_way()
  (good, bad) = each(
    (`"redos"`, `"redos`),
    (`"you":0`, `"you":8`),
    (`"you":0`, `"you":-1`),
    (`"second":0`, `"second":61`),
    (`"second":0`, `"second":-1`),
    (`null,null]`, `null]`),
    (`null,null]`, `null,null,null]`),
    (`["photo",0]`, `["photo",2]`),
  )
  text = encode(game.tapes, game.history, [])
  expect text.contains(good)
  expect decode(text.replace(good, bad), Day.monday.level(), game.tapes) is none
}

test "whatever step was saved, taking it leaves a game that can be saved" (
  first: Tape?,
  second: Tape?,
  you: Int,
  at: Int,
) {
  step = Step { tapes: [first, second] + List.filled(6, none), you, second: at }
  text = json.encode(Steps { tapes: blank_tapes(), undos: [step], redos: [] })
  history = decode(text, Day.friday.level(), blank_tapes()) else History {}
  var game = Game.on(:week(:friday), Day.friday.level(), blank_tapes(), 0, history: history)
  var saved = progress.Progress {}
  game.undo()
  saved.note(game)
  expect reopened(saved, :friday).tapes == game.tapes
}

test "a week of the longest recordings takes under a fifth of a browser's 5 MB, and 20 more days fit" {
  busy = Tape { actions: List.filled(minute, :pass(0, :me(1), :me(2))) }
  var tapes = List.filled(max_selves, busy), snapshots = List<Snapshot>()

  // Each step changes one tape, and leaves it as long as a tape can be.
  for step in 0..60 {
    tapes[step % max_selves].actions[step] = :pass(1, :me(1), :me(2))
    snapshots.push(Snapshot { tapes, you: 0, second: 0 })
  }

  history = History { undos: snapshots[..30], redos: snapshots[30..].reversed() }
  steps = encode(snapshots[30].tapes, history, []).size
  expect 7 * steps < 1_000_000

  // Each of my days has a win's tapes too, and a design.
  recordings = encode(tapes, History {}, []).size
  expect 7 * (steps + recordings) + 20 * (steps + 2 * recordings + 4_000) < 5_000_000
}
