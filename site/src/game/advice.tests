import random
import ./days { Day }
import ./game { blank_tapes }
import ./solutions { script }

// No. 1 joins the Photo line at 0:08 with Ada's papers, and you're No. 2 at 0:00.
fn second_minute() -> Game {
  var game = Game(:monday, blank_tapes(), 0)
  game.send(:visit(0))
  game.send(:queue(:photo))
  Game(:monday, game.tapes, 1)
}

test "a forecast says when a harmless errand happens" {
  seen = forecast(second_minute(), :visit(1))
  expect seen.text == "You'll collect Bruno's papers at 0:03." and not seen.is_trouble
}

test "a forecast warns of the first flag that an errand would raise" {
  seen = forecast(second_minute(), :queue(:photo))
  expect seen.is_trouble
  expect seen.text
    == "You'll hold a place at Photo, for a turn at 0:03. "
      + "But then No. 1 can't get Ada's papers stamped at Photo: No. 2 is ahead in line."
}

test "a forecast says why an errand would be refused" {
  expect forecast(second_minute(), :visit(0)).text
    == "You can't collect Ada's papers: No. 1 has them."
}

test "papers are taken from an earlier self once it has finished with them" {
  expect forecast(second_minute(), :meet(0)).text
    == "You'll pass Ada's papers from No. 1 to No. 2, beside Photo at 0:18."
}

test "the prompt leads through a tourist's stamps in order" {
  var game = Game(:monday, blank_tapes(), 0)
  game.send(:visit(0))
  expect prompt(game) == "Click the Photo window to get Ada's papers stamped."
  game.send(:queue(:photo))
  expect prompt(game) == "Click the Passport window to get Ada's papers stamped."
  game.send(:queue(:passport))
  expect prompt(game) == "That's every stamp. Click Ada to hand the papers back."
  game.send(:visit(0))
  expect prompt(game).starts_with("One is aboard, and there's no time for the other.")
  game.end_minute()
  expect prompt(game) == "The train leaves with 1 of 2 aboard…"
}

test "the prompt never sends you to a line that's shut, and reminds you of a place-holder" {
  var game = Game(:wednesday, blank_tapes(), 0)
  game.send(:queue(:visa))
  game = Game(:wednesday, game.tapes, 1)
  for errand in [Errand.visit(0), :queue(:photo), :queue(:passport)] { game.send(errand) }
  expect prompt(game).starts_with("You're too late to join the Visa line.")
  game.send(:meet(0))
  expect prompt(game).starts_with("No. 1 is left holding Greta's papers.")
}

test "the prompt offers a window for just as long as there's time for it" {
  var game = Game(:monday, blank_tapes(), 0)
  game.send(:visit(0))
  game.seek(each(4..=60))
  expect prompt(game).starts_with("There's no time") == forecast(game, :queue(:photo)).is_trouble
}

test "a flag comes before any other advice" {
  var game = second_minute()
  game.send(:queue(:photo))
  expect prompt(game).starts_with("At 0:09, No. 1 can't get Ada's papers stamped")
}

test "with the clock paused at a counter, the prompt looks past the stamp that's on its way" {
  var game = Game(:monday, blank_tapes(), 0)
  for errand in [Errand.visit(0), :queue(:photo)] { game.send(errand) }
  game.seek(11)
  expect prompt(game) == "Click the Passport window to get Ada's papers stamped."
}

test "the prompt says so when it's too late to hand papers back" {
  var game = Game(:tuesday, blank_tapes(), 0)
  game.send(:visit(3))
  game.seek(44)
  game.send(:queue(:photo))
  expect prompt(game)
    == "There's no time to hand the papers back. Undo, and leave Farid to your next self."
}

test "the prompt says so when it's too late to catch a self who is left holding papers" {
  var game = Game(:monday, blank_tapes(), 0)
  game.send(:visit(0))
  game = Game(:monday, game.tapes, 1)
  game.send(:queue(:exit))
  game.seek(58)
  expect prompt(game) == "No. 1 is left holding Ada's papers, and you can't catch it in time."
}

test "a self who holds two places is flagged at the second only until the papers are taken back" {
  var game = Game(:friday, blank_tapes(), 0)
  for window in [Stamp.visa, :exit] { game.send(:queue(window)) }
  game = Game(:friday, game.tapes, 1)
  for errand in [Errand.visit(0), :queue(:photo), :queue(:passport), :meet(0)] { game.send(errand) }
  expect prompt(game)
    == "At 0:49, No. 1 can't get the papers in its hand stamped at Exit: they need the Customs stamp first."
      + " Click that self to take the papers."
  game.send(:meet(0))
  expect prompt(game) == "Click the Health window to get Kofi's papers stamped."
}

// Gives each self its errands in turn, and leaves you as the last.
fn played(day: Day, parts: [List<Errand>]) -> Game {
  var game = Game(day, blank_tapes(), 0)
  for who, part in parts {
    game = Game(day, game.tapes, who)
    for errand in part { game.send(errand) }
  }

  game
}

test "papers that already have a place-holder's stamp can be taken back too" {
  game = played(:wednesday, [
    [:queue(:visa), :queue(:photo)],
    [:visit(0), :queue(:photo), :queue(:passport), :meet(0)],
  ])
  expect prompt(game).ends_with("they already have that stamp. Click that self to take the papers.")
}

test "taking the papers isn't advised if another self would then be flagged" {
  // No. 3 takes them from No. 1 after its turn.
  var game = played(:wednesday, [[:queue(:visa)], [:visit(0), :meet(0)], []])
  game.seek(45)
  game.send(:meet(0))
  game = Game(:wednesday, game.tapes, 1)
  expect forecast(game, :meet(0)).text.contains("But then No. 3 can't")
  expect prompt(game).ends_with("they need the Passport stamp first.")
}

test "taking the papers is advised for just the selves and seconds from which it works" {
  set_time_limit(120s)
  flagged = each(
    played(:friday, [
      [:queue(:visa), :queue(:exit)],
      [:visit(0), :queue(:photo), :queue(:passport), :meet(0)],
    ]),
    played(:wednesday, [[:queue(:visa)], [:visit(0), :meet(0), :visit(1)]]),
  )
  var advised = 0
  for you in 0..3 {
    for second in 0..=minute {
      var game = Game.on(flagged.day, flagged.level, flagged.tapes, you)
      game.seek(second)
      is_advised = prompt(game).ends_with("Click that self to take the papers.")
      game.send(:meet(0)) catch _ {}
      has_taken = game.tapes[you].actions.last() is some(:pass(_, :me(0), _))
      expect is_advised == (has_taken and game.replay.flags().is_empty())
      if is_advised { advised += 1 }
    }
  }

  expect advised > 20
}

// The errands that the prompt's words tell you to click.
fn suggested(game: Game) -> List<Errand> {
  text = prompt(game)
  var found = List<Errand>()
  for window in Stamp.all {
    if text.starts_with("Click the") and text.contains(window.title) { found.push(:queue(window)) }
  }

  for i, tourist in game.level.tourists {
    if text.contains("Click {tourist.name}") { found.push(:visit(i)) }
  }

  for who in game.cast() {
    is_named = text.starts_with(words.number(who)) or text.contains(", {words.number(who)} can't")
    if text.contains("Click that self") and is_named { found.push(:meet(who)) }
  }

  found
}

test "at any second after any move of a solution, what the prompt suggests can be done" {
  set_time_limit(120s)
  day = each(Day.all)
  var game = Game(day, blank_tapes(), 0), suggestions = 0
  for who, moves in script(day) {
    game = Game(day, game.tapes, who)
    for move in moves {
      match move {
        :visit(tourist) => game.send(:visit(tourist))
        :queue(window) => game.send(:queue(window))
        :meet(other) => game.send(:meet(other))
        :wait_until(second) => game.seek(second)
      }

      var paused = copy game
      for second in 0..=minute {
        paused.seek(second)
        for errand in suggested(paused) {
          expect errands.plan(game.level, game.tapes, who, second, errand) succeeds
          suggestions += 1
        }
      }
    }
  }

  expect suggestions > 100
}

// The game once this click's errand is over, unless it's refused.
fn clicked(take game: Game, errand: Errand) -> Game? {
  game.send(errand) catch _ { return none }
  game
}

fn does_what_it_says(game: Game, errand: Errand, tourist: Int?) -> Bool {
  text = prompt(game)
  after = clicked(game, errand) else return false
  (was, now) = (after.replay.frames[after.cue() - 1], after.replay.frames[after.cue()])
  deed = after.tapes[game.you].actions.last() else return false
  if text.ends_with("Click that self to take the papers.") {
    return errand is :meet(who)
      and deed is :pass(_, from, _)
      and from == :me(who)
      and after.replay.flags().size < game.replay.flags().size
  }

  named = tourist else return false
  match errand {
    :queue(window) => now.papers[named].holder == :me(game.you)
      and now.papers[named].stamps == was.papers[named].stamps + [window]
    :visit(_) => deed == :pass(named, :me(game.you), :owner) and now.is_aboard(game.level, named)
    :meet(who) => deed == :pass(named, :me(who), :me(game.you))
      and after.replay.flags().is_empty()
      and now.papers[named].stamps == game.replay.frames[minute].papers[named].stamps
  }
}

// Checks the prompt's words against what each click then does, and what the recordings do if
// there's none.
fn expect_true_advice(game: Game) {
  (text, you, frames) = (prompt(game), game.you, game.replay.frames)
  tourist = game.level.tourists.find_where(
    one => text.contains("{one.name}'s") or text.contains(" {one.name} to ")
  )
  for errand in suggested(game) { expect does_what_it_says(game, errand, tourist) }

  free = game.replay.next_free(you, game.cue()) else minute
  if text.starts_with("Your hands are free") {
    expect frames[min(free + 1, minute)].carried_by(you) is none
  }

  if text.starts_with("There's no time") or text.starts_with("You're too late") {
    held = frames[minute].carried_by(you)
    expect held is not none and (tourist is none or tourist == held)
  }

  for who in game.cast() {
    if not text.starts_with(words.number(who)) { continue }
    papers = frames.map(frame => frame.papers[tourist else panic("it names them")])
    if text.contains("is left holding") { expect papers[minute].holder == :me(who) }
    if text.contains("can't catch it") { expect clicked(game, :meet(who)) is none }
    for second in 0..minute {
      if not text.ends_with("at {words.time(second)}.") { continue }
      (from, to) = if text.contains("from you") { (you, who) } else { (who, you) }
      passes = game.tapes.map(tape => tape.at(second))
      expect second >= free and passes.has(:pass(tourist else -1, :me(from), :me(to)))
    }
  }
}

// Three selves run errands in any order, and pass papers often. Few of those that raise a flag are
// kept, since a flag hides the other advice.
fn play_at_random(edit game: Game, edit dice: random.Rng) {
  var tried = Game.on(game.day, game.level, game.tapes, dice.below(3))
  if dice.below(4) == 0 { tried.seek(tried.cue() + dice.below(20)) }
  errand: Errand = match dice.below(3) {
    0 => :visit(dice.below(game.level.tourists.size))
    1 => :queue(Stamp.all[dice.below(6)])
    else => :meet((tried.you + 1 + dice.below(2)) % 3)
  }

  tried.send(errand) catch _ { return }
  if tried.replay.flags().size <= game.replay.flags().size or dice.below(30) == 0 { game = tried }
}

test "in any game, as any self and at any second, the advice is true and its clicks do what it says" {
  set_time_limit(120s)
  seed = each(0..28)
  var dice = random.new(seed), game = Game(Day.all[seed % 7], blank_tapes(), 0)
  for _ in 0..40 {
    before = copy game.tapes
    play_at_random(edit game, edit dice)
    if game.tapes == before { continue }
    for you in 0..3 {
      var paused = Game.on(game.day, game.level, game.tapes, you)
      for second in game.tapes[you].actions.size..=minute {
        paused.seek(second)
        expect_true_advice(paused)
      }
    }
  }
}
