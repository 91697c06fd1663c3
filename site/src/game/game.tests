import random
import ./advice
import ./progress { Progress }
import ./samples { full_solution }

fn monday() -> Game { Game(:monday, blank_tapes(), 0) }

// Monday is won by these two selves, once the second has handed Bruno's papers back.
const all_of_ada: List<Errand> = [:visit(0), :queue(:photo), :queue(:passport), :visit(0)]
const brunos_stamps: List<Errand> = [:visit(1), :queue(:photo), :queue(:passport), :queue(:visa)]

fn settle(edit game: Game) {
  while game.phase != :paused and game.phase != :won { game.advance(0.1) }
}

fn play(edit game: Game, errands: [Errand]) {
  for errand in errands { game.send(errand) }
  settle(edit game)
}

fn next_minute(edit game: Game) {
  game.end_minute()
  settle(edit game)
}

test "errands given in a hurry follow one another, and the clock stops after the last" {
  var game = monday()
  play(edit game, [:visit(0), :queue(:photo)])
  expect game.second() == 18 and game.replay.frames[18].papers[0].stamps == [:photo]
}

test "the minute begins again with a new self, unless you did nothing" {
  var game = monday()
  next_minute(edit game)
  expect game.cast() == [0]
  play(edit game, [:visit(0)])
  next_minute(edit game)
  expect (game.you, game.second(), game.selves_used()) == (1, 0, 1) and game.cast() == [0, 1]
}

test "the minute ends by itself, whether you wait it out or work to the last second" {
  var game = monday()
  play(edit game, [:visit(0)])
  game.toggle_clock()
  settle(edit game)
  expect (game.you, game.second()) == (1, 0)
  game.seek(56)
  play(edit game, [:visit(1)])
  expect (game.you, game.second()) == (2, 0)
}

test "with the hall full, you come back as the same self" {
  var game = monday()
  for _ in 0..max_selves {
    play(edit game, [:queue(:health)])
    next_minute(edit game)
  }

  expect (game.you, game.selves_used()) == (7, 8)
}

test "nothing is recorded between minutes, and Undo calls off the departure" {
  var game = monday()
  play(edit game, [:visit(0)])
  recorded = copy game.tapes
  game.end_minute()
  game.advance(0.5)
  game.send(:queue(:photo))
  game.cut(0, 0)
  game.end_minute()
  expect game.tapes == recorded
  game.undo()
  expect (game.you, game.second()) == (0, 4) and game.phase == :paused
  game.undo()
  expect game.tapes == blank_tapes() and not game.can_undo()
}

test "the day is won once the last errand has played out, and a stray click can't spoil it" {
  var game = monday()
  play(edit game, all_of_ada)
  next_minute(edit game)
  play(edit game, brunos_stamps + [:visit(1), :visit(0)])
  expect game.phase == :won and game.second() == 51
  game.start_over()
  expect game.selves_used() == 0
  game.undo()
  expect game.is_solved()
}

test "undoing the winning errand leaves the finale, and a cut takes the win away" {
  var game = monday()
  play(edit game, all_of_ada)
  next_minute(edit game)
  play(edit game, brunos_stamps + [:visit(1)])
  game.undo()
  expect game.phase == :paused and not game.is_solved()
  play(edit game, [:visit(1)])
  expect game.phase == :won
  game.resume()
  game.cut(0, 30)
  game.end_minute()
  expect game.phase == :departing and game.replay.boards_at(game.level, 0) is none
}

test "an errand given between two seconds counts from the next one" {
  var game = monday()
  game.toggle_clock()
  game.advance(1.25)
  expect game.second() == 2
  game.send(:visit(0))
  expect game.tapes[0].actions.find(:walk(:tourist(0))) == 3
}

test "a self can be taken over, but not between minutes, and an erased one is the next to return" {
  var game = monday()
  for tourist in 0..2 {
    play(edit game, [:visit(tourist)])
    next_minute(edit game)
  }

  game.take_over(1)
  game.cut(0, 0)
  game.end_minute()
  game.take_over(2)
  expect game.you == 1
  settle(edit game)
  expect game.you == 0
}

test "a removal stops the clock at the second that it showed, and so does its Undo" {
  var game = monday()
  play(edit game, [:visit(0)])
  next_minute(edit game)
  if each(true, false) { game.toggle_clock() } else { game.send(:queue(:photo)) }
  game.advance(0.6)
  (shown, recorded) = (game.second(), copy game.tapes)
  expect game.clock > F64(shown) and game.cue() > shown
  game.remove_you()
  expect (game.cast(), game.clock, game.phase) == ([0], F64(shown), :paused)
  game.undo()
  expect (game.tapes, game.you, game.clock, game.phase) == (recorded, 1, F64(shown), :paused)
}

test "you can't be removed when you're alone, between minutes, or as the day is won" {
  var game = monday()
  play(edit game, all_of_ada)
  expect_to_stay(game)
  next_minute(edit game)
  play(edit game, brunos_stamps)
  expect game.can_remove_you()
  if each(true, false) { game.end_minute() } else { game.send(:visit(1)) }
  while game.phase is not :paused | :won {
    expect_to_stay(game)
    game.advance(0.1)
  }

  if game.phase is :won { expect_to_stay(game) }
}

fn expect_to_stay(game: Game) {
  var after = copy game
  after.remove_you()
  expect after == game and not game.can_remove_you()
}

// A day on which selves are often taken over or erased, and pass a lot of papers.
fn tangled_game(seed: Int) -> Game {
  var dice = random.new(seed), game = Game(:sunday, blank_tapes(), 0)
  for _ in 0..12 {
    game.take_over(dice.below(max_selves))
    game.resume()
    for errand in [Errand.visit(dice.below(3)), :queue(:photo), :meet(dice.below(max_selves))] {
      game.send(errand) catch _ {}
    }

    game.seek(0)
    if dice.below(6) == 0 { game.cut(dice.below(max_selves), 0) }
  }

  game
}

test "those who are left have the minute that they'd have had after Erase, but for their numbers" {
  before = tangled_game(each(0..40))
  for you in 0..max_selves {
    var erased = copy before
    erased.take_over(you)
    var removed = copy erased
    erased.cut(you, 0)
    removed.remove_you()
    others = cast_of(erased.tapes)
    expect removed.cast() == List.filled_by(others.size, who => who)
    expect removed.you == others.size - 1 and removed.selves_used() == others.size
    for second, frame in removed.replay.frames {
      twin = erased.replay.frames[second]
      expect frame.papers.map(it => it.stamps) == twin.papers.map(it => it.stamps)
      for who, was in others {
        (person, same) = (frame.team[who], twin.team[was])
        expect (person.place, person.activity) == (same.place, same.activity)
        expect (person.latest.flag is none) == (same.latest.flag is none)
        expect frame.carried_by(who) == twin.carried_by(was)
      }
    }
  }
}

test "Undo keeps the last 1,000 steps, and Redo brings them all back" {
  (pairs, kept) = each((20, 40), (501, 1000))
  var game = monday()
  for _ in 0..pairs {
    game.send(:visit(0))
    game.start_over()
  }

  for step in 0..kept {
    expect game.can_undo()
    game.undo()
    expect game.selves_used() == 1 - step % 2
  }

  expect not game.can_undo()
  for step in 0..kept {
    expect game.can_redo()
    game.redo()
    expect game.selves_used() == 1 - step % 2
  }

  expect not game.can_redo()
}

type Click =
  | send(u8)
  | cut(who: u8, second: u8)
  | remove_you
  | take_over(u8)
  | seek(u8)
  | toggle_clock
  | end_minute
  | start_over
  | resume
  | undo
  | redo
  | frame
  | next_phase

type Clicks = List<Click> where it.size <= 24

const some_errands: List<Errand> = [
  :visit(0), :visit(1), :queue(:photo), :queue(:passport), :queue(:visa), :meet(0), :meet(1),
]

fn make(edit game: Game, click: Click) {
  match click {
    :send(choice) => game.send(some_errands[choice % some_errands.size]) catch _ {}
    :cut(who, second) => game.cut(who % 3, second % 60)
    :remove_you => game.remove_you()
    :take_over(who) => game.take_over(who % 3)
    :seek(second) => game.seek(Int(second % 64) - 1)
    :toggle_clock => game.toggle_clock()
    :end_minute => game.end_minute()
    :start_over => game.start_over()
    :resume => game.resume()
    :undo => game.undo()
    :redo => game.redo()
    :frame => game.advance(0.25)
    :next_phase => {
      phase = copy game.phase
      while game.phase == phase and phase is not :paused | :won { game.advance(0.25) }
    }
  }
}

test "whatever is clicked, Undo and Redo agree with plain stacks, and the game can be saved" (
  clicks: Clicks,
) {
  // Starting from a win lets a few clicks reach the finale, and spoil it.
  var game = Game(:wednesday, full_solution(:wednesday), 1)
  var stack = List<(List<Tape>, Int)>(), saved = Progress {}
  var undone = List<(List<Tape>, Int, Int)>()
  for click in clicks {
    was = copy game
    make(edit game, click)
    is_a_step = match click {
      :send(_) => game.phase != was.phase
      :cut(_, _) => was.takes_orders()
      :remove_you => was.takes_orders() and was.cast() != [was.you]
      :start_over => true
      else => was.phase is :paused | :waiting | :running(_) and game.phase is :departing
    }

    if is_a_step {
      stack.push((was.tapes, was.you))
      undone.clear()
    }

    if click is :undo {
      if not stack.is_empty() { undone.push((was.tapes, was.you, was.second())) }
      expect (game.tapes, game.you) == (stack.pop() else (was.tapes, was.you))
    }

    if click is :redo {
      if undone.pop() is some(step) {
        stack.push((was.tapes, was.you))
        expect (game.tapes, game.you, game.second()) == step and game.phase == :paused
      } else {
        expect game == was
      }
    }

    expect game.can_undo() == not stack.is_empty() and game.can_redo() == not undone.is_empty()
    expect not advice.prompt(game).is_empty()

    saved.note(game)
    reopened = samples.reopened(saved, :wednesday)
    expect (reopened.tapes, reopened.you) == (game.tapes, game.you)
  }
}
