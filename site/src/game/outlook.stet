// What's ahead of the self that you're playing: its papers, its handovers, and what a click would
// do. Another self can bring or take papers in the very second that your next errand would start,
// so each of the first three functions says which side of that it looks at.
import ../rules/errands { Errand, Outing }
import ../rules/level { minute }
import ../rules/replay { Replay }
import ../rules/station { Station }
import ./game { Game }

// The station as your next errand would start, once any walk or turn is over. It's from before that
// second's handover, which can't change the time, your place or anyone's stamps.
pub fn when_free(game: Game) -> read Station {
  game.replay.frames[game.replay.next_free(game.you, game.cue()) else minute]
}

// Whose papers your next errand would have with it. That's after the handover, so it's a frame on.
pub fn papers_for_errand(game: Game) -> Int? {
  game.replay.frames[min(when_free(game).now + 1, minute)].carried_by(game.you)
}

// Whom the T key goes to: the owner of the papers that you're carrying, or else the first tourist
// who is left on the platform with papers in hand. Unlike the advice, it goes by your hands at the
// cue, before any handover. That's deliberate, since it decides what the key records.
pub fn next_tourist(game: Game) -> Int? {
  if game.replay.frames[game.cue()].carried_by(game.you) is some(tourist) { return tourist }
  departure = game.replay.frames[minute]
  for tourist, papers in departure.papers {
    if papers.holder is :owner and not departure.is_aboard(game.level, tourist) { return tourist }
  }

  none
}

// The self `who` takes a tourist's papers from you, or else brings them.
pub data Handover { second: Int, who: Int, tourist: Int, is_taking: Bool }

// The next that another self has recorded with you.
pub fn next_handover(game: Game) -> Handover? {
  longest = game.tapes.map(tape => tape.actions.size).max() else 0
  for second in when_free(game).now..min(longest, minute) {
    for who, tape in game.tapes {
      :pass(tourist, from, to) = tape.at(second) else continue
      is_taking = from == :me(game.you)
      if is_taking or to == :me(game.you) { return Handover { second, who, tourist, is_taking } }
    }
  }

  none
}

// Papers that another self still has when the train leaves, and which self that is.
pub fn stranded(game: Game) -> (Int, Int)? {
  for tourist, papers in game.replay.frames[minute].papers {
    if papers.holder is :me(who) and who != game.you { return (tourist, who) }
  }

  none
}

// What a click would record, unless it would be refused.
pub fn if_clicked(game: Game, errand: Errand) -> Outing? {
  errands.plan(game.level, game.tapes, game.you, game.cue(), errand) catch _ { return none }
}

pub fn replay_after(game: Game, outing: Outing) -> Replay {
  var tapes = copy game.tapes
  tapes[game.you] = outing.tape
  Replay(game.level, tapes)
}

// What a click on another self would do. If you'd take papers, `after` is how the minute then goes.
pub type Exchange = refused | gives | takes(tourist: Int, after: Replay)

pub fn if_met(game: Game, who: Int) -> Exchange {
  outing = if_clicked(game, :meet(who)) else return :refused
  if outing.deed is :pass(tourist, from, _) and from == :me(who) {
    :takes(tourist, replay_after(game, outing))
  } else {
    :gives
  }
}
