// The line under the hall: what to do next, or what would come of the errand that's pointed at.
import ../rules/errands { Errand, Outing }
import ../rules/level { minute }
import ../rules/papers { Stamp }
import ../rules/replay { Flag, Replay }
import ../rules/station { Station }
import ../rules/tape { Action }
import ./game { Game, max_selves }
import ./words

pub data Forecast { text: Text, is_trouble: Bool, outing: Outing? }

pub fn forecast(game: Game, errand: Errand) -> Forecast {
  outing = errands.plan(game.level, game.tapes, game.you, game.cue(), errand) catch refusal {
    return Forecast { text: words.refusal(game.level, refusal), is_trouble: true, outing: none }
  }

  var text = words.outing(game.level, outing)
  if is_recording_over(game) { text.add(" That replaces the rest of your minute.") }

  known = game.replay.flags()
  fresh = replay_after(game, outing).flags().first_where(flag => not known.has(flag))
  if fresh is some(flag) { text.add(" But then {words.flag(game.level, flag)}") }
  Forecast { text, is_trouble: fresh is not none, outing }
}

fn replay_after(game: Game, outing: Outing) -> Replay {
  var tapes = copy game.tapes
  tapes[game.you] = outing.tape
  Replay(game.level, tapes)
}

fn is_recording_over(game: Game) -> Bool { game.cue() < game.tapes[game.you].actions.size }

pub fn prompt(game: Game) -> Text {
  if game.phase is :departing { return farewell(game) }
  if game.phase is :rewinding { return "…and the minute begins again." }
  if game.is_solved() { return "Everyone catches the train!" }
  if game.replay.flags().first() is some(flag) {
    remedy = if is_mended_by_taking_papers(game, flag) {
      " Click that self to take the papers."
    } else {
      ""
    }

    return "At {words.time(flag.second)}, {words.flag(game.level, flag)}{remedy}"
  }

  if is_recording_over(game) {
    return "You're looking at your own past. A new errand replaces all that you did from here on."
  }

  // Another self may bring or take papers in the very second that your next errand would start.
  station = when_free(game)
  if game.replay.frames[min(station.now + 1, minute)].carried_by(game.you) is some(tourist) {
    return with_papers(game, tourist)
  }

  if station.carried_by(game.you) is not none and next_handover(game) is some(news) { return news }

  with_free_hands(game)
}

// Whether the flag is on a place-holder whose papers can't be stamped, and a click on that self
// would take them, clear the flag and raise no other.
fn is_mended_by_taking_papers(game: Game, flag: Flag) -> Bool {
  if flag.action is not :step_up(_, none) or flag.cause is not :lacks(_) | :already_has(_) {
    return false
  }

  outing = if_clicked(game, :meet(flag.who)) else return false
  known = game.replay.flags()
  outing.deed is :pass(_, from, _)
    and from == :me(flag.who)
    and replay_after(game, outing).flags().all(left => left != flag and known.has(left))
}

// The station as your next errand would find it, once any walk or turn is over.
fn when_free(game: Game) -> read Station {
  game.replay.frames[game.replay.next_free(game.you, game.cue()) else minute]
}

// What a click would record, unless it would be refused.
fn if_clicked(game: Game, errand: Errand) -> Outing? {
  errands.plan(game.level, game.tapes, game.you, game.cue(), errand) catch _ { return none }
}

// What a click does depends on who has which papers by then, so it isn't enough that it's allowed.
fn would_do(game: Game, errand: Errand, deed: Action) -> Bool {
  if_clicked(game, errand)?.deed == deed
}

// Tells of the next handover that another self has recorded with you.
fn next_handover(game: Game) -> Text? {
  for second in when_free(game).now..minute {
    for who, tape in game.tapes {
      :pass(tourist, from, to) = tape.at(second) else continue
      (other, papers) = (words.number(who), words.papers(game.level, tourist))
      if from == :me(game.you) {
        return "{other} takes {papers} from you at {words.time(second)}."
      }

      if to == :me(game.you) { return "{other} hands you {papers} at {words.time(second)}." }
    }
  }

  none
}

fn farewell(game: Game) -> Text {
  aboard = game.replay.frames[minute].count_aboard(game.level)
  if aboard == game.level.tourists.size { return "Everyone is aboard, but a flag is still up." }
  "The train leaves with {aboard} of {game.level.tourists.size} aboard…"
}

fn with_papers(game: Game, tourist: Int) -> Text {
  owner = game.level.tourists[tourist]
  papers = when_free(game).papers[tourist]
  next = owner.wants.filter(stamp => papers.are_ready_for(stamp))
  if next.is_empty() {
    if not would_do(game, :visit(tourist), :pass(tourist, :me(game.you), :owner)) {
      return next_handover(game)
        else "There's no time to hand the papers back. Undo, and leave {owner.name} to your next self."
    }

    return "That's every stamp. Click {owner.name} to hand the papers back."
  }

  open = next.filter(window => arrival(game, window) <= game.level.hours(window).last_entry)
  in_time = open.filter(window => would_do(game, :queue(window), :step_up(window, tourist)))
  if not in_time.is_empty() {
    "Click the {in_time.map(window => window.title).join(" or ")} window to get {words.papers(game.level, tourist)} stamped."
  } else if next_handover(game) is some(news) {
    news
  } else if open.is_empty() {
    "You're too late to join the {next[0].title} line. These papers need a self who holds a place in it."
  } else {
    "There's no time for another stamp. Undo, and leave {owner.name} to your next self."
  }
}

fn arrival(game: Game, window: Stamp) -> Int {
  station = when_free(game)
  here = station.team[game.you].place
  min(minute, station.now + game.level.time_to_reach(here, :window(window)))
}

fn with_free_hands(game: Game) -> Text {
  if game.selves_used() == 0 {
    "Click a tourist to collect their papers, or a window to hold a place. The clock waits while you think."
  } else if game.tapes[game.you].is_blank() {
    "You're {words.number(game.you)} now. Click a tourist or a window, or an earlier self to pass papers."
  } else if stranded(game) is some((tourist, who)) {
    about_stranded(game, tourist, who)
  } else if game.day is :week(:monday)
      and game.selves_used() == 1
      and game.replay.frames[minute].count_aboard(game.level) == 1 {
    "One is aboard, and there's no time for the other. End this minute, and come back as a new self."
  } else if game.selves_used() == max_selves {
    "The hall has no room for more of you. Click a number on the timeline to change what that self does."
  } else {
    "Your hands are free. Start another errand, or end this minute to bring in another self."
  }
}

// Papers that another self still has when the train leaves, and which self that is.
fn stranded(game: Game) -> (Int, Int)? {
  for tourist, papers in game.replay.frames[minute].papers {
    if papers.holder is :me(who) and who != game.you { return (tourist, who) }
  }

  none
}

fn about_stranded(game: Game, tourist: Int, who: Int) -> Text {
  trouble = "{words.number(who)} is left holding {words.papers(game.level, tourist)}"
  if if_clicked(game, :meet(who)) is some(outing) {
    // It isn't done with them if taking them would raise a flag, or cost them a stamp.
    after = replay_after(game, outing)
    if outing.deed == :pass(tourist, :me(who), :me(game.you))
        and after.flags().is_empty()
        and after.frames[minute].count_stamps() == game.replay.frames[minute].count_stamps() {
      return "{trouble}. Click that self to take them once it's done."
    }
  } else if next_handover(game) is none {
    return "{trouble}, and you can't catch it in time."
  }

  "{trouble} when the train leaves."
}

// The owner of the papers that you're carrying, or else the first tourist who is left on the
// platform with papers in hand.
pub fn next_tourist(game: Game) -> Int? {
  if game.replay.frames[game.cue()].carried_by(game.you) is some(tourist) { return tourist }
  departure = game.replay.frames[minute]
  for tourist, papers in departure.papers {
    if papers.holder is :owner and not departure.is_aboard(game.level, tourist) { return tourist }
  }

  none
}
