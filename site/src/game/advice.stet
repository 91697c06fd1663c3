// The line under the hall: what to do next, or what would come of the errand that's pointed at.
import ../rules/errands { Errand, Outing }
import ../rules/level { minute }
import ../rules/papers { Stamp }
import ../rules/replay { Flag, Replay }
import ../rules/tape { Action }
import ./game { Game, max_selves }
import ./outlook { Handover, if_clicked, if_met, replay_after, when_free }
import ./words

pub data Forecast { text: Text, is_trouble: Bool, outing: Outing? }

pub fn forecast(game: Game, errand: Errand) -> Forecast {
  outing = errands.plan(game.level, game.tapes, game.you, game.cue(), errand) catch refusal {
    return Forecast { text: words.refusal(game.level, refusal), is_trouble: true, outing: none }
  }

  var text = words.outing(game.level, outing)
  if is_recording_over(game) { text.add(" That replaces the rest of your minute.") }

  known = game.replay.flags()
  fresh = replay_after(game, outing).flags().first_where(flag => not known.has(flag))
  if fresh is some(flag) { text.add(" But then {words.flag(game.level, flag)}") }
  Forecast { text, is_trouble: fresh is not none, outing }
}

fn is_recording_over(game: Game) -> Bool { game.cue() < game.tapes[game.you].actions.size }

pub fn prompt(game: Game) -> Text {
  if game.phase is :departing { return farewell(game) }
  if game.phase is :rewinding { return "…and the minute begins again." }
  if game.is_solved() { return "Everyone catches the train!" }
  if game.replay.flags().first() is some(flag) {
    remedy = if is_mended_by_taking_papers(game, flag) {
      " Click that self to take the papers."
    } else {
      ""
    }

    return "At {words.time(flag.second)}, {words.flag(game.level, flag)}{remedy}"
  }

  if is_recording_over(game) {
    return "You're looking at your own past. A new errand replaces all that you did from here on."
  }

  next_move(game)
}

fn farewell(game: Game) -> Text {
  aboard = game.replay.frames[minute].count_aboard(game.level)
  if aboard == game.level.tourists.size { return "Everyone is aboard, but a flag is still up." }
  "The train leaves with {aboard} of {game.level.tourists.size} aboard…"
}

// Whether the flag is on a place-holder whose papers can't be stamped, and a click on that self
// would take them, clear the flag and raise no other.
fn is_mended_by_taking_papers(game: Game, flag: Flag) -> Bool {
  if flag.action is not :step_up(_, none) or flag.cause is not :lacks(_) | :already_has(_) {
    return false
  }

  :takes(_, after) = if_met(game, flag.who) else return false
  known = game.replay.flags()
  after.flags().all(left => left != flag and known.has(left))
}

// A click for your papers comes first. If there's none, a handover that's still to come may be the
// reason, so it's told in place of a dead end.
fn next_move(game: Game) -> Text {
  held = outlook.papers_for_errand(game)
  if held is some(tourist) and click_for_papers(game, tourist) is some(click) { return click }

  // Papers that are just being taken from you count as yours here.
  has_papers = held is not none or when_free(game).carried_by(game.you) is not none
  handover = outlook.next_handover(game)
  if has_papers and handover is some(coming) { return tell_of(game, coming) }
  if held is some(tourist) { return dead_end(game, tourist) }
  with_free_hands(game, is_handover_due: handover is not none)
}

fn click_for_papers(game: Game, tourist: Int) -> Text? {
  next = next_stamps(game, tourist)
  if next.is_empty() {
    if not would_do(game, :visit(tourist), :pass(tourist, :me(game.you), :owner)) { return none }
    return "That's every stamp. Click {game.level.tourists[tourist].name} to hand the papers back."
  }

  in_time = next.filter(
    window => can_join(game, window) and would_do(game, :queue(window), :step_up(window, tourist))
  )
  if in_time.is_empty() { return none }
  windows = in_time.map(window => window.title).join(" or ")
  "Click the {windows} window to get {words.papers(game.level, tourist)} stamped."
}

fn tell_of(game: Game, handover: Handover) -> Text {
  (other, when) = (words.number(handover.who), words.time(handover.second))
  papers = words.papers(game.level, handover.tourist)
  if handover.is_taking {
    "{other} takes {papers} from you at {when}."
  } else {
    "{other} hands you {papers} at {when}."
  }
}

// Why there's no click for these papers, when no handover is the reason.
fn dead_end(game: Game, tourist: Int) -> Text {
  (owner, next) = (game.level.tourists[tourist].name, next_stamps(game, tourist))
  if next.is_empty() {
    "There's no time to hand the papers back. Undo, and leave {owner} to your next self."
  } else if next.any(window => can_join(game, window)) {
    "There's no time for another stamp. Undo, and leave {owner} to your next self."
  } else {
    "You're too late to join the {next[0].title} line. These papers need a self who holds a place in it."
  }
}

// The stamps that a tourist wants, and that the papers are ready for.
fn next_stamps(game: Game, tourist: Int) -> List<Stamp> {
  papers = when_free(game).papers[tourist]
  game.level.tourists[tourist].wants.filter(stamp => papers.are_ready_for(stamp))
}

// Whether you'd get to a line before it shuts.
fn can_join(game: Game, window: Stamp) -> Bool {
  station = when_free(game)
  walk = game.level.time_to_reach(station.team[game.you].place, :window(window))
  min(minute, station.now + walk) <= game.level.hours(window).last_entry
}

// What a click does depends on who has which papers by then, so it isn't enough that it's allowed.
fn would_do(game: Game, errand: Errand, deed: Action) -> Bool {
  if_clicked(game, errand)?.deed == deed
}

fn with_free_hands(game: Game, is_handover_due: Bool) -> Text {
  if game.selves_used() == 0 {
    "Click a tourist to collect their papers, or a window to hold a place. The clock waits while you think."
  } else if game.tapes[game.you].is_blank() {
    "You're {words.number(game.you)} now. Click a tourist or a window, or an earlier self to pass papers."
  } else if outlook.stranded(game) is some((tourist, who)) {
    about_stranded(game, tourist, who, is_handover_due)
  } else if game.day is :week(:monday)
      and game.selves_used() == 1
      and game.replay.frames[minute].count_aboard(game.level) == 1 {
    "One is aboard, and there's no time for the other. End this minute, and come back as a new self."
  } else if game.selves_used() == max_selves {
    "The hall has no room for more of you. Click a number on the timeline to change what that self does."
  } else {
    "Your hands are free. Start another errand, or end this minute to bring in another self."
  }
}

fn about_stranded(game: Game, tourist: Int, who: Int, is_handover_due: Bool) -> Text {
  trouble = "{words.number(who)} is left holding {words.papers(game.level, tourist)}"
  match if_met(game, who) {
    :takes(taken, after) if taken == tourist and costs_nothing(game, after) =>
      "{trouble}. Click that self to take them once it's done."
    // A handover may be filling your hands, and then it isn't time that's lacking.
    :refused if not is_handover_due => "{trouble}, and you can't catch it in time."
    else => "{trouble} when the train leaves."
  }
}

// A self isn't done with papers if taking them would raise a flag, or cost them a stamp.
fn costs_nothing(game: Game, after: Replay) -> Bool {
  after.flags().is_empty()
    and after.frames[minute].count_stamps() == game.replay.frames[minute].count_stamps()
}
