// How the game says what's done, and why something can't be.
import ../rules/errands { Outing, Refusal }
import ../rules/level { Level, Place, Tourist }
import ../rules/papers { Holder, Stamp }
import ../rules/person { Cause }
import ../rules/replay { Flag }
import ../rules/tape { Action }
import ./design

pub fn time(second: Int) -> Text { "{second / 60}:{(second % 60).zero_pad(2)}" }

pub fn number(who: Int) -> Text { "No. {who + 1}" }

pub fn initial(tourist: Tourist) -> Text { design.initial(tourist.name) }

pub fn selves(count: Int) -> Text { count.with_noun("self", "selves") }

pub fn par(fewest: Int?) -> Text {
  if fewest is some(count) { "par {selves(count)}" } else { "Not won yet" }
}

pub fn needs(window: Stamp) -> Text {
  earlier = window.needs().map(stamp => stamp.title)
  if earlier.is_empty() { "needs no stamp" } else { "needs {earlier.join(" + ")}" }
}

pub fn papers(level: Level, tourist: Int) -> Text { "{level.tourists[tourist].name}'s papers" }

fn place(level: Level, spot: Place) -> Text {
  match spot {
    :door => "the door"
    :window(window) => window.title
    :tourist(tourist) => level.tourists[tourist].name
  }
}

// A phrase that can follow "You'll" or "No. 2 can't".
pub fn deed(level: Level, action: Action) -> Text {
  match action {
    :wait => "wait"
    :walk(to) => "walk to {place(level, to)}"
    :join(window) => "join the {window.title} line"
    :step_up(window, none) => "take a turn at {window.title}"
    :step_up(window, some(tourist)) => "get {papers(level, tourist)} stamped at {window.title}"
    :pass(tourist, :owner, _) => "collect {papers(level, tourist)}"
    :pass(tourist, _, :owner) => "hand back {papers(level, tourist)}"
    :pass(tourist, :me(from), :me(to)) =>
      "pass {papers(level, tourist)} from {number(from)} to {number(to)}"
    :stray_pass(tourist, true) => "pass {papers(level, tourist)} to a removed self"
    :stray_pass(tourist, false) => "take {papers(level, tourist)} from a removed self"
  }
}

fn reason(level: Level, cause: Cause) -> Text {
  match cause {
    :busy => "the last action isn't over yet"
    :not_at(window) => "{window.title} is too far away"
    :line_closed(window) => "it has to be joined by {time(level.hours(window).last_entry)}"
    :not_in_line(_) => "that takes a place in line"
    :not_open(window) => "it doesn't open until {time(level.hours(window).opens)}"
    :behind(who) => "{number(who)} is ahead in line"
    :held_by(:me(who)) => "{number(who)} has them"
    :held_by(:owner) => "their owner has them"
    :lacks(stamp) => "they need the {stamp.title} stamp first"
    :already_has(_) => "they already have that stamp"
    :boarded => "their owner is already on the train"
    :absent(:me(who)) => "{number(who)} isn't there"
    :absent(:owner) => "their owner isn't there"
    :at_counter(who) => "{number(who)} is busy at the counter"
    :hands_full(who, tourist) => "{number(who)} is already carrying {papers(level, tourist)}"
    :removed => "that self is gone"
  }
}

pub fn flag(level: Level, raised: Flag) -> Text {
  what = match (raised.action, raised.cause) {
    (:step_up(window, none), :lacks(_) | :already_has(_)) =>
      "get the papers in its hand stamped at {window.title}"
    else => deed(level, raised.action)
  }

  "{number(raised.who)} can't {what}: {reason(level, raised.cause)}."
}

pub fn refusal(level: Level, refused: Refusal) -> Text {
  match refused {
    :blocked(action, cause) => "You can't {deed(level, action)}: {reason(level, cause)}."
    :out_of_time => "There isn't time for that before the train leaves."
    :no_handover(who) =>
      "You can't catch {number(who)} at a moment when just one of you has papers."
  }
}

pub fn outing(level: Level, planned: Outing) -> Text {
  (what, when) = (deed(level, planned.deed), time(planned.acts))
  match planned.deed {
    :step_up(window, none) => "You'll hold a place at {window.title}, for a turn at {when}."
    :step_up(_, _) => "You'll {what}, from {when} to {time(planned.ends)}."
    :pass(_, :me(_), :me(_)) => "You'll {what}, beside {place(level, planned.place)} at {when}."
    else => "You'll {what} at {when}."
  }
}
