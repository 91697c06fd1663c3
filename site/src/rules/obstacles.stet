// When an action is impossible, and why.
import ./level { Level, Place }
import ./papers { Holder, Papers, Stamp, depends_on }
import ./person { Cause }
import ./station { Station }
import ./tape { Action }

// What would stop this self from doing this now, if anything.
pub fn obstacle(station: Station, level: Level, who: Int, action: Action) -> Cause? {
  // Every impossible action is flagged, and no other is.
  claim (result is none) == is_possible(station, level, who, action)
  claim if result is some(cause) { is_true_cause(station, level, who, action, cause) }

  match action {
    :wait => none
    _ if station.team[who].is_busy() => :busy
    :walk(_) => none
    :join(window) if station.team[who].place != :window(window) => :not_at(window)
    :join(window) if station.now > level.hours(window).last_entry => :line_closed(window)
    :join(_) => none
    :step_up(window, named) => {
      if turn_obstacle(station, level, who, window) is some(cause) { return cause }
      shown = named else try station.carried_by(who)
      stamp_obstacle(station, who, window, shown)
    }
    :pass(papers, from, to) =>
      pass_obstacle(station, level, station.team[who].place, papers, from, to)
    :stray_pass(_, _) => :removed
  }
}

// What keeps this self from the counter, whatever papers it has.
pub fn turn_obstacle(station: Station, level: Level, who: Int, window: Stamp) -> Cause? {
  mine = station.team[who].ticket(window) else return :not_in_line(window)
  if mine >= station.now { return :busy }
  if station.now < level.hours(window).opens { return :not_open(window) }
  for other, rival in station.team {
    theirs = rival.ticket(window) else continue
    if (theirs, other) < (mine, who) { return :behind(other) }
  }

  none
}

fn stamp_obstacle(station: Station, who: Int, window: Stamp, tourist: Int) -> Cause? {
  papers = station.papers[tourist]
  if papers.holder != :me(who) { return :held_by(papers.holder) }
  if papers.stamps.has(window) { return :already_has(window) }
  :lacks(try papers.missing_for(window))
}

fn pass_obstacle(
  station: Station,
  level: Level,
  here: Place,
  tourist: Int,
  from: Holder,
  to: Holder,
) -> Cause? {
  holder = station.papers[tourist].holder
  if station.is_aboard(level, tourist) { return :boarded }
  if holder != from { return :held_by(holder) }
  if reach_obstacle(station, level, here, tourist, from) is some(cause) { return cause }
  if reach_obstacle(station, level, here, tourist, to) is some(cause) { return cause }
  :me(receiver) = to else return none
  :hands_full(receiver, try station.carried_by(receiver))
}

fn reach_obstacle(
  station: Station,
  level: Level,
  here: Place,
  tourist: Int,
  party: Holder,
) -> Cause? {
  match party {
    :owner if here == :tourist(tourist) and station.now >= level.tourists[tourist].arrives => none
    :me(who) if station.team[who].activity is :served(_, _, _) => :at_counter(who)
    :me(who) if station.team[who].reachable_at(station.now) == here => none
    else => :absent(party)
  }
}

// All that an action takes. This reads the station's fields itself, so that a slip in a helper such
// as `is_busy` or `ticket` can't change the rule along with the code.
pub spec fn is_possible(station: Station, level: Level, who: Int, action: Action) -> Bool {
  if action is :wait { return true }
  actor = station.team[who]
  if actor.activity is not :standing | :queuing(_, _) { return false }
  match action {
    :wait | :walk(_) => true
    :stray_pass(_, _) => false
    :join(window) =>
      actor.place == :window(window) and station.now <= level.hours(window).last_entry
    :step_up(window, named) => station.now >= level.hours(window).opens
      and is_next_in_line(station, who, window)
      and (if named is some(tourist) { station.papers[tourist].holder == :me(who) })
      and every papers in station.papers { papers.holder != :me(who) or can_stamp(papers, window) }
    :pass(tourist, from, to) => station.papers[tourist].holder == from
      and not has_boarded(station, level, tourist)
      and is_on_hand(station, level, tourist, from, actor.place)
      and is_on_hand(station, level, tourist, to, actor.place)
      and (to is :owner or every papers in station.papers { papers.holder != to })
  }
}

spec fn is_next_in_line(station: Station, who: Int, window: Stamp) -> Bool {
  :queuing(line, mine) = station.team[who].activity else return false
  line == window and mine < station.now and every other, rival in station.team {
    match rival.activity {
      :queuing(at, theirs) | :served(at, theirs, _) =>
        at != window or mine < theirs or (mine == theirs and who <= other)
      else => true
    }
  }
}

spec fn can_stamp(papers: Papers, window: Stamp) -> Bool {
  not papers.stamps.has(window) and every earlier: Stamp {
    if depends_on(window, earlier) { papers.stamps.has(earlier) }
  }
}

spec fn has_boarded(station: Station, level: Level, tourist: Int) -> Bool {
  papers = station.papers[tourist]
  papers.holder is :owner
    and every stamp in level.tourists[tourist].wants { papers.stamps.has(stamp) }
}

// Whether someone can give or take a tourist's papers at this place.
spec fn is_on_hand(
  station: Station,
  level: Level,
  tourist: Int,
  party: Holder,
  here: Place,
) -> Bool {
  match party {
    :owner => here == :tourist(tourist) and level.tourists[tourist].arrives <= station.now
    :me(who) => match station.team[who].activity {
      :standing | :queuing(_, _) => station.team[who].place == here
      :walking(from, since, _) => from == here and since == station.now
      :served(_, _, _) => false
    }
  }
}

// A flag never misleads: what it says is so, and has to do with the action that it's on.
spec fn is_true_cause(
  station: Station,
  level: Level,
  who: Int,
  action: Action,
  cause: Cause,
) -> Bool {
  (now, team, papers, actor) = (station.now, station.team, station.papers, station.team[who])
  match (action, cause) {
    (:wait, _) => false
    (_, :busy) => actor.is_busy() or (actor.activity is :queuing(_, joined) and joined >= now)
    (:join(window), :not_at(named)) => named == window and actor.place != :window(window)
    (:join(window), :line_closed(named)) => named == window and level.hours(window).last_entry < now
    (:step_up(window, _), :not_in_line(named)) => named == window and actor.ticket(window) is none
    (:step_up(window, _), :not_open(named)) => named == window and now < level.hours(window).opens
    (:step_up(window, _), :behind(other)) => other != who
      and team[other].ticket(window) is some(theirs)
      and actor.ticket(window) is some(mine)
      and (theirs < mine or (theirs == mine and other < who))
    (:step_up(_, some(i)), :held_by(holder)) => papers[i].holder == holder and holder != :me(who)
    (:step_up(window, _), :already_has(stamp)) => stamp == window
      and any shown in papers { shown.holder == :me(who) and shown.stamps.has(stamp) }
    (:step_up(window, _), :lacks(stamp)) => depends_on(window, stamp)
      and any shown in papers { shown.holder == :me(who) and not shown.stamps.has(stamp) }
    (:pass(i, _, _), :boarded) => station.is_aboard(level, i)
    (:pass(i, from, _), :held_by(holder)) => papers[i].holder == holder and holder != from
    (:pass(_, _, to), :hands_full(other, i)) => to == :me(other) and papers[i].holder == to
    (:pass(i, from, to), :absent(:owner)) => (from is :owner or to is :owner)
      and (actor.place != :tourist(i) or now < level.tourists[i].arrives)
    (:pass(_, from, to), :absent(:me(other))) =>
      (from == :me(other) or to == :me(other)) and team[other].reachable_at(now) != actor.place
    (:pass(_, from, to), :at_counter(other)) =>
      (from == :me(other) or to == :me(other)) and team[other].activity is :served(_, _, _)
    (:stray_pass(_, _), :removed) => true
    else => false
  }
}
