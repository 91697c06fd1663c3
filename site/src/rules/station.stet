// The station at one second, what can be done there, and how it moves on to the next second.
import ./level { Level, Place }
import ./obstacles { obstacle }
import ./papers { Holder, Papers, Stamp }
import ./person { Activity, Attempt, Person }
import ./tape { Action }

pub type Station {
  pub readonly now: Int,
  pub readonly team: List<Person>,
  pub readonly papers: List<Papers>,
}
  // Whoever is at a counter came before everyone else in that line, so there's only one of them.
  claim every who, person in @team {
    every other, rival in @team { who == other or is_in_turn(person, who, rival, other) }
  }
  // Nobody is served in the second in which they join, so a newcomer is always behind them.
  claim every person in @team {
    if person.activity is :served(_, joined, _) { joined < @now }
  }
  // Nobody holds a place, or is served, from across the hall.
  claim every person in @team {
    if person.activity is :queuing(window, _) | :served(window, _, _) {
      person.place == :window(window)
    }
  }
  // Papers that are at a counter are going to be stamped, so no turn comes to nothing unflagged.
  claim every who, person in @team {
    every papers in @papers {
      if papers.holder == :me(who) and person.activity is :served(window, _, _) {
        papers.are_ready_for(window)
      }
    }
  }
  // A self carries one tourist's papers at most.
  claim every i, a in @papers {
    every j, b in @papers { i == j or a.holder is :owner or a.holder != b.holder }
  }

spec fn is_in_turn(person: Person, who: Int, rival: Person, other: Int) -> Bool {
  :served(window, mine, _) = person.activity else return true
  theirs = rival.ticket(window) else return true
  mine < theirs or (mine == theirs and who < other)
}

pub fn Station.new(level: Level, team_size: Size) -> Station {
  claim is_top_of_minute(result, level, team_size)

  Station {
    now: 0,
    team: List.filled(team_size, Person {}),
    papers: List.filled(level.tourists.size, Papers()),
  }
}

// Every self is at the door, and every tourist has their own papers, with no stamps yet.
pub spec fn is_top_of_minute(station: Station, level: Level, team_size: Int) -> Bool {
  is_team_fresh = every person in station.team {
    person.place is :door
      and person.activity is :standing
      and person.latest == Attempt { action: :wait, flag: none }
  }

  station.now == 0
    and station.team.size == team_size
    and is_team_fresh
    and station.papers.size == level.tourists.size
    and every papers in station.papers { papers.holder is :owner and papers.stamps.is_empty() }
}

pub fn Station.carried_by(self, who: Int) -> Int? {
  @papers.find_where(papers => papers.holder == :me(who))
}

pub fn Station.is_complete(self, level: Level, tourist: Int) -> Bool {
  level.tourists[tourist].wants.all(stamp => @papers[tourist].stamps.has(stamp))
}

// Tourists board as soon as they hold their own papers with every stamp that they want.
pub fn Station.is_aboard(self, level: Level, tourist: Int) -> Bool {
  @papers[tourist].holder is :owner and @is_complete(level, tourist)
}

pub fn Station.count_aboard(self, level: Level) -> Int {
  List.filled_by(@papers.size, tourist => tourist).count(tourist => @is_aboard(level, tourist))
}

pub fn Station.count_stamps(self) -> Int { @papers.sum(papers => papers.stamps.size) }

// Those who are in a window's line, from the counter back. Of two who joined in the same second,
// the earlier self is first.
pub fn Station.line(self, window: Stamp) -> List<Int> {
  claim every who, person in @team { result.has(who) == (person.ticket(window) is not none) }
  claim every who in result { 0 <= who < @team.size }
  claim every at in 1..result.size {
    (ahead, behind) = (result[at - 1], result[at])
    @team[ahead].ticket(window) is some(first)
      and @team[behind].ticket(window) is some(second)
      and (first < second or (first == second and ahead < behind))
  }

  var tickets = List<(Int, Int)>()
  for who, person in @team {
    invariant every ticket in tickets {
      0 <= ticket.1 < who and @team[ticket.1].ticket(window) == ticket.0
    }

    invariant every earlier in 0..who {
      if @team[earlier].ticket(window) is some(joined) { tickets.has((joined, earlier)) }
    }

    invariant every i, a in tickets {
      every j, b in tickets { i == j or a.1 != b.1 }
    }

    if person.ticket(window) is some(joined) { tickets.push((joined, who)) }
  }

  tickets.sorted().map(ticket => ticket.1)
}

// Does the action exactly as it's given, or else flags it and says why.
pub fn Station.attempt(edit self, level: Level, who: Int, action: Action) {
  spec before = old self
  spec actor = before.team[who]
  spec flag = obstacle(before, level, who, action)
  claim @team[who].latest == Attempt { action, flag }
  claim if flag is none {
    was_done(self, who, action) and is_fair(before, level, who, action)
  }

  // Only a walk moves a self, and a walk or a turn takes as long as the level says.
  claim @team[who].place == if flag is none and action is :walk(to) { to } else { actor.place }
  claim if flag is none { has_begun(@team[who].activity, actor, level, action, @now) }

  // A flagged self steps out of any line that it's waiting in, but finishes a walk or a turn.
  claim if flag is not none {
    @team[who].activity == if actor.activity is :queuing(_, _) { :standing } else { actor.activity }
  }

  claim @now == before.now and @team.size == before.team.size and @papers.size == before.papers.size

  // Nothing that one self does can move another, or take it out of its line.
  claim every other, person in @team { other == who or person == before.team[other] }

  // Papers only change hands by a pass that names their holder, and a pass adds no stamp.
  claim every tourist, papers in @papers {
    was = before.papers[tourist]
    papers.stamps == was.stamps
      and (papers.holder == was.holder
        or (flag is none and action == :pass(tourist, was.holder, papers.holder)))
  }

  cause = obstacle(self, level, who, action)
  var person = Person { ..@team[who], latest: Attempt { action, flag: cause } }
  if cause is none {
    person.begin(level, action, @now)
    if action is :pass(tourist, _, to) { @papers[tourist].holder = to }
  } else if not person.is_busy() {
    // A self who misses its turn steps aside, or it would block the line for the rest of the
    // minute.
    person.activity = :standing
  }

  @team[who] = person
}

spec fn was_done(station: Station, who: Int, action: Action) -> Bool {
  person = station.team[who]
  match action {
    :wait => true
    :walk(to) =>
      person.place == to and person.activity is :walking(_, since, _) and since == station.now
    :join(window) => person.activity == :queuing(window, station.now)
    :step_up(window, _) => person.is_served_at(window)
    :pass(tourist, _, to) => station.papers[tourist].holder == to
    :stray_pass(_, _) => false
  }
}

// Whether `activity` is what comes of `actor` starting this action now.
spec fn has_begun(
  activity: Activity,
  actor: Person,
  level: Level,
  action: Action,
  now: Int,
) -> Bool {
  match action {
    :wait => activity == actor.activity
    :walk(to) => activity is :walking(from, since, until)
      and from == actor.place
      and since == now
      and until == now + level.walk_time(from, to)
    :join(window) => activity == :queuing(window, now)
    :step_up(window, _) => activity is :served(at, joined, until)
      and at == window
      and actor.activity == :queuing(window, joined)
      and until == now + level.hours(window).takes
    :pass(_, _, _) => activity is :standing
    :stray_pass(_, _) => false
  }
}

// Nobody jumps a queue, slips in outside a window's hours, or passes papers across the hall.
spec fn is_fair(station: Station, level: Level, who: Int, action: Action) -> Bool {
  actor = station.team[who]
  match action {
    :join(window) =>
      actor.place == :window(window) and station.now <= level.hours(window).last_entry
    :step_up(window, _) => station.now >= level.hours(window).opens
      and actor.activity is :queuing(line, mine)
      and line == window
      and every rival in station.team {
        match rival.activity {
          :served(at, _, _) => at != window
          :queuing(at, theirs) => at != window or mine <= theirs
          else => true
        }
      }
    :pass(tourist, from, to) =>
      is_at(station, tourist, from, actor.place) and is_at(station, tourist, to, actor.place)
    else => true
  }
}

spec fn is_at(station: Station, tourist: Int, party: Holder, place: Place) -> Bool {
  match party {
    :owner => place == :tourist(tourist)
    :me(who) => station.team[who].reachable_at(station.now) == place
  }
}

// Moves the clock on a second. Walkers arrive, and clerks who have finished bring down their
// stamps.
pub fn Station.advance(edit self) {
  spec before = old self
  claim @now == before.now + 1
    and @team.size == before.team.size
    and @papers.size == before.papers.size
  claim every who, person in @team { person.latest == before.team[who].latest }

  // Nobody loses a place in line by the passing of time, or gains one.
  claim every who, person in @team {
    was = before.team[who]
    person == was or (was.is_busy() and person.activity is :standing)
  }

  // A walk or a turn ends when it's due and no sooner, and a walker arrives where it was going.
  claim every who, person in @team {
    was = before.team[who]
    is_due = was.activity is :walking(_, _, until) | :served(_, _, until) and until <= @now
    person.place == was.place and person.activity == if is_due { :standing } else { was.activity }
  }

  // Papers are stamped when their holder leaves the counter, if they're ready, and at no other
  // time.
  claim every tourist, papers in @papers {
    was = before.papers[tourist]
    if was.holder is :me(who)
        and before.team[who].activity is :served(window, _, _)
        and @team[who].activity is not :served(_, _, _)
        and was.are_ready_for(window) {
      papers.stamps == was.stamps + [window]
    } else {
      papers.stamps == was.stamps
    }
  }

  // A clerk who finishes does stamp papers that are ready.
  claim every tourist, was in before.papers {
    if was.holder is :me(who)
        and before.team[who].activity is :served(window, _, until)
        and until == @now
        and was.are_ready_for(window) {
      @papers[tourist].stamps.has(window)
    }
  }

  // Papers only gain the stamp of the window at which their holder is being served.
  claim every tourist, papers in @papers {
    was = before.papers[tourist]
    papers.holder == was.holder
      and (papers.stamps == was.stamps
        or (was.holder is :me(who)
          and before.team[who].activity is :served(window, _, _)
          and papers.stamps == was.stamps + [window]))
  }

  now = @now + 1
  self = Station {
    now,
    team: @team.map(person => person.as_of(now)),
    papers: @papers.map(papers => after_clerk(papers, @team, now)),
  }
}

fn after_clerk(take papers: Papers, team: [Person], now: Int) -> Papers {
  if papers.holder is :me(who)
      and team[who].activity is :served(window, _, until)
      and until <= now {
    papers.submit(window)
  }

  papers
}
