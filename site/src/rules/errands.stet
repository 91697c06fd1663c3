// Turns one click into the actions that carry it out. This only proposes a tape: the station has
// the last word on whether each action on it can be done.
import ./level { Level, Place, minute }
import ./obstacles { obstacle, turn_obstacle }
import ./papers { Holder, Stamp }
import ./person { Cause }
import ./replay { Replay, take_turns }
import ./station { Station }
import ./tape { Action, Tape }

pub type Errand = visit(tourist: Int) | queue(window: Stamp) | meet(who: Int)

pub type Refusal = blocked(Action, Cause) | out_of_time | no_handover(who: Int)

// The whole new tape. The errand begins at `starts`, does its `deed` at `acts`, and is over at
// `ends`.
pub data Outing { tape: Tape, place: Place, deed: Action, starts: Int, acts: Int, ends: Int }

// Plans an errand for the self `you`, in place of whatever it did from the second `from` on.
pub fn plan(level: Level, tapes: [Tape], you: Int, from: Int, errand: Errand) -> Outing {
  claim if succeeds { result.tape.agrees_before(from, tapes[you]) }

  var planner = Planner(level, tapes, you, from)
  match errand {
    :visit(tourist) => planner.visit(tourist)
    :queue(window) => planner.queue(window)
    :meet(other) => planner.meet(other)
  }
}

// An errand that's partly planned. `free` is the first second after all that has been recorded so
// far.
type Planner { level: Level, tapes: List<Tape>, you: Int, replay: Replay, starts: Int, free: Int }
  claim @starts <= @free and 0 <= @you < @tapes.size
  // No step of an errand records over what came before it.
  claim every method {
    @you == old @you
      and @starts == old @starts
      and @tapes[@you].agrees_before(@starts, old @tapes[@you])
  }

fn Planner.new(level: Level, take tapes: List<Tape>, you: Int, from: Int) -> Planner {
  tapes[you].actions.truncate(from)
  replay = Replay(level, tapes)
  starts = replay.next_free(you, from) else fail Refusal.out_of_time
  Planner { level, tapes, you, replay, starts, free: starts }
}

// The station as you find it in this second, once the earlier selves have acted.
fn Planner.station_at(self, second: Int) -> Station {
  var station = @replay.frames[second]
  take_turns(edit station, @level, @tapes[..@you])
  station
}

fn Planner.obstacle_at(self, second: Int, action: Action) -> Cause? {
  obstacle(@station_at(second), @level, @you, action)
}

fn Planner.first_chance(self, action: Action) -> Int? {
  for second in @free..minute {
    if @obstacle_at(second, action) is none { return second }
  }

  none
}

fn Planner.record(edit self, second: Int, action: Action) {
  proved require second >= @starts

  if second >= minute { fail Refusal.out_of_time }
  if @obstacle_at(second, action) is some(cause) { fail Refusal.blocked(action, cause) }
  @tapes[@you].record(second, action)
  @replay = Replay(@level, @tapes)
  @free = @replay.next_free(@you, second + 1) else fail Refusal.out_of_time
}

fn Planner.go_to(edit self, place: Place) {
  if @replay.frames[@free].team[@you].place != place { @record(@free, :walk(place)) }
}

fn Planner.finish(edit self, second: Int, deed: Action) -> Outing {
  proved require second >= @starts

  @record(second, deed)
  place = @replay.frames[second].team[@you].place
  Outing { tape: @tapes[@you], place, deed, starts: @starts, acts: second, ends: @free }
}

// Hands a tourist's papers back, or else collects them, and waits for them if it has to.
fn Planner.visit(edit self, tourist: Int) -> Outing {
  @go_to(:tourist(tourist))
  deed: Action = if @station_at(@free).carried_by(@you) == tourist {
    :pass(tourist, :me(@you), :owner)
  } else {
    :pass(tourist, :owner, :me(@you))
  }

  // If there's never a chance, trying at once gives the reason.
  @finish(@first_chance(deed) else @free, deed)
}

// Joins a line and takes a turn. With empty hands, that holds a place for a later self to use.
fn Planner.queue(edit self, window: Stamp) -> Outing {
  @go_to(:window(window))
  if @station_at(@free).team[@you].ticket(window) is none { @record(@free, :join(window)) }
  turn = @first_turn(window) else fail Refusal.out_of_time
  @finish(turn, :step_up(window, @station_at(turn).carried_by(@you)))
}

fn Planner.first_turn(self, window: Stamp) -> Int? {
  for second in @free..minute {
    if turn_obstacle(@station_at(second), @level, @you, window) is none { return second }
  }

  none
}

// Gives your papers to another self, or takes its papers if you have none. That's at the first
// meeting that suits its own plans, or failing that, at the first there is.
fn Planner.meet(edit self, other: Int) -> Outing {
  var meetings = List<Meeting>()
  for second in @free..minute {
    // The prover can find this unaided, but only by a long search.
    invariant every meeting in meetings { meeting.second >= @free }

    if @meeting_at(second, other) is some(meeting) { meetings.push(meeting) }
  }

  first = meetings.first() else fail Refusal.no_handover(other)
  chosen = meetings.first_where(meeting => @suits(other, meeting)) else first
  @go_to(chosen.place)
  @finish(chosen.second, chosen.deed)
}

type Meeting { second: Int, place: Place, deed: Action }

fn Planner.meeting_at(self, second: Int, other: Int) -> Meeting? {
  claim if result is some(meeting) { meeting.second == second }

  station = @station_at(second)
  here = station.team[@you].place
  place = try station.team[other].reachable_at(second)
  arrival = @free + @level.time_to_reach(here, place)
  if place is :door or arrival > second { return none }
  if station.team[other].activity is :served(_, _, _) { return none }

  deed: Action = match (station.carried_by(@you), station.carried_by(other)) {
    (some(papers), none) => :pass(papers, :me(@you), :me(other))
    (none, some(papers)) => :pass(papers, :me(other), :me(@you))
    else => return none
  }

  Meeting { second, place, deed }
}

// A self shouldn't lose papers that it's about to use, or be handed some as it goes for others.
fn Planner.suits(self, other: Int, meeting: Meeting) -> Bool {
  :pass(tourist, _, to) = meeting.deed else return false
  papers = @replay.frames[meeting.second].papers[tourist]
  is_receiving = to == :me(other)

  // An earlier self has already acted in the second when you meet it.
  next = if other < @you { meeting.second + 1 } else { meeting.second }
  for second in next..minute {
    match @tapes[other].at(second) {
      :step_up(window, _) => return is_receiving or not papers.are_ready_for(window)
      :pass(_, from, _) => return is_receiving == (from == :me(other))
      else => continue
    }
  }

  true
}
