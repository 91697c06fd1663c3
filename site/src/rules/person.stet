// One of your selves, as it is at one second.
import ./level { Level, Place }
import ./papers { Holder, Stamp }
import ./tape { Action }

pub type Activity =
  | standing
  | walking(from: Place, since: Int, until: Int)
  | queuing(window: Stamp, joined: Int)
  | served(window: Stamp, joined: Int, until: Int)

// Why an action can't be done.
pub type Cause =
  | busy
  | not_at(Stamp)
  | line_closed(Stamp)
  | not_in_line(Stamp)
  | not_open(Stamp)
  | behind(who: Int)
  | held_by(Holder)
  | lacks(Stamp)
  | already_has(Stamp)
  | boarded
  | absent(Holder)
  | at_counter(who: Int)
  | hands_full(who: Int, papers: Int)
  | removed

// An action that was tried. It was done, unless it has a flag.
pub data Attempt { action: Action = :wait, flag: Cause? = none }

// While someone walks, `place` is where they're going. `latest` is from the second just gone.
pub data Person {
  place: Place = :door,
  activity: Activity = :standing,
  latest: Attempt = Attempt {},
}

pub fn Person.is_busy(self) -> Bool { @activity is :walking(_, _, _) | :served(_, _, _) }

// The second at which this self joined a window's line, if it's still in it or at its counter.
pub fn Person.ticket(self, window: Stamp) -> Int? {
  match @activity {
    :queuing(line, joined) | :served(line, joined, _) if line == window => joined
    else => none
  }
}

pub fn Person.is_served_at(self, window: Stamp) -> Bool {
  @activity is :served(line, _, _) and line == window
}

// Someone who sets off in this very second can still be caught, whichever of you acts first.
pub fn Person.reachable_at(self, now: Int) -> Place? {
  match @activity {
    :walking(from, since, _) => if since == now { from } else { none }
    else => @place
  }
}

// Starts an action that nothing stands in the way of. Walking off or passing papers gives up a
// place in line.
pub fn Person.begin(edit self, level: Level, action: Action, now: Int) {
  match action {
    :wait => {}
    :walk(to) => {
      @activity = :walking(@place, now, now + level.walk_time(@place, to))
      @place = to
    }
    :join(window) => @activity = :queuing(window, now)
    :step_up(window, _) => {
      joined = @ticket(window) else panic("only someone who is in line can step up")
      @activity = :served(window, joined, now + level.hours(window).takes)
    }
    :pass(_, _, _) => @activity = :standing
    :stray_pass(_, _) => panic("a stray pass is always flagged")
  }
}

pub fn Person.as_of(self, now: Int) -> Person {
  match @activity {
    :walking(_, _, until) | :served(_, _, until) if until <= now => Person {
      ..self,
      activity: :standing,
    }
    else => self
  }
}
