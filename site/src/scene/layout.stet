// Where everything is drawn. The rules move in whole seconds, and this glides between them.
import math { tau }
import ../rules/level { Level, Place, minute }
import ../rules/replay { Replay }

pub const hall_height = 670
pub const platform_y = 522.0
const counter_y = 256.0

// It's far enough from the wall that the tag over a self's head is below the windows' notices.
const line_y = 346.0
const line_length = 125.0

// How long a tourist takes to walk in along the aisle.
const aisle_seconds = 4.0

// For a person, it's the point between their feet.
pub data Point { x: F64, y: F64 }

pub fn Point.moved(self, right: F64, down: F64) -> Point { Point { x: @x + right, y: @y + down } }

fn Point.toward(self, other: Point, share: F64) -> Point {
  part = share.clamp(0.0, 1.0)
  @moved((other.x - @x) * part, (other.y - @y) * part)
}

pub fn second_of(clock: F64) -> Int { clock.floor().to_int_clamped(0, minute) }

pub fn place_point(level: Level, place: Place) -> Point {
  y = match place {
    :door => 540.0
    :window(_) => line_y
    :tourist(_) => platform_y
  }

  Point { x: F64(level.across(place)), y }
}

// Each self has its own spot at every place, so that two who stand there can both be seen.
pub fn standing_point(level: Level, place: Place, who: Int) -> Point {
  side = if who % 2 == 0 { -1.0 } else { 1.0 }
  row = F64(who / 2)
  middle = place_point(level, place)
  match place {
    :door => middle.moved(side * 23.0, row * -66.0)
    :window(_) => middle.moved(side * 62.0, row * 32.0)
    :tourist(_) => middle.moved(side * 41.0, -52.0 - row * 14.0)
  }
}

fn person_spot(level: Level, replay: Replay, second: Int, who: Int) -> Point {
  station = replay.frames[second]
  person = station.team[who]
  middle = place_point(level, person.place)
  if is_at_counter(replay, second, who) { return Point { x: middle.x, y: counter_y } }
  match person.activity {
    :walking(from, since, until) => {
      share = F64(second - since) / F64(until - since)
      standing_point(level, from, who).toward(standing_point(level, person.place, who), share)
    }
    :queuing(window, _) => {
      waiting = station.line(window).filter(other => not station.team[other].is_busy())
      position = waiting.find(who) else panic("whoever is queuing is in the line")

      // The line zigzags, so that a hat doesn't hide the number in front of it.
      middle.moved(F64(position % 2) * -24.0, F64(position) * line_length / F64(waiting.size))
    }
    else => standing_point(level, person.place, who)
  }
}

// A customer is still drawn at the counter at the instant when the stamp comes down.
fn is_at_counter(replay: Replay, second: Int, who: Int) -> Bool {
  replay.frames[max(0, second - 1)..second + 1].any(
    frame => frame.team[who].activity is :served(_, _, _)
  )
}

pub fn person_point(level: Level, replay: Replay, clock: F64, who: Int) -> Point {
  second = second_of(clock)
  next = person_spot(level, replay, second_of(clock + 1.0), who)
  person_spot(level, replay, second, who).toward(next, clock - F64(second))
}

// The order in which to draw these selves, so that the nearer ones cover the farther.
pub fn back_to_front(level: Level, replay: Replay, clock: F64, cast: [Int]) -> List<Int> {
  cast.sorted_by(who => person_point(level, replay, clock, who).y.to_int_clamped(0, hall_height))
}

// Newcomers walk along behind the others, and step into the row in their last second.
pub fn tourist_point(level: Level, clock: F64, tourist: Int) -> Point {
  early = F64(level.tourists[tourist].arrives) - clock
  spot = place_point(level, :tourist(tourist))
  aisle = spot.moved(0.0, -74.0)
  if early <= 1.0 { return spot.toward(aisle, early) }
  aisle.toward(Point { x: -60.0, y: aisle.y }, (early - 1.0) / aisle_seconds)
}

fn papers_spot(level: Level, replay: Replay, second: Int, tourist: Int) -> Point {
  match replay.frames[second].papers[tourist].holder {
    :owner => tourist_point(level, F64(second), tourist).moved(25.0, -30.0)
    :me(who) if is_at_counter(replay, second, who) =>
      person_spot(level, replay, second, who).moved(-40.0, -82.0)
    :me(who) => person_spot(level, replay, second, who).moved(26.0, -30.0)
  }
}

pub fn papers_point(level: Level, replay: Replay, clock: F64, tourist: Int) -> Point {
  second = second_of(clock)
  next = papers_spot(level, replay, second_of(clock + 1.0), tourist)
  papers_spot(level, replay, second, tourist).toward(next, clock - F64(second))
}

// A walker's legs swing once a second, and are together whenever the clock stops.
pub fn stride(clock: F64) -> F64 { (clock * tau).sin() }
