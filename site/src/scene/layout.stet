// Where everything is drawn. The rules move in whole seconds, and this glides between them.
import math { tau }
import ../rules/level { Level, Place, hall_width, minute, second_of }
import ../rules/replay { Replay }

pub const hall_height = 670
pub const platform_y = 522.0
const counter_y = 256.0

// It's far enough from the wall that the tag over a self's head is below the windows' notices.
const line_y = 346.0
const line_length = 125.0

// How long a tourist takes to walk in along the aisle.
const aisle_seconds = 4.0

// For a person, it's the point between their feet.
pub data Point { x: F64, y: F64 }

pub fn Point.moved(self, right: F64, down: F64) -> Point { Point { x: @x + right, y: @y + down } }

fn Point.toward(self, other: Point, share: F64) -> Point {
  part = share.clamp(0.0, 1.0)
  @moved((other.x - @x) * part, (other.y - @y) * part)
}

pub fn place_point(level: Level, place: Place) -> Point {
  y = match place {
    :door => 540.0
    :window(_) => line_y
    :tourist(_) => platform_y
  }

  Point { x: F64(level.across(place)), y }
}

// Each self has its own spot at every place, so that two who stand there can both be seen.
pub fn standing_point(level: Level, place: Place, who: Int) -> Point {
  side = if who % 2 == 0 { -1.0 } else { 1.0 }
  row = F64(who / 2)
  middle = place_point(level, place)
  match place {
    :door => middle.moved(side * 23.0, row * -64.0)
    :window(_) => middle.moved(side * 62.0, row * 32.0)
    :tourist(_) => middle.moved(side * 41.0, -52.0 - row * 14.0)
  }
}

fn person_spot(level: Level, replay: Replay, second: Int, who: Int) -> Point {
  station = replay.frames[second]
  person = station.team[who]
  middle = place_point(level, person.place)
  if is_at_counter(replay, second, who) { return Point { x: middle.x, y: counter_y } }
  match person.activity {
    :walking(from, since, until) => {
      share = F64(second - since) / F64(until - since)
      standing_point(level, from, who).toward(standing_point(level, person.place, who), share)
    }
    :queuing(window, _) => {
      waiting = station.line(window).filter(other => not station.team[other].is_busy())
      position = waiting.find(who) else panic("whoever is queuing is in the line")

      // The line zigzags, so that a hat doesn't hide the number in front of it.
      middle.moved(F64(position % 2) * -30.0, F64(position) * line_length / F64(waiting.size))
    }
    else => standing_point(level, person.place, who)
  }
}

// A customer is still drawn at the counter at the instant when the stamp comes down.
fn is_at_counter(replay: Replay, second: Int, who: Int) -> Bool {
  replay.frames[max(0, second - 1)..second + 1].any(
    frame => frame.team[who].activity is :served(_, _, _)
  )
}

// Whether a self at one point could hide the number of one at the other, with the papers in its
// hand, or with its hat and the tag or the flag over that.
fn are_too_close(a: Point, b: Point) -> Bool {
  (across, deep) = ((a.x - b.x).abs(), (a.y - b.y).abs())
  (across < 60.0 and deep < 56.0) or (across < 30.0 and deep < 90.0)
}

// The nearest point to the left or the right that's in the hall, and clear of all those taken.
fn clear_of(taken: [Point], wanted: Point) -> Point {
  for distance in 0..hall_width by 6 {
    for side in [-1, 1] {
      spot = wanted.moved(F64(side * distance), 0.0)
      is_in_hall = 24.0 <= spot.x <= F64(hall_width - 24)
      if is_in_hall and not taken.any(other => are_too_close(spot, other)) { return spot }
    }
  }

  panic("the hall is wider than all the selves side by side")
}

// Where every self is at a whole second. Those in the cast step aside until all their numbers show.
// Walkers make way for everyone, and those who stand about make way for the lines.
fn team_spots(level: Level, replay: Replay, second: Int, cast: [Int]) -> List<Point> {
  team = replay.frames[second].team
  var spots = List.filled_by(team.size, who => person_spot(level, replay, second, who))
  in_turn = cast.sorted_by(who => match team[who].activity {
    _ if is_at_counter(replay, second, who) => (0, 0)
    :queuing(_, joined) => (1, joined)
    :walking(_, _, _) => (3, 0)
    else => (2, 0)
  })

  var taken = List<Point>()
  for who in in_turn {
    spots[who] = clear_of(taken, spots[who])
    taken.push(spots[who])
  }

  spots
}

// Where the selves are at one instant, which is `share` of the way from one second to the next.
pub type Team { second: Int, share: F64, from: List<Point>, to: List<Point> }

pub fn Team.new(level: Level, replay: Replay, clock: F64, cast: [Int]) -> Team {
  second = second_of(clock)
  Team {
    second,
    share: clock - F64(second),
    from: team_spots(level, replay, second, cast),
    to: team_spots(level, replay, second_of(clock + 1.0), cast),
  }
}

pub fn Team.point(self, who: Int) -> Point { @from[who].toward(@to[who], @share) }

pub fn Team.is_moving(self, who: Int) -> Bool { @point(who) != @from[who] }

// The order in which to draw these selves, so that the nearer ones cover the farther.
pub fn Team.back_to_front(self, cast: [Int]) -> List<Int> {
  cast.sorted_by(who => @point(who).y.to_int_clamped(0, hall_height))
}

// Newcomers walk along behind the others, and step into the row in their last second.
pub fn tourist_point(level: Level, clock: F64, tourist: Int) -> Point {
  early = F64(level.tourists[tourist].arrives) - clock
  spot = place_point(level, :tourist(tourist))
  aisle = spot.moved(0.0, -74.0)
  if early <= 1.0 { return spot.toward(aisle, early) }
  aisle.toward(Point { x: -60.0, y: aisle.y }, (early - 1.0) / aisle_seconds)
}

fn papers_spot(level: Level, replay: Replay, second: Int, spots: [Point], tourist: Int) -> Point {
  match replay.frames[second].papers[tourist].holder {
    :owner => tourist_point(level, F64(second), tourist).moved(25.0, -30.0)
    :me(who) if is_at_counter(replay, second, who) => spots[who].moved(-40.0, -82.0)
    :me(who) => spots[who].moved(26.0, -30.0)
  }
}

pub fn Team.papers_point(self, level: Level, replay: Replay, tourist: Int) -> Point {
  next = papers_spot(level, replay, min(@second + 1, minute), @to, tourist)
  papers_spot(level, replay, @second, @from, tourist).toward(next, @share)
}

// A walker's legs swing once a second, and are together whenever the clock stops.
pub fn stride(clock: F64) -> F64 { (clock * tau).sin() }
