// A way to win each day at par, written as the clicks that a player would make.
import ../rules/errands { Errand, plan }
import ../rules/papers { Stamp }
import ../rules/tape { Tape }
import ./days { Day }

pub type Move = visit(Int) | queue(Stamp) | meet(Int) | wait_until(Int)

pub fn solution(day: Day) -> List<Tape> {
  level = day.level()
  parts = script(day)
  var tapes = List.filled(parts.size, Tape {})
  for who, moves in parts {
    var now = 0
    for move in moves {
      errand: Errand = match move {
        :visit(tourist) => :visit(tourist)
        :queue(window) => :queue(window)
        :meet(other) => :meet(other)
        :wait_until(second) => {
          now = second
          continue
        }
      }

      outing = plan(level, tapes, who, now, errand) catch _ {
        panic("a solution has a move that's refused")
      }

      tapes[who] = outing.tape
      now = outing.ends
    }
  }

  tapes
}

// Each self's moves, in the order in which they're recorded.
pub fn script(day: Day) -> List<List<Move>> {
  match day {
    :monday => [trip(0, [:photo, :passport]), trip(1, [:photo, :passport, :visa])]
    :tuesday => [
      trip(0, [:photo, :passport]) + trip(3, [:photo]),
      trip(1, [:health, :customs])
        + [:visit(2), :queue(:health), :wait_until(35), :queue(:photo), :visit(2)],
    ]
    :wednesday => [
      [:queue(:visa)],
      deliver(0, [:photo, :passport], 0) + trip(1, [:health]) + [:meet(0), :visit(0)],
    ]
    :thursday => [
      trip(1, [:health]) + trip(2, [:photo, :passport, :visa]),
      trip(0, [:photo, :passport, :visa]) + trip(1, [:customs]),
    ]
    :friday => [
      [:queue(:visa), :queue(:exit)],
      deliver(0, [:photo, :passport], 0)
        + [:meet(0), :queue(:health), :queue(:customs), :meet(0), :meet(0), :visit(0)],
      trip(1, [:health, :customs]) + trip(2, [:photo, :health]),
    ]
    :saturday => [
      trip(0, [:photo, :passport, :visa]),
      trip(1, [:photo]) + [:queue(:visa)],
      trip(2, [:health]) + [:wait_until(20), :queue(:visa)],
      deliver(3, [:photo, :passport], 2)
        + deliver(1, [:passport], 1)
        + [:meet(1), :visit(1), :meet(2), :visit(3)],
    ]
    :sunday => [
      trip(1, [:photo, :passport, :visa]) + trip(7, [:photo, :passport]),
      trip(2, [:photo, :passport, :visa, :health, :customs, :exit]),
      trip(0, [:health, :photo, :customs, :passport, :visa, :exit]),
      [:visit(4), :queue(:photo), :queue(:passport), :wait_until(30), :queue(:visa), :visit(4)],
      [:visit(3), :queue(:health), :wait_until(16), :queue(:customs), :visit(3)]
        + trip(6, [:health, :customs]),
      trip(5, [:photo, :health, :customs, :passport]),
    ]
  }
}

fn rounds(windows: [Stamp]) -> List<Move> { windows.map(window => Move.queue(window)) }

// Collects a tourist's papers, has them stamped, and hands them back.
fn trip(tourist: Int, windows: [Stamp]) -> List<Move> {
  [Move.visit(tourist)] + rounds(windows) + [:visit(tourist)]
}

// Collects a tourist's papers, has them stamped, and hands them on to another self.
fn deliver(tourist: Int, windows: [Stamp], other: Int) -> List<Move> {
  [Move.visit(tourist)] + rounds(windows) + [:meet(other)]
}
