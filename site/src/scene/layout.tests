import ../game/days { Day }
import ../game/solutions { solution }
import ../rules/errands { Errand }
import ../rules/papers { Stamp }
import ../rules/tape { Tape }

// The edges of what figures.stet and its neighbors draw, measured from a self's feet.
type Patch { left: F64, top: F64, right: F64, bottom: F64 }

const numeral = Patch { left: -6.0, top: -33.0, right: 6.0, bottom: -19.0 }
const figure_and_tag = Patch { left: -23.0, top: -108.0, right: 23.0, bottom: -12.0 }
const papers_in_hand = Patch { left: 11.0, top: -47.0, right: 41.0, bottom: -13.0 }

// This one is measured from the middle of its window, at the top of the hall.
const notices_time = Patch { left: 38.0, top: 212.0, right: 80.0, bottom: 236.0 }

fn covers(patch: Patch, at: Point, other: Patch, other_at: Point) -> Bool {
  at.x + patch.left < other_at.x + other.right
    and other_at.x + other.left < at.x + patch.right
    and at.y + patch.top < other_at.y + other.bottom
    and other_at.y + other.top < at.y + patch.bottom
}

fn expect_all_in_sight(level: Level, tapes: [Tape]) {
  (replay, cast) = (Replay(level, tapes), List.filled_by(tapes.size, who => who))
  for second in 0..=minute {
    team = Team(level, replay, F64(second), cast)
    for who in cast {
      at = team.point(who)
      for other in cast.filter(other => other != who) {
        expect not covers(figure_and_tag, at, numeral, team.point(other))
        expect not covers(papers_in_hand, at, numeral, team.point(other))
      }

      for window in Stamp.all {
        booth = Point { x: F64(level.across(:window(window))), y: 0.0 }
        expect not covers(figure_and_tag, at, notices_time, booth)
      }
    }
  }
}

test "no self hides a number or a notice's time, at any second of any solution" {
  day = each(Day.all)
  expect_all_in_sight(day.level(), solution(day))
}

test "nor does it when all eight crowd to one window, or wait for one tourist" {
  errand = each(Errand.queue(:photo), :queue(:visa), :queue(:exit), :visit(0), :visit(7))
  level = Day.sunday.level()
  var tapes = List.filled(8, Tape {})
  for who in 0..8 {
    if errand is :visit(tourist) {
      tapes[who].record(0, :walk(:tourist(tourist)))
    } else {
      tapes[who] = errands.plan(level, tapes, who, 0, errand).tape
    }
  }

  expect_all_in_sight(level, tapes)
}
