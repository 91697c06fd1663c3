import ../rules/errands { Refusal }
import ../rules/tape { Tape }

// How long a turn takes, when the clerk opens, and the last second at which the line can be joined.
table posted_hours(day: Day, window: Stamp) -> (Int, Int, Int) {
  :monday    | :photo             => (9, 0, 60)
  :monday    | :passport or :visa => (7, 0, 60)
  :tuesday   | :photo             => (9, 0, 60)
  :wednesday | :visa              => (6, 34, 10)
  :thursday  | _                  => (6, 0, 60)
  :friday    | :visa              => (4, 26, 8)
  :friday    | :exit              => (3, 49, 33)
  :saturday  | :visa              => (4, 39, 25)
  :sunday    | :photo             => (3, 0, 60)
  :sunday    | :customs or :visa  => (5, 0, 60)
  :sunday    | :exit              => (6, 0, 60)
  _          | _                  => (4, 0, 60)
}

test "every window keeps its hours on every day, whenever you set off for it" {
  (day, window) = (each(Day.all), each(Stamp.all))
  (takes, opens, last_entry) = posted_hours(day, window)
  level = day.level()
  expect level.hours(window) == Hours { window, takes, opens, last_entry }

  // It's two seconds from the door to the first window, and one more to each of the others.
  walk = Int(window) + 2
  for start in 0..60 - walk {
    joins = start + walk
    turn = max(joins + 1, opens)
    if joins > last_entry {
      expect errands.plan(level, [Tape {}], 0, start, :queue(window)) fails Refusal.blocked(
        :join(_),
        :line_closed(_),
      )
    } else if turn + takes > 60 {
      expect errands.plan(level, [Tape {}], 0, start, :queue(window)) fails Refusal.out_of_time
    } else {
      outing = errands.plan(level, [Tape {}], 0, start, :queue(window))
      expect outing.tape.at(joins) == :join(window)
      expect (outing.acts, outing.ends) == (turn, turn + takes)
    }
  }
}
