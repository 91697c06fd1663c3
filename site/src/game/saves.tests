import ./design { Design }
import ./game { blank_tapes, max_selves }
import ./samples { full_solution, reopened }

test "a won day comes back from its save as it was, whichever self you are" {
  (day, you) = (each(Day.all), each(0..max_selves))
  tapes = full_solution(day)
  var week = Progress {}
  week.note(Game(day, tapes, you))
  game = reopened(json.decode<Progress>(json.encode(week)), day)
  expect (game.tapes, game.you) == (tapes, you)
}

test "a save is due when the tapes, the self or the day of the week differ from what's saved" {
  var saves = Saves {}
  id = saves.mine.add(Design.remix(:monday))
  day = each(DayKey.week(:monday), :mine(id, 0))
  saves.week.note(Game(:monday, blank_tapes(), 0))
  var game = saves.game(day)
  expect not saves.is_due(game)
  if each(true, false) { game.take_over(1) } else { game.send(:visit(0)) }
  expect saves.is_due(game)
  saves.week.note(Game(:tuesday, blank_tapes(), 0))
  expect saves.is_due(saves.game(day)) == (day is :week(_))
  saves.mine.delete(id)
  expect saves.is_due(game) == (day is :week(_))
}
