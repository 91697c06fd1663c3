import ../rules/replay { Replay }

test "every day can be won at par" {
  day = each(Day.all)
  tapes = solution(day)
  expect tapes.size == day.par
  expect Replay(day.level(), tapes).flags() == []
  expect Replay(day.level(), tapes).is_success(day.level())
}

test "on Sunday, all six clerks can be serving you at once" {
  frames = Replay(Day.sunday.level(), solution(:sunday)).frames
  expect frames.any(frame => frame.team.all(person => person.activity is :served(_, _, _)))
}

test "a tourist's list includes every stamp that the others on it depend on" {
  for tourist in each(Day.all).level().tourists {
    expect tourist.wants.all(stamp => stamp.needs().all(earlier => tourist.wants.has(earlier)))
  }
}

test "no two of a day's tourists share an initial, which is what marks their papers" {
  tourists = each(Day.all).level().tourists
  expect Set.of(tourists.map(tourist => tourist.name[0])).size == tourists.size
}
