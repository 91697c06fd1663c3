import ./level { Tourist }

const one_tourist = Level { tourists: [Tourist { name: "Ada", arrives: 0, wants: [:photo] }] }

fn tape_of(steps: [(Int, Action)]) -> Tape {
  var tape = Tape {}
  for (second, action) in steps { tape.record(second, action) }
  tape
}

const round_trip = tape_of([
  (0, :walk(:tourist(0))),
  (3, :pass(0, :owner, :me(0))),
  (4, :walk(:window(:photo))),
  (8, :join(:photo)),
  (9, :step_up(:photo, 0)),
  (13, :walk(:tourist(0))),
  (17, :pass(0, :me(0), :owner)),
])

fn joins_photo_at(second: Int) -> Tape {
  tape_of([
    (0, :walk(:window(:photo))),
    (second, :join(:photo)),
    (second + 1, :step_up(:photo, none)),
  ])
}

test "a tape that nobody disturbs gets its tourist aboard" {
  replay = Replay(one_tourist, [round_trip])
  expect replay.flags() == [] and replay.boards_at(one_tourist, 0) == 18
  expect replay.is_success(one_tourist)
  expect not Replay(one_tourist, [Tape {}]).is_success(one_tourist)
}

test "going first does no harm if you're done before the earlier self's turn" {
  expect Replay(one_tourist, [round_trip, joins_photo_at(4)]).is_success(one_tourist)
}

test "a self that's pushed out of turn is flagged, and carries on without its stamp" {
  replay = Replay(one_tourist, [round_trip, joins_photo_at(5)])
  expect replay.flags()
    == [Flag { second: 9, who: 0, action: :step_up(:photo, 0), cause: :behind(1) }]
  expect replay.frames[18].papers[0].holder == :owner
  expect replay.boards_at(one_tourist, 0) is none
}

test "one flag spoils the day, even with everyone aboard" {
  replay = Replay(one_tourist, [round_trip, joins_photo_at(9)])
  expect replay.flags().map(flag => (flag.who, flag.cause)) == [(1, :behind(0))]
  expect replay.boards_at(one_tourist, 0) == 18 and not replay.is_success(one_tourist)
}

test "of two selves who reach for the same papers in one second, the lower number gets them" {
  grab = tape_of([(0, :walk(:tourist(0))), (3, :pass(0, :owner, :me(1)))])
  replay = Replay(one_tourist, [round_trip, grab])
  expect replay.frames[4].papers[0].holder == :me(0)
  expect replay.flags().map(flag => (flag.second, flag.who, flag.cause))
    == [(3, 1, :held_by(:me(0)))]
}

test "flags are listed by time and then by number, from the first second to the last" {
  first = tape_of([(5, :join(:exit)), (59, :join(:exit))])
  second = tape_of([(0, :join(:exit)), (5, :join(:exit))])
  expect Replay(one_tourist, [first, second]).flags().map(flag => (flag.second, flag.who))
    == [(0, 1), (5, 0), (5, 1), (59, 0)]
}
