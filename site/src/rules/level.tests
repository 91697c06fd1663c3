const pair = Level {
  tourists: [
    Tourist { name: "Ada", arrives: 0, wants: [:photo] },
    Tourist { name: "Bruno", arrives: 0, wants: [:photo] },
  ],
  windows: [Hours { window: :visa, takes: 9, opens: 30 }],
}

test "a walk takes a second for each window passed, and one to cross the hall" {
  expect pair.walk_time(:window(:photo), :window(:health)) == 1
  expect pair.walk_time(:window(:exit), :window(:photo)) == 5
  expect pair.walk_time(:door, :tourist(0)) == 3
  expect pair.walk_time(:tourist(0), :tourist(1)) == 1
  expect pair.walk_time(:tourist(0), :window(:passport)) == 2
}

test "a window keeps ordinary hours unless the level says otherwise" {
  expect pair.hours(:visa).opens == 30
  expect pair.hours(:photo) == Hours { window: :photo, takes: 4, opens: 0, last_entry: 60 }
}
