test "recording fills a gap with waiting, and wipes out what came later" {
  var tape = Tape {}
  expect tape.is_blank()
  tape.record(2, :join(:photo))
  expect tape.actions == [:wait, :wait, :join(:photo)] and not tape.is_blank()
  tape.record(1, :walk(:door))
  expect tape.actions == [:wait, :walk(:door)] and tape.at(2) == :wait
}

test "a cut leaves nobody standing in a line" {
  var tape = Tape {
    actions: [:pass(0, :owner, :me(0)), :walk(:window(:photo)), :join(:photo), :step_up(:photo, 0)],
  }

  tape.cut(3)
  expect tape.actions == [:pass(0, :owner, :me(0))]
  tape.cut(0)
  expect tape.is_blank()
}

test "a cut keeps a stray pass that came before it, as it would any other" {
  var tape = Tape { actions: [:walk(:tourist(0)), :stray_pass(0, false), :walk(:tourist(1))] }
  tape.cut(3)
  expect tape.actions == [:walk(:tourist(0)), :stray_pass(0, false)]
  tape.cut(1)
  expect tape.is_blank()
}

test "a tape with any action on it isn't blank" {
  action = each(Action.walk(:door), :join(:photo), :step_up(:photo, none), :pass(0, :owner, :me(0)))
  expect not Tape { actions: [:wait, action] }.is_blank()
}

// Of five selves, No. 2 and No. 4 have gone.
fn closed_up(action: Action) -> Action { Tape { actions: [action] }.among([0, 2, 4]).at(0) }

test closed_up {
  :walk(:tourist(2))       => :walk(:tourist(2))
  :step_up(:photo, 2)      => :step_up(:photo, 2)
  :pass(2, :owner, :me(4)) => :pass(2, :owner, :me(2))
  :pass(2, :me(2), :owner) => :pass(2, :me(1), :owner)
  :pass(2, :me(4), :me(2)) => :pass(2, :me(2), :me(1))
  :pass(2, :me(2), :me(1)) => :stray_pass(2, true)
  :pass(2, :me(3), :me(0)) => :stray_pass(2, false)
  :stray_pass(2, true)     => :stray_pass(2, true)
}
