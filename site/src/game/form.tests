const monday = Version { design: Design.remix(:monday) }

fn with_first_name(name: Str) -> Version {
  var version = monday
  version.design.level.tourists[0].name = name
  version
}

test "Save adds a new day whoever is in it, and does nothing while a field is wrong" {
  var form = Form(monday)
  form.draft.remove_tourist(1)
  expect form.outcome(:make(monday.design), monday) is some(:add(made))
    and made == form.draft.design()
  form.draft.title = ""
  expect form.outcome(each(Job.make(monday.design), :change(7)), monday) is none
}

test "Save clears a day just if its tourists have changed, here or in another tab" {
  (is_changed_here, group) = (each(false, true), each(0, 1))
  var form = Form(monday)
  if is_changed_here { form.draft.remove_tourist(1) }
  made = form.draft.design() else panic("it's within the limits")
  expected: Outcome = if is_changed_here or group == 1 {
    :regroup(7, made)
  } else {
    :revise(7, made)
  }

  expect form.outcome(:change(7), Version { ..monday, group }) == expected
}

test "a clash of names gives a form that has both, and goes on from the other tab's day" {
  var form = Form(monday)
  form.draft.tourists[1].name = "Dev"
  theirs = with_first_name("Dora")
  some(:clash(shown)) = form.outcome(:change(7), theirs) else panic("the initials are the same")
  expect shown.base == theirs and shown.draft.tourists.map(row => row.name) == ["Dora", "Dev"]
}

test "a form follows its day until it's typed in" {
  var form = Form(monday)
  form.follow(with_first_name("Cleo"))
  expect form == Form(with_first_name("Cleo"))
  form.draft.title = "Mine"
  typed = copy form
  form.follow(monday)
  expect form == typed
}
