import ./days { Day }

test "a draft that's left alone gives back its design" {
  start = each([Design.starter()] + Day.all.map(day => Design.remix(day)))
  expect Draft(start).design() == start and Draft(start).has_same_tourists()
}

fn after_tick(wants: List<Stamp>, stamp: Stamp, is_ticked: Bool) -> List<Stamp> {
  var row = TouristRow { id: 0, name: "Ada", arrives: "0:00", wants }
  row.tick(stamp, is_ticked)
  row.wants
}

test after_tick {
  [], :exit, true            => [:photo, :health, :passport, :customs, :visa, :exit]
  [:health], :visa, true     => [:photo, :health, :passport, :visa]
  [:photo], :customs, true   => [:photo, :health, :customs]
  Stamp.all, :photo, false   => [:health, :customs]
  Stamp.all, :customs, false => [:photo, :health, :passport, :visa]
  Stamp.all, :exit, false    => [:photo, :health, :passport, :customs, :visa]
}

test read_time {
  "0:00", 59  => 0
  " 0:59", 59 => 59
  "7", 59     => 7
  "1:00", 60  => 60
  "60", 60    => 60
  "1:00", 59  => none
  "1:01", 60  => none
  "0:60", 60  => none
  "0:5", 60   => none
  "0:-1", 60  => none
  "-1", 60    => none
  "1.5", 60   => none
  "", 60      => none
}

test "swapping a tourist changes the group, and taking back a new one doesn't" {
  var draft = Draft(Design.remix(:monday))
  draft.add_tourist()
  expect not draft.has_same_tourists()
  draft.remove_tourist(2)
  expect draft.has_same_tourists()
  draft.remove_tourist(each(0, 1))
  expect not draft.has_same_tourists()
  draft.add_tourist()
  expect not draft.has_same_tourists()
}

const samples: List<Text> = [
  "", "  ", "0", "1", "20", "21", "0:59", "1:00", "1:01", "99999999999999999999", " Ada ", "ada",
  "Émile", "élise", "Christopher", "Z" + "\u{301}".repeat(400), "long title ".repeat(3),
]

const fields = [Field.title]
  + [0, 1].flat_map(row => [Field.name(row), :arrives(row), :wants(row)])
  + [0, 5].flat_map(row => [Field.takes(row), :opens(row), :last_entry(row)])

test "Save is blocked exactly when some field has a reason beside it" (changes: List<(u8, u8)>) {
  var draft = Draft(Design.remix(:monday))
  for (where_to, choice) in changes {
    var changed = copy draft
    typed = samples[choice % samples.size]
    match fields[where_to % fields.size] {
      :title => changed.title = typed
      :name(row) => changed.tourists[row].name = typed
      :arrives(row) => changed.tourists[row].arrives = typed
      :wants(row) => changed.tourists[row].tick(Stamp.all[choice % 6], choice % 7 < 2)
      :takes(row) => changed.windows[row].takes = typed
      :opens(row) => changed.windows[row].opens = typed
      :last_entry(row) => changed.windows[row].last_entry = typed
    }

    expect (changed.design() is none) == fields.any(field => changed.problem(field) is not none)
    if changed.design() is not none { draft = changed }
  }
}
