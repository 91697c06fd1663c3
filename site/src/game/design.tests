test "a new day is within the limits, and so is a remix of any of the week's" {
  expect Design.starter().is_within_limits()
  day = each(Day.all)
  remix = Design.remix(day)
  expect remix.is_within_limits() and remix.level.tourists == day.level().tourists
  expect Stamp.all.all(window => remix.level.hours(window) == day.level().hours(window))
}

fn allows_names(names: [Str]) -> Bool {
  var design = Design.starter()
  design.level.tourists = names.map(name => Tourist { name, arrives: 0, wants: [:photo] })
  design.is_within_limits()
}

test allows_names {
  ["Émile", "李明"]                        => true
  ["Émile", "Eve"]                         => true
  ["李明", "林"]                           => true
  ["Émile", "élise"]                       => false
  ["Émile", "e\u{301}lise"]                => false
  ["Ada", "\u{200b}Al"]                    => false
  ["Wilhelmina"]                           => true
  ["Christopher"]                          => false
  ["e\u{301}".repeat(10)]                  => true
  ["🇫🇷".repeat(10)]                        => true
  ["李".repeat(11)]                        => false
  [""]                                     => false
  ["\u{3000}"]                             => false
  ["\u{200b}"]                             => false
  [" Ada"]                                 => false
  ["A\nda"]                                => false
  ["Al" + "\u{301}".repeat(396)]           => true
  ["Ada" + "\u{301}".repeat(396)]          => false
  []                                       => false
  ["A", "B", "C", "D", "E", "F", "G", "H"] => true
  ["A", "B", "C", "D", "E", "F", "G", "H", "I"] => false
}

fn allows_title(size: Int) -> Bool {
  Design { ..Design.starter(), title: "é".repeat(size) }.is_within_limits()
}

test allows_title {
  0  => false
  1  => true
  30 => true
  31 => false
}

fn allows_tourist(arrives: Int, wants: List<Stamp>) -> Bool {
  var design = Design.starter()
  design.level.tourists = [Tourist { name: "Ada", arrives, wants }]
  design.is_within_limits()
}

test allows_tourist {
  59, [:photo, :passport]        => true
  60, [:photo]                   => false
  -1, [:photo]                   => false
  0, []                          => false
  0, [:passport, :visa]          => false
  0, [:photo, :photo]            => false
  0, [:health, :customs, :photo] => false
}

fn allows_hours(hours: Hours) -> Bool {
  var design = Design.starter()
  design.level.windows[5] = hours
  design.is_within_limits()
}

test allows_hours {
  Hours { window: :exit, takes: 20, opens: 59, last_entry: 0 } => true
  Hours { window: :exit, takes: 1 }                            => true
  Hours { window: :exit, takes: 21 }                           => false
  Hours { window: :exit, opens: 60 }                           => false
  Hours { window: :exit, opens: -1 }                           => false
  Hours { window: :exit, last_entry: 61 }                      => false
  Hours { window: :exit, last_entry: -1 }                      => false
  Hours { window: :photo }                                     => false
}

test initial {
  "Ada"          => "A"
  "Émile"        => "É"
  "E\u{301}mile" => "E\u{301}"
  "李明"         => "李"
  "🇫🇷 Fan"       => "🇫🇷"
}
