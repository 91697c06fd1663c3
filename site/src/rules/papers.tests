fn after_visiting(windows: [Stamp]) -> List<Stamp> {
  var papers = Papers()
  for window in windows { papers.submit(window) }
  papers.stamps
}

test "a stamp is refused until the one that it depends on is there" {
  expect after_visiting([:passport]) == []
  expect after_visiting([:passport, :photo, :visa, :passport]) == [:photo, :passport]
}

test "the exit stamp needs both the visa and customs" {
  expect not after_visiting([:photo, :passport, :visa, :exit]).has(:exit)
  expect not after_visiting([:health, :customs, :exit]).has(:exit)
  expect after_visiting([:health, :customs, :photo, :passport, :visa, :exit]).has(:exit)
}

test "no stamp is given twice" (windows: List<Stamp>) {
  stamps = after_visiting(windows)
  expect Set.of(stamps).size == stamps.size
}

test "each window needs just these stamps" {
  expect Stamp.photo.needs() == [] and Stamp.health.needs() == []
  expect Stamp.passport.needs() == [:photo]
  expect Stamp.customs.needs() == [:health]
  expect Stamp.visa.needs() == [:passport]
  expect Stamp.exit.needs() == [:customs, :visa]
}
