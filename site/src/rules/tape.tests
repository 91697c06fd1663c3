test "recording fills a gap with waiting, and wipes out what came later" {
  var tape = Tape {}
  expect tape.is_blank()
  tape.record(2, :join(:photo))
  expect tape.actions == [:wait, :wait, :join(:photo)] and not tape.is_blank()
  tape.record(1, :walk(:door))
  expect tape.actions == [:wait, :walk(:door)] and tape.at(2) == :wait
}
