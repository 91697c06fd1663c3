import ./days { Day }
import ./solutions { solution }

test "each stamp and each boarding is heard once, when it happens" {
  level = Day.monday.level()
  replay = Replay(level, solution(:monday)[..1])
  var heard = List<(Int, Sound)>()
  for second in 0..=minute {
    for sound in sounds_at(level, replay, second) { heard.push((second, sound)) }
  }

  expect heard == [(18, :stamp), (28, :stamp), (31, :boarding), (60, :whistle)]
}
