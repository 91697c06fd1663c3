// What's heard as the clock reaches each second.
import ../rules/level { Level, minute }
import ../rules/replay { Replay }

pub type Sound = stamp | boarding | flag | whistle

pub fn sounds_at(level: Level, replay: Replay, second: Int) -> List<Sound> {
  (before, after) = (replay.frames[max(0, second - 1)], replay.frames[second])
  var heard = List<Sound>()
  if after.count_stamps() > before.count_stamps() { heard.push(:stamp) }
  if after.count_aboard(level) > before.count_aboard(level) { heard.push(:boarding) }
  if after.team.any(person => person.latest.flag is not none) { heard.push(:flag) }
  if second == minute { heard.push(:whistle) }
  heard
}
