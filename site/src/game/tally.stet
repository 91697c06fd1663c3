// The figures that sum up a finished minute.
import ../rules/level { minute }
import ../rules/papers { Stamp }
import ../rules/replay { Replay }

// `seconds_behind` adds up, over all selves, the time spent in line with another self ahead.
pub data Tally { stamps: Int, handovers: Int, seconds_behind: Int }

pub fn tally(replay: Replay) -> Tally {
  var handovers = 0, seconds_behind = 0
  for frame in replay.frames {
    handovers += frame.team.count(person => person.latest.action is :pass(_, :me(_), :me(_)))
    for window in Stamp.all { seconds_behind += max(0, frame.line(window).size - 1) }
  }

  Tally { stamps: replay.frames[minute].count_stamps(), handovers, seconds_behind }
}
