// A self's minute, summed up as the stretches that the timeline draws.
import ../rules/level { Level, minute }
import ../rules/papers { Stamp }
import ../rules/replay { Replay }
import ../rules/tape { Action }
import ./words

pub type Doing =
  | walking
  | queuing(Stamp)
  | served(Stamp, papers: Int?)
  | passing(Action)
  | handover(Action)
  | flagged(Action)

pub data Stretch { from: Int, to: Int, doing: Doing }

// A handover that another self makes with this one lies over whatever this one was doing.
pub fn lane(replay: Replay, who: Int) -> List<Stretch> {
  var stretches = List<Stretch>()
  for second in 0..minute {
    doing = doing_in(replay, who, second) else continue
    if stretches.last() is some(last) and last.to == second and last.doing == doing {
      stretches[stretches.size - 1].to += 1
    } else {
      stretches.push(Stretch { from: second, to: second + 1, doing })
    }
  }

  (stretches + handovers_with(replay, who)).sorted_by(stretch => stretch.from)
}

fn handovers_with(replay: Replay, who: Int) -> List<Stretch> {
  var stretches = List<Stretch>()
  for second in 0..minute {
    for other, person in replay.frames[second + 1].team {
      :pass(_, :me(giver), :me(taker)) = person.latest.action else continue
      if other != who and person.latest.flag is none and (giver == who or taker == who) {
        doing = Doing.handover(person.latest.action)
        stretches.push(Stretch { from: second, to: second + 1, doing })
      }
    }
  }

  stretches
}

fn doing_in(replay: Replay, who: Int, second: Int) -> Doing? {
  (start, end) = (replay.frames[second], replay.frames[second + 1])
  attempt = end.team[who].latest
  if attempt.flag is not none { return :flagged(attempt.action) }
  match (attempt.action, start.team[who].activity) {
    (:walk(_), _) | (:wait, :walking(_, _, _)) => :walking
    (:join(window), _) | (:wait, :queuing(window, _)) => :queuing(window)
    (:step_up(window, _), _) | (:wait, :served(window, _, _)) =>
      :served(window, end.carried_by(who))
    (:pass(_, :me(_), :me(_)) | :stray_pass(_, _), _) => :handover(attempt.action)
    (:pass(_, _, _), _) => :passing(attempt.action)
    (:wait, :standing) => none
  }
}

pub fn Stretch.describe(self, level: Level) -> Text {
  what = match @doing {
    :walking => "walk"
    :queuing(window) => "wait in the {window.title} line"
    :served(window, none) => "take a turn at {window.title}, with no papers"
    :served(window, some(tourist)) => "show {words.papers(level, tourist)} at {window.title}"
    :passing(action) | :handover(action) => words.deed(level, action)
    :flagged(action) => "can't {words.deed(level, action)}"
  }

  "{words.time(@from)}–{words.time(@to)}: {what}"
}
