// The recording of one self's minute.
import ./level { Place }
import ./papers { Holder, Stamp }

// Papers are known by the index of the tourist who owns them. A self who steps up with none named
// was holding a place, and shows the clerk whatever it has been handed since.
pub type Action =
  | wait
  | walk(to: Place)
  | join(window: Stamp)
  | step_up(window: Stamp, papers: Int?)
  | pass(papers: Int, from: Holder, to: Holder)

// The action that's begun in each second, from the top of the minute.
pub data Tape { actions: List<Action> = [] }

pub fn Tape.at(self, second: Int) -> Action { @actions.get(second) else :wait }

pub fn Tape.is_blank(self) -> Bool { @actions.all(action => action is :wait) }

// Recording at a second wipes out whatever came after it, as it would on a real tape.
pub fn Tape.record(edit self, second: Size, action: Action) {
  claim every earlier in 0..second { @at(earlier) == (old self).at(earlier) }
  claim @at(second) == action and @actions.size == second + 1

  @actions = List.filled_by(second, earlier => @at(earlier))
  @actions.push(action)
}

// Drops all from this second on, and any walk or wait in line that only led up to it. A self that
// joined a line and never stepped up would block it.
pub fn Tape.cut(edit self, second: Size) {
  @actions.truncate(second)
  last_deed = @actions.find_last_where(action => action is :step_up(_, _) | :pass(_, _, _))
  @actions.truncate(last_deed.map(at => at + 1) else 0)
}
