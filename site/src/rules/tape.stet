// The recording of one self's minute.
import ./level { Place }
import ./papers { Holder, Stamp }

// Papers are known by the index of the tourist who owns them. A self who steps up with none named
// was holding a place, and shows the clerk whatever it has been handed since. A stray pass
// was recorded with a self who has since been removed, so it names nobody and can never be done.
pub type Action =
  | wait
  | walk(to: Place)
  | join(window: Stamp)
  | step_up(window: Stamp, papers: Int?)
  | pass(papers: Int, from: Holder, to: Holder)
  | stray_pass(papers: Int, is_giving: Bool)

// The action that's begun in each second, from the top of the minute.
pub data Tape { actions: List<Action> = [] }

pub fn Tape.at(self, second: Int) -> Action {
  claim result == if 0 <= second < @actions.size { @actions[second] } else { :wait }

  @actions.get(second) else :wait
}

pub spec fn Tape.agrees_before(self, second: Int, other: Tape) -> Bool {
  every earlier in 0..second { @at(earlier) == other.at(earlier) }
}

pub fn Tape.is_blank(self) -> Bool { @actions.all(action => action is :wait) }

// Recording at a second wipes out whatever came after it, as it would on a real tape.
pub fn Tape.record(edit self, second: Size, action: Action) {
  claim every earlier in 0..second { @at(earlier) == (old self).at(earlier) }
  claim @at(second) == action and @actions.size == second + 1

  @actions = List.filled_by(second, earlier => @at(earlier))
  @actions.push(action)
}

// Drops all from this second on, and any walk or wait in line that only led up to it. A self that
// joined a line and never stepped up would block it.
pub fn Tape.cut(edit self, second: Size) {
  claim @is_cut_from(old self, second)

  @actions.truncate(second)
  last_deed = @actions.find_last_where(
    action => action is :step_up(_, _) | :pass(_, _, _) | :stray_pass(_, _)
  )
  @actions.truncate(last_deed.map(at => at + 1) else 0)
}

// What's left is the start of the tape, up to and including its last turn or pass before the cut.
pub spec fn Tape.is_cut_from(self, whole: Tape, second: Int) -> Bool {
  kept = @actions.size
  kept <= second
    and @agrees_before(kept, whole)
    and (kept == 0 or is_deed(@actions[kept - 1]))
    and every dropped in kept..second { not is_deed(whole.at(dropped)) }
}

spec fn is_deed(action: Action) -> Bool { action is not :wait | :walk(_) | :join(_) }

// This recording once only these selves are left, each numbered by its place in the list.
pub fn Tape.among(self, staying: [Int]) -> Tape {
  Tape { actions: @actions.map(action => action_among(action, staying)) }
}

fn action_among(action: Action, staying: [Int]) -> Action {
  :pass(papers, from, to) = action else return action
  giver = holder_among(from, staying) else return :stray_pass(papers, is_giving: false)
  taker = holder_among(to, staying) else return :stray_pass(papers, is_giving: true)
  :pass(papers, giver, taker)
}

fn holder_among(holder: Holder, staying: [Int]) -> Holder? {
  :me(who) = holder else return :owner
  :me(try staying.find(who))
}
