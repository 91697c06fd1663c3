// The steps that Undo and Redo take on one day.
import ../rules/tape { Tape }

pub const max_steps = 1000

// What a step brings back.
pub data Snapshot { tapes: List<Tape>, you: Int, second: Int }

// In both lists, the nearest step is the last.
pub data History { undos: List<Snapshot> = [], redos: List<Snapshot> = [] }

pub fn History.record(edit self, take before: Snapshot) {
  // No step is forgotten until there are 1,000, and then only the oldest.
  spec earlier = old @undos
  claim @undos == (if earlier.size < 1000 { earlier[..] } else { earlier[1..] }) + [before]
  claim @redos.is_empty()

  if @undos.size >= max_steps { _ = @undos.remove(0) }
  @undos.push(before)
  @redos.clear()
}

pub fn History.undo(edit self, take present: Snapshot) -> Snapshot? {
  step = try @undos.pop()
  @redos.push(present)
  step
}

pub fn History.redo(edit self, take present: Snapshot) -> Snapshot? {
  step = try @redos.pop()
  @undos.push(present)
  step
}
