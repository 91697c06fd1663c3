// The text in which a day's nearest steps are saved. It's apart from the recordings and the stars,
// so that it can't take them with it if it's spoiled.
import json { Json }
import ../rules/level { Level, minute }
import ../rules/tape { Tape }
import ./history { History, Snapshot }
import ./recordings { fits_day }

// This many are saved for Undo, and as many for Redo.
const max_saved = 20

// `tapes` are the recordings that the steps led to. In both lists, the nearest step is the first.
data Steps { tapes: List<Tape>, undos: List<Step>, redos: List<Step> }
Steps is Json { is_saved = true }

// A tape is none if it's as it was a step nearer. Written in full, a busy week's steps would be too
// much for a browser's storage.
data Step { tapes: List<Tape?>, you: Int, second: Int }

// `earlier` are the steps that came before those of `history`.
pub fn encode(tapes: [Tape], history: History, earlier: [Snapshot]) -> Text {
  undos = nearest(earlier + nearest(history.undos))
  json.encode(Steps {
    tapes,
    undos: pack(undos, tapes),
    redos: pack(nearest(history.redos), tapes),
  })
}

// Returns none if the steps are spoiled, or led to other recordings than these.
pub fn decode(text: Str, level: Level, tapes: [Tape]) -> History? {
  steps = try json.try_decode<Steps>(text)
  if steps.tapes != tapes { return none }
  History {
    undos: try unpack(steps.undos, level, tapes),
    redos: try unpack(steps.redos, level, tapes),
  }
}

fn nearest(snapshots: [Snapshot]) -> List<Snapshot> {
  snapshots[max(0, snapshots.size - max_saved)..]
}

fn pack(snapshots: [Snapshot], present: [Tape]) -> List<Step> {
  var steps = List<Step>()
  for i, snapshot in reverse snapshots {
    nearer = if i + 1 < snapshots.size { snapshots[i + 1].tapes[..] } else { present }
    tapes = List.filled_by(nearer.size, who => if snapshot.tapes[who] == nearer[who] {
      none
    } else {
      some(snapshot.tapes[who])
    })

    steps.push(Step { tapes, you: snapshot.you, second: snapshot.second })
  }

  steps
}

fn unpack(steps: [Step], level: Level, present: [Tape]) -> List<Snapshot>? {
  var snapshots = List<Snapshot>()
  var tapes: List<Tape> = present
  for step in steps {
    if step.tapes.size != tapes.size { return none }
    for who, changed in step.tapes {
      if changed is some(tape) { tapes[who] = tape }
    }

    if not (fits_day(level, tapes, step.you) and 0 <= step.second <= minute) { return none }

    snapshots.push(Snapshot { tapes, you: step.you, second: step.second })
  }

  snapshots.reversed()
}
