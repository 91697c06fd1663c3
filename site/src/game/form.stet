// What the editor is working on, and what its Save does.
import ./design { Design }
import ./draft { Draft }
import ./my_days { MyDays }

// The editor makes a new day, or changes one of mine.
pub type Job = make(start: Design) | change(id: Int)

// A job's day at one moment. Another tab can change it while the editor is open.
pub data Version { design: Design, group: Int = 0 }

// The day as it now stands, unless it has been deleted.
pub fn Job.present(self, mine: MyDays) -> Version? {
  match self {
    :make(start) => Version { design: start }
    :change(id) => {
      day = try mine.days.get(id)
      Version { design: day.design, group: day.group }
    }
  }
}

// `base` is the version that the draft began from.
pub data Form { base: Version, draft: Draft }

pub fn Form.new(base: Version) -> Form { Form { base, draft: Draft(base.design) } }

// A form that hasn't been typed in keeps up with another tab's edits.
pub fn Form.follow(edit self, present: Version) {
  if @draft == Draft(@base.design) { self = Form(present) }
}

pub type Outcome =
  | add(Design)
  | revise(id: Int, design: Design)
  // The tourists have changed, so this clears the day's recordings, steps and wins.
  | regroup(id: Int, design: Design)
  // A new name clashes with one that another tab has saved. Nothing is saved, and this form shows
  // both, with the reason.
  | clash(Form)

// What Save would do, unless a field blocks it.
pub fn Form.outcome(self, job: Job, present: Version) -> Outcome? {
  made = try @draft.design()
  :change(id) = job else return :add(made)
  if @changes_tourists(present) { return :regroup(id, made) }
  merged = made.saved_over(@base.design, present.design)
  if merged.is_within_limits() { return :revise(id, merged) }
  :clash(Form { base: present, draft: Draft(merged) })
}

// The draft's tourists aren't the day's if either this form or another tab has changed them.
fn Form.changes_tourists(self, present: Version) -> Bool {
  not @draft.has_same_tourists() or @base.group != present.group
}
