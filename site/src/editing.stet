// Making and changing my days, in the editor or by a link, and where each of those leads.
import widgets/toasts
import ./game/challenge { Challenge }
import ./game/design { Design }
import ./game/my_days { max_days }
import ./saving
import ./screens

pub fn start_new_day(start: Design) {
  if saving.saves.mine.is_full() { return refuse_another_day() }
  screens.open_editor(:make(start))
}

pub fn start_editing(id: Int) {
  if saving.saves.mine.days.has(id) { screens.open_editor(:change(id)) }
}

pub fn add_day(design: Design) {
  id = saving.add_day(design) catch _ { return refuse_another_day() }
  screens.open_my_day(id)
}

pub fn revise_day(id: Int, design: Design) {
  saving.revise_day(id, design)
  screens.open_my_day(id)
}

pub fn regroup_day(id: Int, design: Design) {
  saving.regroup_day(id, design)
  screens.open_my_day(id)
}

pub fn receive(sent: Challenge) {
  id = saving.receive_day(sent) catch _ { return refuse_another_day() }
  screens.open_my_day(id)
}

fn refuse_another_day() {
  toasts.show("There's only room for {max_days} days. Delete one first.", kind: :warning)
}
