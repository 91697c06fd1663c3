// What a slot couldn't save. It only tries again when it's next changed, and never while the stored
// text differs from what it last read. Its notice doesn't come back once it has been dismissed.
import json { Json }
import storage

pub helper unsaved<T: Json + Copy + Owned>(slot: storage.slot<T>, key: Str) {
  // The stored text when saving began to fail, and now.
  var before: Text? = none
  var latest: Text? = none

  live other_tabs = storage.watch(key, on.outside_change: @latest = Storage.get(:local, key))

  // Whether another tab has saved in the meantime, so that this one can't.
  pub live is_overtaken = slot.has_failed and @latest is not none and @latest != @before

  task begin_failing {
    run while slot.has_failed

    @before = Storage.get(:local, key)
    @latest = @before
  }

  pub fn save_again() {
    if not slot.has_failed { return }

    // If the storage was cleared to make room, there's no other tab's work to keep.
    if Storage.get(:local, key) is none {
      slot.set(slot.value)
    } else {
      slot.change(_ => {})
    }
  }
}
