// The days that you've made or been sent.
import widgets/dialog
import ../game/design { Design }
import ../game/my_days { MyDay, MyDays, max_days }
import ../game/words
import ../saving
import ../editing
import ../screens
import ./stars { Stars }

pub view DayList(mine: MyDays) {
  <section class="my-days panel" tabindex="-1">
    <div class="heading">
      <h2>"My days " <small>"{mine.days.size} of {max_days}"</small></h2>
      <button class="primary" on.click={editing.start_new_day(Design.starter())}>"New day"</button>
    </div>
    if mine.days.is_empty() {
      <p class="empty">
        "You have no days yet. Make a new one, remix one of the week's, or open a friend's link."
      </p>
    }
    <ul class="list">
      for id, day in mine.days key id { <Entry id={id} day={day}/> }
    </ul>
  </section>
}

view Entry(id: Int, day: MyDay) {
  live title = day.design.title

  action delete() {
    skip if running

    detail = "Its recordings and stars go too, and Undo won't bring them back."
    if await dialog.confirm(
      "Delete {@title}?",
      detail: detail,
      accept: "Delete",
      is_destructive: true,
    ) {
      saving.delete_day(id)
    }
  }

  <li>
    <div class="about">
      <b dir="auto">{@title}</b>
      <small>
        "{day.design.level.tourists.size.with_noun("tourist", "tourists")} · "
        <span>{words.par(day.par())}</span>
      </small>
    </div>
    <Stars count={day.stars()}/>
    <div class="row">
      <button class="small" aria-label="Play {@title}" on.click={screens.open_my_day(id)}>
        "Play"
      </button>
      <button class="small ghost" aria-label="Edit {@title}" on.click={editing.start_editing(id)}>
        "Edit"
      </button>
      <button
        class="small ghost"
        aria-label="Remix {@title}"
        on.click={editing.start_new_day(day.design)}
      >
        "Remix"
      </button>
      <button class="small ghost" aria-label="Delete {@title}" on.click={delete()}>"Delete"</button>
    </div>
  </li>
}
