// The tabs for the days of the week, and for My days.
import widgets/tabs
import ../game/days { Day }
import ../game/score
import ../saving
import ../screens
import ../session
import ./stars { Stars }

type Tab = weekday(Day) | my_days

const all_tabs = Day.all.map(day => Tab.weekday(day)) + [:my_days]

pub view Week() {
  live selected: Tab = if screens.screen is :day and session.play.day is :week(day) {
    :weekday(day)
  } else {
    :my_days
  }

  <tabs.Tabs
    id="days"
    class="week"
    aria-label="Days"
    items={all_tabs}
    selected={@selected}
    on.select={
      if value is :weekday(day) { screens.open_day(:week(day)) } else { screens.open_list() }
    }
  >
    view label(tab) {
      if tab is :weekday(day) {
        <span class="day">{day.title.first_bytes(3)}</span>
        <Stars count={score.stars(day.par, saving.saves.week.best(day))}/>
      } else {
        // The tab is already selected while one of my days is open, and still leads to the list.
        <span class="day mine" role="presentation" on.click={screens.open_list()}>"My days"</span>
      }
    }
  </tabs.Tabs>
}
