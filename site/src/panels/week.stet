// The days of the week, and what there is to know about the one that's open.
import widgets/tabs
import ../game/days { Day, briefing }
import ../game/design { Design }
import ../game/game { Game }
import ../game/score { stars }
import ../game/words
import ../saving
import ../editing
import ../screens
import ../session
import ./help { Solution }
import ./sharing { CopyLink }

type Tab = weekday(Day) | my_days

const all_tabs = Day.all.map(day => Tab.weekday(day)) + [:my_days]

pub view Week() {
  live selected: Tab = if screens.screen is :day and session.play.day is :week(day) {
    :weekday(day)
  } else {
    :my_days
  }

  <tabs.Tabs
    id="days"
    class="week"
    aria-label="Days"
    items={all_tabs}
    selected={@selected}
    on.select={
      if value is :weekday(day) { screens.open_day(:week(day)) } else { screens.open_list() }
    }
  >
    view label(tab) {
      if tab is :weekday(day) {
        <span class="day">{day.title.first_bytes(3)}</span>
        <Stars count={stars(day.par, saving.saves.week.best(day))}/>
      } else {
        // The tab is already selected while one of my days is open, and still leads to the list.
        <span class="day mine" role="presentation" on.click={screens.open_list()}>"My days"</span>
      }
    }
  </tabs.Tabs>
}

pub view Stars(count: Int) {
  <span class="stars" role="img" aria-label={count.with_noun("star", "stars")}>
    for n in 0..3 { <span class.earned={n < count}>"★"</span> }
  </span>
}

pub view Briefing(play: Game) {
  var shows_solution = false

  // Another tab's edit can take the win away while it's showing.
  task close_solution {
    run while session.par is none

    @shows_solution = false
  }

  if @shows_solution
      and session.saved_day is some(saved)
      and saving.saves.solution(saved.day) is some(win) {
    // A link can open one of my days behind a weekday's solution, and the playback then restarts.
    <Solution
      key={session.my_day is none}
      title={saved.title}
      level={saved.level}
      tapes={win}
      on.close={@shows_solution = false}
    />
  }
  <section class="briefing panel">
    if play.day is :week(day) {
      <Dateline text="{day.title} · {words.par(day.par)}" design={Design.remix(day)}/>
      <h2>{day.motto}</h2>
      <p>{briefing(day)}</p>
    } else if play.day is :mine(id, _) and session.my_day is some(day) {
      <Dateline text={words.par(day.par())} design={day.design}/>
      <h2><bdi>{day.design.title}</bdi> " " <Stars count={day.stars()}/></h2>
      <div class="row">
        <button class="small" on.click={screens.open_list()}>"All my days"</button>
        <button class="small" on.click={editing.start_editing(id)}>"Edit"</button>
        <CopyLink day={day} class="small"/>
      </div>
    }
    <div class="row">
      <button
        class="small"
        disabled={not play.takes_orders() or play.tapes[play.you].is_blank()}
        on.click={session.cut(play.you, 0)}
      >
        "Erase {words.number(play.you)}"
      </button>
      // The second half of a double click is ignored, since it would remove another self.
      <button
        class="small"
        disabled={not play.can_remove_you()}
        on.click={if event.click_count < 2 { session.remove_you() }}
      >
        "Remove {words.number(play.you)}"
      </button>
      <button class="small" disabled={play.selves_used() == 0} on.click={session.start_over()}>
        "Start over"
      </button>
      <button class="small" disabled={session.par is none} on.click={@shows_solution = true}>
        "Show me"
      </button>
    </div>
  </section>
}

view Dateline(text: Str, design: Design) {
  <div class="top">
    <p class="dateline">{text}</p>
    <button class="small ghost" on.click={editing.start_new_day(design)}>"Remix"</button>
  </div>
}
