// The days of the week, and what there is to know about the one that's open.
import widgets/tabs
import ../game/days { Day, briefing }
import ../game/game { Game }
import ../game/progress { stars }
import ../game/words
import ../session
import ./help { Solution }

pub view Week() {
  <tabs.Tabs
    id="days"
    class="week"
    aria-label="Days"
    items={Day.all}
    selected={if session.play.day is :week(day) { day } else { :monday }}
    on.select={session.open_day(value)}
  >
    view label(day) {
      <span class="day">{day.title.first_bytes(3)}</span>
      <Stars count={session.best(day).map(selves => stars(day.par, selves)) else 0}/>
    }
  </tabs.Tabs>
}

pub view Stars(count: Int) {
  <span class="stars" role="img" aria-label={count.with_noun("star", "stars")}>
    for n in 0..3 { <span class.earned={n < count}>"★"</span> }
  </span>
}

pub view Briefing(play: Game) {
  var shows_solution = false

  :week(day) = play.day else return

  if @shows_solution {
    <Solution day={day} on.close={@shows_solution = false}/>
  }
  <section class="briefing panel">
    <p class="dateline">"{day.title} · par {words.selves(day.par)}"</p>
    <h2>{day.motto}</h2>
    <p>{briefing(day)}</p>
    <div class="row">
      <button
        class="small"
        disabled={not play.takes_orders() or play.tapes[play.you].is_blank()}
        on.click={session.cut(play.you, 0)}
      >
        "Erase {words.number(play.you)}"
      </button>
      <button class="small" disabled={play.selves_used() == 0} on.click={session.start_over()}>
        "Start over"
      </button>
      <button class="small" on.click={@shows_solution = true}>"Show me"</button>
    </div>
  </section>
}
