// What there is to know about the day that's open.
import ../game/days { briefing }
import ../game/design { Design }
import ../game/game { Game }
import ../game/words
import ../editing
import ../screens
import ../session
import ./day_buttons { DayButtons }
import ./sharing { CopyLink }
import ./stars { Stars }

pub view Briefing(play: Game) {
  <section class="briefing panel">
    if play.day is :week(day) {
      <Dateline text="{day.title} · {words.par(day.par)}" design={Design.remix(day)}/>
      <h2>{day.motto}</h2>
      <p>{briefing(day)}</p>
    } else if play.day is :mine(id, _) and session.my_day is some(day) {
      <Dateline text={words.par(day.par())} design={day.design}/>
      <h2><bdi>{day.design.title}</bdi> " " <Stars count={day.stars()}/></h2>
      <div class="row">
        <button class="small" on.click={screens.open_list()}>"All my days"</button>
        <button class="small" on.click={editing.start_editing(id)}>"Edit"</button>
        <CopyLink day={day} class="small"/>
      </div>
    }
    <DayButtons play={play}/>
  </section>
}

view Dateline(text: Str, design: Design) {
  <div class="top">
    <p class="dateline">{text}</p>
    <button class="small ghost" on.click={editing.start_new_day(design)}>"Remix"</button>
  </div>
}
