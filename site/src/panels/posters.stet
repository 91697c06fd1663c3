// The two screens that are mostly a playback: the welcome, and a day's finale.
import ../game/days { Day }
import ../game/game { Game }
import ../game/score
import ../game/solutions { solution }
import ../game/tally { tally }
import ../game/words
import ../scene/playback { Playback }
import ../screens
import ../session
import ./sharing { CopyLink }
import ./stars { Stars }

pub view Welcome() {
  <section class="poster panel">
    <div class="ticket">
      <div class="story">
        <h2>"Six windows. One minute. As many of you as it takes."</h2>
        <p>
          "Get your tour group's papers stamped before the train leaves. When it does, the minute "
          "begins again, with your previous self repeating everything you did."
        </p>
      </div>
      <button class="primary" autofocus on.click={screens.begin()}>"Get in line"</button>
    </div>
    <Playback level={Day.sunday.level()} tapes={solution(:sunday)} start={9.0}/>
  </section>
}

pub view Finale(play: Game) {
  live figures = tally(play.replay)
  live title = session.saved_day?.title else ""

  // A win that hasn't been saved yet is about to set par.
  live par = session.par else play.selves_used()

  <section class="poster panel">
    <div class="ticket">
      <p class="seal">"Cleared" <Stars count={score.stars(@par, play.selves_used())}/></p>
      <div class="story">
        <h2>"All aboard, and every customer was you."</h2>
        <p class="verdict">{verdict(@title, @par, play.selves_used())}</p>
        <p class="figures">
          "{@figures.stamps.with_noun("stamp", "stamps")} · "
          "{@figures.handovers.with_noun("handover", "handovers")} · "
          "{@figures.seconds_behind} s in line behind yourself"
        </p>
      </div>
      <div class="row">
        <button on.click={session.resume()}>"Keep tinkering"</button>
        if play.day is :week(day) and day.next() is some(tomorrow) {
          <button class="primary" autofocus on.click={screens.open_day(:week(tomorrow))}>
            "On to {tomorrow.title}"
          </button>
        } else {
          if session.my_day is some(day) {
            <CopyLink day={day}/>
          } else {
            <p>"That's the week. Now make a day of your own."</p>
          }
          <button class="primary" autofocus on.click={screens.open_list()}>"On to My days"</button>
        }
      </div>
    </div>
    <Playback level={play.level} tapes={play.tapes} has_sound={true}/>
  </section>
}

fn verdict(title: Str, par: Int, selves: Int) -> Text {
  rating = if selves < par {
    "which beats par!"
  } else if selves == par {
    "which is par."
  } else {
    "and it can be done with {par}."
  }

  "{title} took {words.selves(selves)}, {rating}"
}
