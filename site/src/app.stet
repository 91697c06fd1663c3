import icons { Icon }
import widgets/tabs
import widgets/toasts
import widgets/tooltips
import ./panels/controls { Controls }
import ./panels/manifest { Flags, Manifest }
import ./panels/timeline { Timeline }
import ./panels/stage { Stage }
import ./panels/week { Briefing, Week }
import ./game/game { Game }
import ./panels/posters { Finale, Welcome }
import ./keys
import ./panels/help { Help }
import ./session

view Page() {
  var shows_help = false

  <div class="page dark" on.keydown={keys.press(event)}>
    <header>
      <h1>"In Line Behind Myself"</h1>
      <Week/>
      <div class="tools">
        <button
          class="ghost icon"
          aria-label="How to play"
          data-tip="How to play"
          on.click={@shows_help = true}
        >
          <Icon name={icons.circle_question_mark}/>
        </button>
      </div>
    </header>
    <main>
      <tabs.Panel id="days" class="today">
        if not session.has_begun {
          <Welcome/>
        } else if session.play.phase is :won {
          <Finale play={session.play}/>
        } else {
          <Desk play={session.play}/>
        }
      </tabs.Panel>
    </main>
    if @shows_help { <Help on.close={@shows_help = false}/> }
    <toasts.ToastList/>
    <tooltips.Tooltips/>
  </div>
}

view Desk(play: Game) {
  <div class="desk">
    <div class="wide-side">
      <Stage play={play}/>
      <Timeline play={play}/>
    </div>
    <div class="narrow-side">
      <Briefing play={play}/>
      <Controls play={play}/>
      <Flags level={play.level} replay={play.replay}/>
      <Manifest level={play.level} replay={play.replay} second={play.second()}/>
    </div>
  </div>
}
