import widgets/tabs
import widgets/toasts
import widgets/tooltips
import ./panels/controls { Controls }
import ./panels/manifest { Flags, Manifest }
import ./panels/timeline { Timeline }
import ./panels/stage { Stage }
import ./panels/week { Briefing, Week }
import ./game/game { Game }
import ./panels/posters { Finale, Welcome }
import ./session

view Page() {
  <div class="page dark">
    <header>
      <h1>"In Line Behind Myself"</h1>
      <Week/>
    </header>
    <main>
      <tabs.Panel id="days" class="today">
        if not session.has_begun {
          <Welcome/>
        } else if session.play.phase is :won {
          <Finale play={session.play}/>
        } else {
          <Desk play={session.play}/>
        }
      </tabs.Panel>
    </main>
    <toasts.ToastList/>
    <tooltips.Tooltips/>
  </div>
}

view Desk(play: Game) {
  <div class="desk">
    <div class="wide-side">
      <Stage play={play}/>
      <Timeline play={play}/>
    </div>
    <div class="narrow-side">
      <Briefing play={play}/>
      <Controls play={play}/>
      <Flags level={play.level} replay={play.replay}/>
      <Manifest level={play.level} replay={play.replay} second={play.second()}/>
    </div>
  </div>
}
