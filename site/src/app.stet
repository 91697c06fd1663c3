import widgets/toasts
import widgets/tooltips
import ./panels/controls { Controls }
import ./panels/manifest { Flags, Manifest }
import ./panels/timeline { Timeline }
import ./panels/stage { Stage }
import ./session

view Page() {
  <div class="page dark">
    <header><h1>"In Line Behind Myself"</h1></header>
    <main class="desk">
      <div class="wide-side">
        <Stage play={session.play}/>
        <Timeline play={session.play}/>
      </div>
      <div class="narrow-side">
        <Controls play={session.play}/>
        <Flags level={session.play.level} replay={session.play.replay}/>
        <Manifest
          level={session.play.level}
          replay={session.play.replay}
          second={session.play.second()}
        />
      </div>
    </main>
    <toasts.ToastList/>
    <tooltips.Tooltips/>
  </div>
}
