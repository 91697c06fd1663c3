import widgets/toasts
import ./panels/controls { Controls }
import ./panels/stage { Stage }
import ./session

view Page() {
  <div class="page dark">
    <header><h1>"In Line Behind Myself"</h1></header>
    <main class="desk">
      <div class="wide-side"><Stage play={session.play}/></div>
      <div class="narrow-side"><Controls play={session.play}/></div>
    </main>
    <toasts.ToastList/>
  </div>
}
