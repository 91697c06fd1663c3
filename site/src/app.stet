import ./game/solutions { solution }
import ./scene/playback { Playback }

view Page() {
  <main class="dark"><Playback day={:sunday} tapes={solution(:sunday)}/></main>
}
