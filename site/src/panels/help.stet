// The dialogs for someone who's stuck: the rules, and a solution to watch.
import widgets/dialog { Dialog }
import widgets/shortcuts
import ../game/game { cast_of, max_selves }
import ../keys
import ../rules/level { Level }
import ../rules/replay { Replay }
import ../rules/tape { Tape }
import ../scene/playback { Playback }
import ./heading { Heading }
import ./timeline { Schedule }

pub view Help(on.close) {
  <Dialog class="help" aria-label="How to play" on.close={on.close()}>
    <Heading title="How to play" on.close={on.close()}/>
    <div class="columns">
      <div>
        <h3>"Your minute"</h3>
        <ul>
          <li><b>"Click a tourist"</b> " to collect their papers, or to hand them back."</li>
          <li>
            <b>"Click a window"</b>
            " to queue for its stamp. With empty hands you hold a place, and show the clerk whatever you've been handed by your turn."
          </li>
          <li>
            <b>"Click another self"</b> " to give it your papers, or to take the ones it has."
          </li>
          <li>
            <b>"End the minute"</b> " to come back as a new self. There's room for {max_selves}."
          </li>
          <li>
            <b>"Drag along the timeline"</b>
            " to wait or to go back, and click a number there to take over that self."
          </li>
          <li><b>"Click the scissors"</b> " beside a flag to cut that self's recording short."</li>
          <li>
            <b>"Erase"</b> " wipes your recording, and every self keeps its number. "
            <b>"Remove"</b> " takes you out altogether, and the others are numbered from 1."
          </li>
        </ul>
        <h3>"The station's rules"</h3>
        <ul>
          <li>
            "Earlier selves repeat each action at the very same second. One that has become impossible is flagged."
          </li>
          <li>"Windows serve in order of arrival, and a tie goes to the lower number."</li>
          <li>"A clerk stamps only papers that have the stamps named under the sign."</li>
          <li>"Papers have one holder, and a self carries one tourist's papers."</li>
          <li>
            "You win when every tourist has their stamped papers back by 1:00, with nothing flagged."
          </li>
        </ul>
      </div>
      <div>
        <h3>"Keys"</h3>
        <shortcuts.Sheet commands={keys.commands}/>
      </div>
    </div>
  </Dialog>
}

pub view Solution(title: Str, level: Level, tapes: List<Tape>, on.close) {
  <Dialog class="solution" aria-label="A solution" on.close={on.close()}>
    <Heading title="One way through {title}" on.close={on.close()}/>
    <Playback level={level} tapes={tapes}/>
    <Schedule level={level} replay={Replay(level, tapes)} cast={cast_of(tapes)}/>
  </Dialog>
}
