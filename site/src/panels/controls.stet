// The station's clock, and the buttons that move it.
import icons { Icon }
import ../game/game { Game }
import ../game/words
import ../rules/level { minute }
import ../session

pub view Controls(play: Game) {
  live is_locked = not play.takes_orders()

  <section class="controls panel" aria-label="The clock">
    <div class="reading">
      <Dial clock={min(play.clock, F64(minute))}/>
      <div>
        <p class="time" role="timer">{words.time(play.second())}</p>
        <p class="left">
          if play.second() < minute {
            "Train leaves in {minute - play.second()} s"
          } else {
            "Train leaving"
          }
        </p>
      </div>
    </div>
    <div class="buttons">
      <button disabled={not play.can_undo()} on.click={session.undo()}>
        <Icon name={icons.undo_2}/>"Undo"
      </button>
      <button disabled={not play.can_redo()} on.click={session.redo()}>
        <Icon name={icons.redo_2}/>"Redo"
      </button>
      <button disabled={@is_locked} on.click={session.seek(play.cue() + 1)}>"Wait 1 s"</button>
      <button disabled={@is_locked} on.click={session.toggle_clock()}>
        if play.phase is :paused {
          <Icon name={icons.play}/>"Run"
        } else {
          <Icon name={icons.pause}/>"Pause"
        }
      </button>
      <button class="primary" disabled={@is_locked} on.click={session.end_minute()}>
        <Icon name={icons.repeat}/>
        if play.is_solved() { "Play it back" } else { "End this minute" }
      </button>
    </div>
  </section>
}

view Dial(clock: F64) {
  <svg class="dial" viewBox="-50 -50 100 100" aria-hidden="true">
    <circle class="face" r="47"/>
    <circle
      class="spent"
      r="22"
      pathLength="60"
      stroke-dasharray="{clock} 60"
      transform="rotate(-90)"
    />
    for hour in 0..12 {
      <path class="tick" d="M0-42v8" transform="rotate({hour * 30})"/>
    }
    <g class="hand" transform="rotate({clock * 6.0})">
      <path d="M0 11V-28"/><circle cy="-29" r="5"/><circle r="2"/>
    </g>
  </svg>
}
