// The buttons under a day's briefing: Erase, Remove, Start over and Show me.
import ../game/game { Game }
import ../game/words
import ../pointer
import ../saving
import ../session
import ./help { Solution }

pub view DayButtons(play: Game) {
  var shows_solution = false

  // Another tab's edit can take the win away while it's showing.
  task close_solution {
    run while session.par is none

    @shows_solution = false
  }

  <div class="row">
    <button
      class="small"
      disabled={not play.takes_orders() or play.tapes[play.you].is_blank()}
      on.click={session.cut(play.you, 0)}
    >
      "Erase {words.number(play.you)}"
    </button>
    <button
      class="small"
      disabled={not play.can_remove_you()}
      on.click={if pointer.is_first_click(event) { session.remove_you() }}
    >
      "Remove {words.number(play.you)}"
    </button>
    <button class="small" disabled={play.selves_used() == 0} on.click={session.start_over()}>
      "Start over"
    </button>
    <button class="small" disabled={session.par is none} on.click={@shows_solution = true}>
      "Show me"
    </button>
  </div>
  if @shows_solution
      and session.saved_day is some(saved)
      and saving.saves.solution(saved.day) is some(win) {
    // A link can open one of my days behind a weekday's solution, and the playback then restarts.
    <Solution
      key={session.my_day is none}
      title={saved.title}
      level={saved.level}
      tapes={win}
      on.close={@shows_solution = false}
    />
  }
}
