// A lane for each self, under a slider that moves the clock.
import icons { Icon }
import ../game/game { Game }
import ../game/lanes
import ../game/words
import ../rules/level { Level, minute }
import ../rules/replay { Replay }
import ../scene/stamp_mark { emblem }
import ../pointer
import ../session

fn percent(seconds: F64) -> F64 { min(100.0, seconds * 100.0 / F64(minute)) }

pub view Timeline(play: Game) {
  <section class="timeline panel" aria-label="Timeline">
    <div class="numbers">
      for who in play.cast() {
        <button
          class="plain"
          aria-label="Play as {words.number(who)}"
          aria-pressed={who == play.you}
          data-tip={if who == play.you { "This is you" } else { "Take over this self" }}
          on.click={session.take_over(who)}
        >
          {words.number(who)}
        </button>
      }
    </div>
    <div class="track">
      <Ruler/>
      for who in play.cast() {
        <div class="lane" class.yours={who == play.you} data-number={who + 1}>
          <Lane level={play.level} replay={play.replay} who={who}/>
          if who == play.you { <Proposal/> }
        </div>
      }
      <Slider second={play.second()}/>
      <div class="playhead" style.left="{percent(play.clock)}%"></div>
    </div>
  </section>
}

// By the time that a finger has gone this many pixels, the browser has decided whether to scroll.
const scroll_slop = 16.0

// A finger that may yet scroll the page: where it landed, and the second that's under it.
type Touch { x: F64, y: F64, second: Int? = none }

// The browser moves a slider as soon as it's touched, so the clock waits for a tap or a drag.
view Slider(second: Int) {
  var touch: Touch? = none

  // A new key replaces the slider, which a swipe leaves at the wrong second.
  var swipes = 0

  fn accept_touch() {
    if @touch?.second is some(touched) { session.seek(touched) }
    @touch = none
  }

  <input
    type="range"
    key={@swipes}
    aria-label="Time"
    aria-valuetext={words.time(second)}
    min="0"
    max={minute}
    value={second}
    on.input={if edit @touch is some(touch) { touch.second = value } else { session.seek(value) }}
    on.pointerdown={
      if event.touch or event.pen { @touch = Touch { x: event.client_x, y: event.client_y } }
    }
    on.pointermove={
      if @touch is some(touch)
          and (event.client_x - touch.x).abs()
            > max(scroll_slop, (event.client_y - touch.y).abs()) {
        accept_touch()
      }
    }
    on.pointerup={accept_touch()}
    on.pointercancel={
      @touch = none
      @swipes += 1
    }
  />
}

// The lanes alone, for a minute that can't be changed.
pub view Schedule(level: Level, replay: Replay, cast: [Int]) {
  <div class="timeline">
    <div class="numbers">
      for who in cast { <b>{words.number(who)}</b> }
    </div>
    <div class="track">
      <Ruler/>
      for who in cast {
        <div class="lane"><Lane level={level} replay={replay} who={who}/></div>
      }
    </div>
  </div>
}

view Ruler() {
  <div class="ruler" aria-hidden="true">
    for second in 0..minute by 10 { <span>{words.time(second)}</span> }
  </div>
}

view Lane(level: Level, replay: Replay, who: Int) {
  for i, stretch in lanes.lane(replay, who) key i {
    <div
      class="stretch"
      role="img"
      aria-label={stretch.describe(level)}
      style.left="{percent(F64(stretch.from))}%"
      style.width="{percent(F64(stretch.to - stretch.from))}%"
    >
      match stretch.doing {
        :walking => <span class="walking"></span>
        :queuing(window) => <span class="queuing stamp-{window.name}"></span>
        :served(window, papers) => <span class="served stamp-{window.name}">
          <Icon name={emblem(window)}/>
          if papers is some(tourist) { {words.initial(level.tourists[tourist])} }
        </span>
        :passing(action) => <span class="passing">
          if action is :pass(tourist, _, _) { {words.initial(level.tourists[tourist])} }
        </span>
        :handover(action) => <span class="handover">
          if action is :pass(tourist, _, _) { {words.initial(level.tourists[tourist])} }
        </span>
        :flagged(_) => <span class="flagged">"!"</span>
      }
    </div>
  }
}

// The time that the errand being pointed at would take.
view Proposal() {
  forecast = pointer.forecast else return
  outing = forecast.outing else return

  <div
    class="stretch proposal"
    style.left="{percent(F64(outing.starts))}%"
    style.width="{percent(F64(outing.ends - outing.starts))}%"
  ></div>
}
