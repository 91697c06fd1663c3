// The hall as it's played: the scene, the things to click in it, and the line of advice below.
import ../game/advice
import ../game/game { Game }
import ../game/words
import ../rules/errands { Errand }
import ../rules/level { hall_width }
import ../rules/papers { Stamp }
import ../scene/layout { Point, Team, hall_height }
import ../scene/scene { Scene }
import ../scene/soundtrack { Soundtrack }
import ../pointer
import ../session

pub view Stage(play: Game) {
  live is_flagged = not play.replay.flags().is_empty()

  <section class="stage panel" aria-label="The hall">
    <div class="picture" class.rewinding={play.phase is :rewinding}>
      <Scene
        level={play.level}
        replay={play.replay}
        clock={play.clock}
        cast={play.cast()}
        you={play.you}
      />
      <svg
        class="overlay"
        viewBox="0 0 {hall_width} {hall_height}"
        role="group"
        aria-label="Errands"
      >
        <Route play={play}/>
        <Targets play={play}/>
      </svg>
    </div>
    <p class="advice" class.trouble={pointer.forecast?.is_trouble else @is_flagged} role="status">
      {pointer.forecast?.text else advice.prompt(play)}
    </p>
    <Soundtrack level={play.level} replay={play.replay} second={play.second()}/>
  </section>
}

view Targets(play: Game) {
  live team = Team(play.level, play.replay, play.clock, play.cast())

  for window in Stamp.all {
    top = Point { x: F64(play.level.across(:window(window))), y: 5.0 }
    <Target
      label="Queue at {window.title}"
      errand={:queue(window)}
      top={top}
      width={184.0}
      height={400.0}
    />
  }
  for i, tourist in play.level.tourists key i {
    top = layout.place_point(play.level, :tourist(i)).moved(0.0, -86.0)
    <Target label="Go to {tourist.name}" errand={:visit(i)} top={top} width={118.0} height={140.0}/>
  }
  for who in @team.back_to_front(play.cast()) {
    if who == play.you { continue }
    top = @team.point(who).moved(0.0, -82.0)
    <Target
      label="Pass papers with {words.number(who)}"
      errand={:meet(who)}
      top={top}
      width={52.0}
      height={88.0}
    />
  }
}

view Target(label: Str, errand: Errand, top: Point, width: F64, height: F64) {
  // A target that's removed gets no pointerleave or blur.
  task let_go {
    on_exit(() => pointer.point_away_from(errand))
    await sleep(forever)
  }

  <rect
    class="target"
    role="button"
    tabindex="0"
    aria-label={label}
    x={top.x - width / 2.0}
    y={top.y}
    width={width}
    height={height}
    rx="12"
    on.click={pointer.click(errand, event)}
    on.keydown.enter={if not event.repeat { session.send(errand) }}
    on.keydown.space.prevent={if not event.repeat { session.send(errand) }}
    on.pointerenter={pointer.point_at(errand)}
    on.pointerleave={pointer.point_at(none)}
    on.focus={pointer.point_at(errand)}
    on.blur={pointer.point_at(none)}
  />
}

// The walk that the errand being pointed at would take.
view Route(play: Game) {
  forecast = pointer.forecast else return
  outing = forecast.outing else return
  from = Team(play.level, play.replay, F64(outing.starts), play.cast()).point(play.you)
  to = layout.standing_point(play.level, outing.place, play.you)

  <g class="route" class.trouble={forecast.is_trouble}>
    <path d="M{from.x} {from.y}L{to.x} {to.y}"/>
    <ellipse cx={to.x} cy={to.y} rx="20" ry="8"/>
  </g>
}
