// On a phone the hall's signs are too small to read, so these buttons repeat them and its errands.
import icons { Icon }
import ../game/game { Game }
import ../game/words
import ../rules/errands { Errand }
import ../rules/level { minute }
import ../rules/papers { Stamp }
import ../scene/stamp_mark { StampMark, emblem }
import ../pointer

pub view Pad(play: Game) {
  live station = play.replay.frames[play.second()]

  <section class="pad" aria-label="Errand buttons">
    for window in Stamp.all {
      if not play.level.is_wanted(window) { continue }
      hours = play.level.hours(window)
      <Key errand={:queue(window)} class="window stamp-{window.name}">
        <b><Icon name={emblem(window)}/> " {window.title} " <small>"{hours.takes} s"</small></b>
        <small>{words.needs(window)}</small>
        if hours.last_entry < minute { <small>"join by {words.time(hours.last_entry)}"</small> }
        if hours.opens > 0 { <small>"opens {words.time(hours.opens)}"</small> }
      </Key>
    }
    for i, tourist in play.level.tourists key i {
      <Key errand={:visit(i)} class="owner" disabled={@station.is_aboard(play.level, i)}>
        <b>{tourist.name}</b>
        <svg viewBox="0 0 {tourist.wants.size * 20} 20" class="wants" aria-hidden="true">
          for n, stamp in tourist.wants key n {
            <StampMark
              stamp={stamp}
              x={F64(n * 20 + 10)}
              y={10.0}
              radius={9.5}
              is_given={@station.papers[i].stamps.has(stamp)}
            />
          }
        </svg>
      </Key>
    }
    for who in play.cast() {
      if who == play.you { continue }
      <Key errand={:meet(who)} class="other-self">
        <b>{words.number(who)}</b><small>"pass papers"</small>
      </Key>
    }
  </section>
}

view Key(errand: Errand, children: view(), ...button) {
  <button on.click={pointer.click(errand, event)} ...>children()</button>
}
