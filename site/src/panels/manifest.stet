// How the minute turns out as the tapes stand: who catches the train, and what has gone wrong.
import icons { Icon }
import ../game/words
import ../rules/level { Level }
import ../rules/replay { Replay }
import ../rules/station { Station }
import ../pointer
import ../scene/figures { TouristHead, look_of }
import ../session

pub view Flags(level: Level, replay: Replay) {
  live flags = replay.flags()

  if @flags.is_empty() { return }
  <section class="flags panel">
    <h2>{@flags.size.with_noun("action has", "actions have")} " become impossible"</h2>
    <ul>
      for flag in @flags key (flag.second, flag.who) {
        cutting = "Cut {words.number(flag.who)}'s recording before {words.time(flag.second)}"
        <li>
          <button class="plain" on.click={session.seek(flag.second)}>
            <b>{words.time(flag.second)}</b> " {words.flag(level, flag)}"
          </button>
          <button
            class="ghost icon small"
            aria-label={cutting}
            data-tip={cutting}
            on.click={if pointer.is_first_click(event) { session.cut(flag.who, flag.second) }}
          >
            <Icon name={icons.scissors}/>
          </button>
        </li>
      }
    </ul>
  </section>
}

pub view Manifest(level: Level, replay: Replay, second: Int) {
  <section class="manifest panel">
    <h2>"The tour group"</h2>
    <ul>
      for i, tourist in level.tourists key i {
        <li>
          <svg viewBox="-24 -25 48 44" aria-hidden="true">
            <TouristHead look={look_of(tourist)}/>
          </svg>
          <span class="who">
            <b>{tourist.name}</b><small>{whereabouts(level, replay.frames[second], i)}</small>
          </span>
          if replay.boards_at(level, i) is some(boards) {
            <span class="fate good">"Aboard by {words.time(boards)}"</span>
          } else {
            <span class="fate">"Needs you"</span>
          }
        </li>
      }
    </ul>
  </section>
}

fn whereabouts(level: Level, station: Station, tourist: Int) -> Text {
  arrives = level.tourists[tourist].arrives
  match station.papers[tourist].holder {
    :me(who) => "Papers with {words.number(who)}"
    :owner if station.now < arrives => "Arrives at {words.time(arrives)}"
    :owner if station.is_aboard(level, tourist) => "On the train"
    :owner => "Waiting, with papers"
  }
}
