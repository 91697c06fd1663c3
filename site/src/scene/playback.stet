import ../frames { each_frame }
import ../game/words
import ../rules/level { Level, second_of }
import ../rules/replay { Replay }
import ../rules/tape { Tape }
import ../game/game { cast_of, train_gone }
import ./scene { Scene }
import ./soundtrack { Soundtrack }

const speed = 3.0

// Plays a finished minute over and over. Any sound is for the first time only.
pub view Playback(level: Level, tapes: List<Tape>, start: F64 = 0.0, has_sound: Bool = false) {
  var elapsed = start
  live clock = @elapsed % train_gone
  live replay = Replay(level, tapes)
  live cast = cast_of(tapes)

  task play { await each_frame(seconds => @elapsed += seconds * speed) }

  <div class="playback">
    <Scene level={level} replay={@replay} clock={@clock} cast={@cast} you={none}/>
    <span class="playback-time">{words.time(second_of(@clock))}</span>
    if has_sound and @elapsed < train_gone {
      <Soundtrack level={level} replay={@replay} second={second_of(@clock)}/>
    }
  </div>
}
