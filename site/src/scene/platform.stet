// The tourists on the platform, and the train that they're trying to catch.
import unicode
import ../game/words
import ../rules/level { Level, hall_width, minute, second_of }
import ../rules/replay { Replay }
import ./figures { TouristHead, Traveler, look_of }
import ./layout { platform_y }
import ./stamp_mark { StampMark }

pub view Platform(level: Level, replay: Replay, clock: F64) {
  live station = replay.frames[second_of(clock)]

  <rect class="paving" y="500" width={hall_width} height="86"/>
  <path class="safety-line" d="M0 578H{hall_width}"/>
  for i, tourist in level.tourists key i {
    <g
      class="name-tag"
      class.aboard={@station.is_aboard(level, i)}
      transform="translate({level.across(:tourist(i))} {platform_y})"
    >
      if @station.now < tourist.arrives {
        <path class="expected" d="M-22 0v-30q0-12 12-15a14 14 0 1 1 20 0q12 3 12 15V0z"/>
        <text class="due" y="-14">{words.time(tourist.arrives)}</text>
      }
      <text class="name" y="21" style.font-size="{name_size(tourist.name)}px">{tourist.name}</text>
      for n, stamp in tourist.wants key n {
        x = F64(2 * n + 1 - tourist.wants.size) * 9.8
        <StampMark
          stamp={stamp}
          x={x}
          y={38.0}
          radius={9.5}
          is_given={@station.papers[i].stamps.has(stamp)}
        />
      }
    </g>
  }
}

// A long name is set smaller, to keep clear of its neighbors. Its width is a guess, in ems.
fn name_size(name: Str) -> F64 {
  var width = 0.0
  for character in unicode.graphemes(name) {
    is_narrow = character.size == 1 and character[0] is 'a'..='z' and character[0] is not 'm' | 'w'
    width += if is_narrow { 0.6 } else { max(1.0, F64(unicode.display_width(character)) * 0.6) }
  }

  min(18.0, 112.0 / width)
}

// Tourists walk in from the left, and step down behind the train as they board.
pub view Crowd(level: Level, replay: Replay, clock: F64) {
  for i, tourist in level.tourists key i {
    boarding =
      replay.boards_at(level, i).map(second => max(0.0, clock + 1.0 - F64(second))) else 0.0
    if boarding >= 1.0 { continue }
    at = layout.tourist_point(level, clock, i)
    <g class="tourist" transform="translate({at.x} {at.y + boarding * boarding * 130.0})">
      <Traveler
        look={look_of(tourist)}
        stride={if clock < F64(tourist.arrives) { layout.stride(clock) } else { 0.0 }}
      />
    </g>
  }
}

pub view Train(level: Level, replay: Replay, clock: F64) {
  live late = max(0.0, clock - F64(minute))

  <rect class="ballast" y="586" width={hall_width} height="84"/>
  <path class="rail" d="M0 667H{hall_width}"/>
  <g transform="translate({@late * @late * 52.0} 0)">
    for x in [60, 100, 420, 460, 660, 700, 990, 1030, 1110, 1142, 1174] {
      <circle class="wheel" cx={x} cy="655" r="9"/>
    }
    <rect class="carriage" x="14" y="592" width="1058" height="60" rx="10"/>
    <rect class="roof" x="8" y="586" width="1070" height="11" rx="5"/>
    <path class="stripe" d="M14 644H1072"/>
    for x in level.across(:tourist(0)) % 120..1050 by 120 {
      if x > 0 {
        <rect class="pane" x={x - 34} y="602" width="68" height="37" rx="7"/>
      }
    }
    for i, tourist in level.tourists key i {
      if not replay.frames[second_of(clock)].is_aboard(level, i) { continue }
      <g class="passenger" transform="translate({level.across(:tourist(i))} 624)">
        <rect class="pane lit" x="-34" y="-22" width="68" height="37" rx="7"/>
        <TouristHead look={look_of(tourist)}/>
      </g>
    }
    <Engine clock={clock}/>
  </g>
}

view Engine(clock: F64) {
  for puff in 0..4 {
    age = (clock + F64(puff)) % 4.0
    <circle
      class="steam"
      cx={1168.0 - age * 9.0}
      cy={578.0 - age * 20.0}
      r={7.0 + age * 5.0}
      opacity={1.0 - age / 4.0}
    />
  }
  <path class="engine" d="M1082 652v-60h42v20h38l-3-24h18l-3 24q16 2 16 18l6 22z"/>
  <rect class="roof" x="1080" y="586" width="50" height="9" rx="4"/>
  <rect class="pane lit" x="1091" y="602" width="24" height="20" rx="4"/>
  <path class="stripe" d="M1072 644h120M1142 612v32"/>
}
