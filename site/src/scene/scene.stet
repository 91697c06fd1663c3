// The whole hall at one instant of a replay.
import ../rules/level { Level, hall_width, second_of }
import ../rules/papers { Stamp }
import ../rules/replay { Replay }
import ./booth { Booth }
import ./effects { FreshStamps, Pennant }
import ./platform { Crowd, Platform, Train }
import ./figures { Booklet, Guide }
import ./layout { Team, hall_height }

// `you` is the self that's being played, and the rest are drawn as echoes. With none, all are you.
pub view Scene(level: Level, replay: Replay, clock: F64, cast: [Int], you: Int?) {
  live station = replay.frames[second_of(clock)]
  live team = Team(level, replay, clock, cast)

  <svg
    class="scene"
    viewBox="0 0 {hall_width} {hall_height}"
    role="img"
    aria-label="The border station"
  >
    <Hall/>
    for window in Stamp.all {
      <Booth level={level} replay={replay} clock={clock} window={window}/>
    }
    <Platform level={level} replay={replay} clock={clock}/>
    for who in @team.back_to_front(cast) {
      <TeamMember team={@team} replay={replay} clock={clock} who={who} you={you}/>
    }
    <Crowd level={level} replay={replay} clock={clock}/>
    for i, tourist in level.tourists key i {
      if @station.is_aboard(level, i) { continue }
      at = @team.papers_point(level, replay, i)
      <g class="papers" transform="translate({at.x} {at.y})">
        <Booklet tourist={tourist} stamps={@station.papers[i].stamps}/>
      </g>
    }
    <Train level={level} replay={replay} clock={clock}/>
    <FreshStamps level={level} replay={replay} clock={clock}/>
  </svg>
}

view Hall() {
  <pattern id="tiles" width="100" height="56" patternUnits="userSpaceOnUse">
    <rect width="100" height="56" fill="#efdfbb"/>
    <path d="M50 0l50 28-50 28L0 28z" fill="#e7d3a9"/>
  </pattern>
  <rect width={hall_width} height={hall_height} fill="url(#tiles)"/>
  <rect class="wall" width={hall_width} height="184"/>
  <rect class="paneling" y="184" width={hall_width} height="44"/>
  <rect class="wall-shadow" y="228" width={hall_width} height="9"/>
  for x in 0..=hall_width by 200 {
    <rect class="pillar" x={x - 7} width="14" height="230"/>
    <rect class="runner" x={x + 72} y="228" width="56" height="192" rx="4"/>
  }
}

view TeamMember(team: Team, replay: Replay, clock: F64, who: Int, you: Int?) {
  live at = team.point(who)
  live first_flag = replay.flags().first_where(flag => flag.who == who)

  <g class="member" data-number={who + 1} transform="translate({@at.x} {@at.y})">
    <Guide
      who={who}
      stride={if team.is_moving(who) { layout.stride(clock) } else { 0.0 }}
      is_echo={you is some(player) and player != who}
    />
    if @first_flag is some(flag) and flag.second <= second_of(clock) { <Pennant/> }
    if you == who {
      <g class="you-marker">
        <path d="M-17-108h34q5 0 5 5v10q0 5-5 5H6l-6 6-6-6h-11q-5 0-5-5v-10q0-5 5-5z"/>
        <text y="-93">"YOU"</text>
      </g>
    }
  </g>
}
