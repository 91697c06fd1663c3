// One of the six windows, with its sign, its clerk and its hours.
import ../game/words
import ../rules/level { Hours, Level, minute, second_of }
import ../rules/papers { Stamp }
import ../rules/replay { Replay }
import ./figures { Face }
import ./stamp_mark { StampMark }

pub view Booth(level: Level, replay: Replay, clock: F64, window: Stamp) {
  live hours = level.hours(window)
  live left = seconds_left(replay, clock, window)
  live is_dozing = not level.is_wanted(window) and @left is none

  <g
    class="booth stamp-{window.name}"
    class.dozing={@is_dozing}
    transform="translate({level.across(:window(window))} 0)"
  >
    <Sign hours={@hours}/>
    <path class="glass" d="M-72 180V112q0-28 28-28h88q28 0 28 28v68z"/>
    <Clerk window={window} left={@left} is_dozing={@is_dozing}/>
    if clock < F64(@hours.opens) { <Shutter opens={@hours.opens} clock={clock}/> }
    <path class="frame" d="M-72 180V112q0-28 28-28h88q28 0 28 28v68"/>
    <rect class="counter" x="-84" y="177" width="168" height="11" rx="4"/>
    if @hours.last_entry < minute {
      is_shut = second_of(clock) > @hours.last_entry
      <g class="notice" class.shut={is_shut} transform="translate(59 194) rotate(3)">
        <rect x="-38" width="76" height="41" rx="4"/>
        <text y="16">
          if is_shut { "Line shut" } else { "Join by" }
        </text>
        <text y="34" class="hour">{words.time(@hours.last_entry)}</text>
      </g>
    }
  </g>
}

// How long until the clerk has finished with the customer, if there is one.
fn seconds_left(replay: Replay, clock: F64, window: Stamp) -> F64? {
  for person in replay.frames[second_of(clock)].team {
    if person.activity is :served(at, _, until) and at == window { return F64(until) - clock }
  }

  none
}

view Sign(hours: Hours) {
  <g class="sign">
    <rect x="-84" y="12" width="168" height="38" rx="7"/>
    <StampMark stamp={hours.window} x={-64.0} y={31.0} radius={16.0}/>
    <text class="title" x="-46" y="38">{hours.window.title}</text>
    <text class="takes" x="76" y="37">"{hours.takes} s"</text>
    <text class="needs" y="71">{words.needs(hours.window)}</text>
  </g>
}

view Clerk(window: Stamp, left: F64?, is_dozing: Bool) {
  // The stamp rises slowly, and slams down in the last moment.
  live lift =
    left.map(seconds => min(seconds * 90.0, 48.0 - seconds * 10.0).clamp(0.0, 40.0)) else 0.0

  <path class="uniform" d="M-32 180q0-34 32-34t32 34z"/>
  <path class="tie" d="M0 148l5 7-5 22-5-22z"/>
  <g transform="translate(0 131) rotate({if is_dozing { 16 } else { 0 }}) scale(1.25)">
    <Face look={Int(window) + 2} is_asleep={is_dozing}/>
    if Int(window) % 2 == 0 {
      <path class="mustache" d="M0 3q-6-2-9 5 6 1 9-2 3 3 9 2-3-7-9-5"/>
    }
    <path class="uniform" d="M-14-8l-4-10q18-9 36 0l-4 10z"/>
    <rect class="tie" x="-15" y="-11" width="30" height="5" rx="2"/>
  </g>
  if is_dozing { <text class="snore" x="42" y="122">"z z"</text> }
  <path class="sleeve" d="M-22 162L-40 {158.0 - @lift}"/>
  <g transform="translate(-40 {160.0 - @lift})">
    <path class="handle" d="M-3-2h6v12h-6zM0-12a6 6 0 1 0 .1 0"/>
    <rect class="tie" x="-11" y="9" width="22" height="8" rx="2"/>
  </g>
}

view Shutter(opens: Int, clock: F64) {
  <g class="shutter" transform="translate(0 84) scale(1 {min(1.0, F64(opens) - clock)})">
    <path d="M-72 96V28q0-28 28-28h88q28 0 28 28v68zM-68 16H68M-72 32H72M-72 48H72M-72 64H72M-72 80H72"/>
    <rect x="-55" y="34" width="110" height="29" rx="4"/>
    <text y="54">"Opens {words.time(opens)}"</text>
  </g>
}
