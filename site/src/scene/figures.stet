// The people in the hall, and the papers that they carry. Each is drawn with its feet at the
// origin.
import ../game/words
import ../rules/level { Tourist }
import ../rules/papers { Stamp }

const skins: List<Literal> = ["#f6cfa8", "#a9714b", "#e8b48a", "#80522f", "#fbdcc0"]

const hairs: List<Literal> = [
  "#3a2a22", "#c8562b", "#1d1b1f", "#d9d4cb", "#7a4a26", "#e0b252", "#2d2420",
]

const shirts: List<Literal> = [
  "#e2574c", "#3f9c8f", "#8a63c9", "#ef8a3c", "#4a86d4", "#d85f9b", "#6aa348", "#53617a",
]

// A number that picks a tourist's skin, hair and clothes.
pub fn look_of(tourist: Tourist) -> Int {
  for c in tourist.name.chars { return Int(c) }
  panic("a name is never empty")
}

pub view Face(look: Int, is_asleep: Bool = false) {
  <circle r="14" fill={skins[look % skins.size]}/>
  if is_asleep {
    <path class="line" d="M-8 0q3 2 5 0M3 0q3 2 5 0"/>
  } else {
    <path class="eyes" d="M-5 0v.1M5 0v.1"/>
  }
  <path class="line" d="M-4 7q4 3 8 0"/>
}

pub view TouristHead(look: Int) {
  live hair = hairs[look % hairs.size]

  if look % 2 == 1 { <path fill={@hair} d="M-17 13V-2a17 16 0 0 1 34 0v15z"/> }
  <Face look={look}/>
  <path fill={@hair} d="M-15-2a15 14 0 0 1 30 0q-10-2-17-8-5 6-13 8"/>
  if look % 3 == 0 {
    <path class="sun-hat" d="M-23-7q0-4 11-5 1-10 12-10t12 10q11 1 11 5z"/>
  }
}

// `stride` swings from -1 to 1 as someone walks.
view Legs(stride: F64) {
  <ellipse class="shadow" rx="19" ry="5"/>
  <path class="legs" d="M-6-16l{stride * 7.0} 14M6-16l{stride * -7.0} 14"/>
}

pub view Traveler(look: Int, stride: F64) {
  <Legs stride={stride}/>
  <path class="suitcase" d="M-33-22h19v19h-19zM-28-22v-4h9v4"/>
  <path fill={shirts[look % shirts.size]} d="M-15-14v-18q0-13 15-13t15 13v18z"/>
  <path class="camera" d="M-7-31h14v9h-14zM-7-31l-1-11M7-31l1-11"/>
  <circle class="lens" cy="-26.5" r="2.5"/>
  <g transform="translate(0 -55)"><TouristHead look={look}/></g>
}

// You, the tour guide. Your selves differ only in the number on the raincoat.
pub view Guide(who: Int, stride: F64, is_echo: Bool) {
  <g class="guide" class.echo={is_echo}>
    <Legs stride={stride}/>
    <g transform="translate(0 {stride.abs() * -3.0}) rotate({stride * 3.0})">
      <path class="coat" d="M-19-12l4-25q2-11 15-11t15 11l4 25z"/>
      <text class="numeral" y="-19">"{who + 1}"</text>
      <circle class="skin" cy="-56" r="14"/>
      <path class="glasses" d="M-1.5-55a4.5 4.5 0 1 0 0 .1h3a4.5 4.5 0 1 0 0-.1"/>
      <path class="eyes" d="M-6-55v.1M6-55v.1"/>
      <path class="line" d="M-3-47q3 2 6 0"/>
      <path class="coat" d="M-20-60l7-7q1-11 13-11t13 11l7 7q-20-5-40 0z"/>
    </g>
  </g>
}

// It has the owner's initial, and a spot for each stamp that they want.
pub view Booklet(tourist: Tourist, stamps: [Stamp]) {
  <g
    class="booklet"
    class.complete={tourist.wants.all(stamp => stamps.has(stamp))}
    transform="rotate(7)"
  >
    <rect x="-13" y="-17" width="26" height="34" rx="3"/>
    <text y="-3">{words.initial(tourist)}</text>
    for i, stamp in tourist.wants key i {
      <circle
        class="stamp-{stamp.name}"
        class.given={stamps.has(stamp)}
        cx={i % 3 * 7 - 7}
        cy={i / 3 * 7 + 4}
        r="2.8"
      />
    }
  </g>
}
