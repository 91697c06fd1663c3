// What's drawn over the hall for a moment: a stamp as it lands, and a flag as it's raised.
import ../rules/level { Level, second_of }
import ../rules/replay { Replay }

pub view FreshStamps(level: Level, replay: Replay, clock: F64) {
  live second = second_of(clock)

  for i, papers in replay.frames[@second].papers key i {
    stamp = papers.stamps.last() else continue
    if replay.frames[max(0, @second - 2)].papers[i].stamps.has(stamp) { continue }
    <g class="stamp-{stamp.name}" transform="translate({level.across(:window(stamp)) - 24} 108)">
      <g class="imprint">
        <rect x="-56" y="-17" width="112" height="32" rx="5"/>
        <text y="6">"STAMPED"</text>
      </g>
    </g>
  }
}

// It's drawn with a self's feet at the origin.
pub view Pennant() {
  <g class="pennant">
    <path class="pole" d="M-22-26V-108"/>
    <path d="M-22-108h36l-7 13 7 13h-36z"/>
    <text x="-8" y="-88">"!"</text>
  </g>
}
