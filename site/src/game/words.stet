// The game's sentences.
import ../rules/level { Tourist }
import ../rules/papers { Stamp }

pub fn time(second: Int) -> Text { "{second / 60}:{(second % 60).zero_pad(2)}" }

expect time(7) == "0:07" and time(60) == "1:00"

pub fn initial(tourist: Tourist) -> Text { tourist.name.first_bytes(1) }

pub fn needs(window: Stamp) -> Text {
  earlier = window.needs().map(stamp => stamp.title)
  if earlier.is_empty() { "needs no stamp" } else { "needs {earlier.join(" + ")}" }
}
