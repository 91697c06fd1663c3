// What a win is worth, on any day.
import ./game { max_selves }

pub type TeamSize = Int where 1 <= it <= max_selves

// Three for par or better, two for one self more, and one for any other win. With no win, there
// are none.
pub fn stars(par: Int?, selves: Int?) -> Int {
  if par is some(least) and selves is some(used) { (3 + least - used).clamp(1, 3) } else { 0 }
}
