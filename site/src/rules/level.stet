// What one day at the station is like: who comes, when the windows work, and how far apart it all
// is.
import ./papers { Stamp }

// The train leaves after this many seconds.
pub const minute = 60

// The whole second that a running clock shows.
pub fn second_of(clock: F64) -> Int { clock.floor().to_int_clamped(0, minute) }

// The hall is measured in the units that it's drawn in.
pub const hall_width = 1200
const window_gap = 200
const tourist_gap = 120
const walk_per_second = 200

pub type Seconds = Int where 1 <= it <= minute

pub data Tourist { name: Text, arrives: Int, wants: List<Stamp> }

// A line can be joined before its clerk `opens`, and up to the second `last_entry`. Whoever is in
// it by then is still served.
pub data Hours { window: Stamp, takes: Seconds = 4, opens: Int = 0, last_entry: Int = minute }

pub data Level { tourists: List<Tourist>, windows: List<Hours> = [] }

pub type Place = door | window(Stamp) | tourist(Int)

pub fn Level.hours(self, window: Stamp) -> Hours {
  @windows.first_where(hours => hours.window == window) else Hours { window }
}

pub fn Level.is_wanted(self, stamp: Stamp) -> Bool {
  @tourists.any(tourist => tourist.wants.has(stamp))
}

// How far a place is from the hall's left wall. The tourists stand in a row round its middle.
pub fn Level.across(self, place: Place) -> Int {
  match place {
    :door => 60
    :window(window) => Int(window) * window_gap + window_gap / 2
    :tourist(index) => (hall_width + (2 * index + 1 - @tourists.size) * tourist_gap) / 2
  }
}

// Crossing between the windows and the platform adds a second.
pub fn Level.walk_time(self, from: Place, to: Place) -> Int {
  along = (@across(from) - @across(to)).abs().ceil_div(walk_per_second)
  crossing = if (from is :window(_)) == (to is :window(_)) { 0 } else { 1 }
  max(1, along + crossing)
}

pub fn Level.time_to_reach(self, from: Place, to: Place) -> Int {
  if from == to { 0 } else { @walk_time(from, to) }
}
