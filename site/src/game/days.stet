// The seven puzzles. Each day brings one new idea.
import json { Json }
import ../rules/level { Hours, Level, Tourist }
import ../rules/papers { Stamp }

// `par` is how many selves the solution in solutions.stet takes.
pub table Day | title: Str  | motto: Str                | par: Int {
  monday      | "Monday"    | "Two of them, one of you" | 2
  tuesday     | "Tuesday"   | "No cutting in"           | 2
  wednesday   | "Wednesday" | "The consul is at lunch"  | 2
  thursday    | "Thursday"  | "Half done is well begun" | 2
  friday      | "Friday"    | "The full set"            | 3
  saturday    | "Saturday"  | "Three for the consul"    | 4
  sunday      | "Sunday"    | "The whole coach"         | 6
}

Day is Json

// Any day that can be played. To its recordings and steps, one of your own is a different day once
// it has a different group of tourists.
pub type DayKey = week(Day) | mine(id: Int, group: Int)

pub fn Day.next(self) -> Day? { Day.all.get(Int(self) + 1) }

pub table briefing(day: Day) -> Str {
  :monday    => "There's only time to look after one tourist. Luckily, the minute comes round again."
  :tuesday   => "Your earlier selves step up at the very second they did before. Don't be in their way."
  :wednesday => "The Visa line shuts long before papers can be ready. Join it empty-handed, and let your next self bring them."
  :thursday  => "Three long errands don't split in two. But you can hand papers back half done, for another self to finish."
  :friday    => "Kofi needs all six stamps, and two lines shut early. One self can hold a place in each, one after the other."
  :saturday  => "One turn stamps one set of papers, so three of you must be in the Visa line when it shuts."
  :sunday    => "Eight tourists, six windows, one minute. You'll need everybody, and everybody is you."
}

const for_visa: List<Stamp> = [:photo, :passport, :visa]
const for_customs: List<Stamp> = [:health, :customs]
const full_set: List<Stamp> = [:photo, :health, :passport, :customs, :visa, :exit]

pub fn Day.level(self) -> Level { Level { tourists: tourists(self), windows: windows(self) } }

fn tourists(day: Day) -> List<Tourist> {
  match day {
    :monday => [
      Tourist { name: "Ada", arrives: 0, wants: [:photo, :passport] },
      Tourist { name: "Bruno", arrives: 0, wants: for_visa },
    ]
    :tuesday => [
      Tourist { name: "Cleo", arrives: 0, wants: [:photo, :passport] },
      Tourist { name: "Dev", arrives: 4, wants: for_customs },
      Tourist { name: "Elke", arrives: 12, wants: [:photo, :health] },
      Tourist { name: "Farid", arrives: 24, wants: [:photo] },
    ]
    :wednesday => [
      Tourist { name: "Greta", arrives: 0, wants: for_visa },
      Tourist { name: "Hiro", arrives: 15, wants: [:health] },
    ]
    :thursday => [
      Tourist { name: "Ines", arrives: 0, wants: for_visa },
      Tourist { name: "Jonas", arrives: 0, wants: for_customs },
      Tourist { name: "Yuki", arrives: 20, wants: for_visa },
    ]
    :friday => [
      Tourist { name: "Kofi", arrives: 0, wants: full_set },
      Tourist { name: "Lena", arrives: 10, wants: for_customs },
      Tourist { name: "Milo", arrives: 28, wants: [:photo, :health] },
    ]
    :saturday => [
      Tourist { name: "Nadia", arrives: 0, wants: for_visa },
      Tourist { name: "Otto", arrives: 0, wants: for_visa },
      Tourist { name: "Priya", arrives: 3, wants: [:health] },
      Tourist { name: "Quinn", arrives: 8, wants: for_visa },
    ]
    :sunday => [
      Tourist { name: "Rosa", arrives: 0, wants: full_set },
      Tourist { name: "Sami", arrives: 0, wants: for_visa },
      Tourist { name: "Tess", arrives: 2, wants: full_set },
      Tourist { name: "Umar", arrives: 5, wants: for_customs },
      Tourist { name: "Vera", arrives: 9, wants: for_visa },
      Tourist { name: "Wim", arrives: 14, wants: [:photo, :health, :passport, :customs] },
      Tourist { name: "Xena", arrives: 22, wants: for_customs },
      Tourist { name: "Zeno", arrives: 28, wants: [:photo, :passport] },
    ]
  }
}

fn windows(day: Day) -> List<Hours> {
  match day {
    :monday => [
      Hours { window: :photo, takes: 9 },
      Hours { window: :passport, takes: 7 },
      Hours { window: :visa, takes: 7 },
    ]
    :tuesday => [Hours { window: :photo, takes: 9 }]
    :wednesday => [Hours { window: :visa, takes: 6, opens: 34, last_entry: 10 }]
    :thursday => Stamp.all.map(window => Hours { window, takes: 6 })
    :friday => [
      Hours { window: :visa, opens: 26, last_entry: 8 },
      Hours { window: :exit, takes: 3, opens: 49, last_entry: 33 },
    ]
    :saturday => [Hours { window: :visa, opens: 39, last_entry: 25 }]
    :sunday => [
      Hours { window: :photo, takes: 3 },
      Hours { window: :customs, takes: 5 },
      Hours { window: :visa, takes: 5 },
      Hours { window: :exit, takes: 6 },
    ]
  }
}
