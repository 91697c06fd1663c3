import ./samples { recorded, small, small_errands, small_win, won }

const by_way_of_health = recorded(small.level, [[:queue(:health)] + small_errands])
const with_a_spare = recorded(small.level, [[:queue(:health)], small_errands])

// The small day has the id 1.
fn after_playing(versions: [List<Tape>]) -> MyDays {
  var mine = MyDays()
  _ = mine.add(small) catch _ { panic("there's room") }
  for tapes in versions { mine.note(1, 0, tapes, 0) }
  mine
}

fn with_photo_taking(takes: Int) -> Design {
  var design = small
  design.level.windows[0].takes = takes
  design
}

test "par is the fewest selves, its win is the first seen, and both outlast starting over" {
  expect after_playing([blank_tapes()]).days[1].par() is none
  day = after_playing([
    with_a_spare,
    by_way_of_health,
    small_win,
    with_a_spare,
    blank_tapes(),
  ]).days[1]
  expect day.win == by_way_of_health and day.par() == 1 and day.stars() == 3
}

test "a new title or name loses nothing" {
  var mine = after_playing([small_win, blank_tapes()]), design = small
  design.title = "Hers"
  design.level.tourists[0].name = "Zoë"
  was = copy mine.days[1]
  mine.revise(1, design)
  expect mine.days[1] == MyDay { ..was, design }
}

test "any other change drops earlier wins, even those that would still win" {
  var mine = after_playing([small_win, with_a_spare]), design = small
  match each(0..4) {
    0 => design.level.tourists[0].arrives = 1
    1 => design.level.windows[5].takes = 5
    2 => design.level.windows[5].opens = 5
    else => design.level.windows[5].last_entry = 5
  }

  mine.revise(1, design)
  expect mine.days[1].win == with_a_spare and mine.days[1].best == 2
  design.level.tourists[0].wants = [:photo, :health]
  mine.revise(1, design)
  expect mine.days[1].win is none and mine.days[1].tapes == with_a_spare
}

test "tapes are judged by the day as it's saved, and dropped if its tourists have changed" {
  var mine = after_playing([])
  mine.revise(1, with_photo_taking(6))
  mine.note(1, 0, small_win, 0)
  expect mine.days[1].tapes == small_win and mine.days[1].par() is none
  mine.regroup(1, small)
  mine.note(1, 0, small_win, 0)
  expect mine.days[1].tapes == blank_tapes() and mine.days[1].par() is none
}

test "there's room for 20, and a deleted day's id doesn't come back" {
  var mine = MyDays()
  for _ in 0..20 { _ = mine.add(small) }
  expect mine.add(small) fails Full {}
  for id in [2, 20] { mine.delete(id) }
  mine.note(20, 0, small_win, 0)
  expect mine.add(small) == 21 and mine.days.size == 19 and mine.days.keys()[..3] == [1, 3, 4]
}

test "a link goes to the oldest day like it, and only a better win changes par" {
  var mine = after_playing([with_a_spare])
  _ = mine.add(small)
  expect mine.receive(won(small, small_win)) == 1
  for later in [by_way_of_health, with_a_spare] { _ = mine.receive(won(small, later)) }
  day = mine.days[1]
  expect day.win == small_win and day.tapes == with_a_spare and day.stars() == 2
  expect mine.days.size == 2 and mine.days[2].par() is none
}

test "a link whose day differs at all adds it, with no recordings or stars" {
  var mine = after_playing([small_win]), design = small
  match each(0..3) {
    0 => design.title = "My Day"
    1 => design.level.tourists[0].name = "Abe"
    else => design.level.windows[5].opens = 1
  }

  expect mine.receive(won(design, small_win)) == 2
  expect mine.days[2] == MyDay { design, tapes: blank_tapes(), win: small_win }
}

test "a link's win outlasts a new name, and no other change" {
  var mine = MyDays(), design = small
  _ = mine.receive(won(small, small_win))
  design.level.tourists[0].name = "Zoë"
  mine.revise(1, design)
  expect mine.days[1].par() == 1 and mine.days[1].stars() == 0
  mine.revise(1, with_photo_taking(3))
  expect mine.days[1].par() is none
}

type Event = play(u8) | retime(u8) | rename | regroup | hear(u8) | reload

test "whatever happens to a day, par and stars agree with a list of the wins that count" (
  events: List<Event>,
) {
  versions = [blank_tapes(), small_win, by_way_of_health, with_a_spare]
  var mine = after_playing([]), design = small, tapes = blank_tapes()

  // Each win, in the order seen, and whether it was your own.
  var wins = List<(List<Tape>, Bool)>()
  for event in events {
    match event {
      :play(choice) => {
        tapes = versions[choice % 4]
        mine.note(1, mine.days[1].group, tapes, 0)
      }
      :retime(choice) => {
        takes = 3 + Int(choice % 3)
        if takes != design.level.windows[0].takes { wins.clear() }
        design.level.windows[0].takes = takes
        mine.revise(1, design)
      }
      :rename => {
        design.level.tourists[0].name = if design.level.tourists[0].name == "Ada" {
          "Zoë"
        } else {
          "Ada"
        }

        mine.revise(1, design)
      }
      :regroup => {
        wins.clear()
        tapes = blank_tapes()
        mine.regroup(1, design)
      }
      :hear(choice) => if Challenge.of(design, versions[choice % 4]) is some(shared) {
        expect mine.receive(shared) == 1
        wins.push((shared.win, false))
      }
      :reload => mine = json.decode<MyDays>(json.encode(mine))
    }

    // These recordings leave the counter after 4 seconds.
    if tapes != blank_tapes() and design.level.windows[0].takes <= 4 { wins.push((tapes, true)) }
    selves = wins.map(win => if win.0 == with_a_spare { 2 } else { 1 })
    own = wins.filter(win => win.1).map(win => if win.0 == with_a_spare { 2 } else { 1 })
    day = mine.days[1]
    expect day.tapes == tapes and day.par() == selves.min()
    if selves.min() is some(par) {
      expect day.win == wins[selves.find(par) else panic("it's there")].0
    }

    expect day.stars() == if own.is_empty() { 0 } else if own.min() == selves.min() { 3 } else { 2 }
  }
}

test "a day that was saved before there were stray passes keeps its recordings, win and stars" {
  windows = ["photo", "health", "passport", "customs", "visa", "exit"].map(
    name => `{"window":"` + name + `","takes":4,"opens":0,"last_entry":60}`
  )
  design = `{"title":"My day","level":{"tourists":[{"name":"Ada","arrives":0,"wants":["photo"]}],`
    + `"windows":[`
    + windows.join(",")
    + `]}}`
  tapes = `[{"actions":[{"walk":{"tourist":0}},"wait","wait",{"pass":[0,"owner",{"me":0}]},`
    + `{"walk":{"window":"photo"}},"wait","wait","wait",{"join":"photo"},{"step_up":["photo",0]}]},`
    + `{"actions":[{"walk":{"window":"photo"}},`
    + `"wait",`.repeat(12)
    + `{"pass":[0,{"me":0},{"me":1}]},{"walk":{"tourist":0}},"wait","wait","wait",`
    + `{"pass":[0,{"me":1},"owner"]}]}`
    + `,{"actions":[]}`.repeat(6)
    + "]"
  saved = `{"days":[[1,{"design":`
    + design
    + `,"group":0,"tapes":`
    + tapes
    + `,"you":1,"win":`
    + tapes
    + `,"best":2}]],"next_id":2}`

  mine = json.decode<MyDays>(saved)
  relay = recorded(small.level, [[:visit(0), :queue(:photo)], [:meet(0), :visit(0)]])
  expect mine.days[1] == MyDay { design: small, tapes: relay, you: 1, win: relay, best: 2 }
  expect json.encode(mine) == saved
}
