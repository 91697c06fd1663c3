// What a damaged save costs: first as it's read, and then in the page. The reading of damaged steps
// is tested in game/saved_steps.tests, which can see their private types.
import json { RawJson }
import test_tabs { BrowserTab, css }
import ./game/days { Day }
import ./game/design { Design }
import ./game/game { Game, blank_tapes }
import ./game/my_days { MyDays }
import ./game/progress { Progress, Record }
import ./game/salvage
import ./game/samples { full_solution, monday_save, reopened, small, small_win }
import ./game/saves { Saves }
import ./player {
  click_through, lane_of, make_small_day, open_day, open_game, open_my_days, open_save,
  open_with_days, see_ada_off, standing, text_of, use_up, win_monday, win_small_day,
}
import ./rules/tape { Action, Tape }

test "whatever was saved, the day opens" (first: Tape, second: Tape, you: Int) {
  tapes = [first, second] + List.filled(6, Tape {})
  game = reopened(Progress { records: [Record { day: :friday, tapes, you, best: none }] }, :friday)
  expect game.tapes == tapes or game.tapes == blank_tapes()
}

// Monday has two tourists.
fn is_loaded(second: Size, action: Action) -> Bool {
  var tapes = blank_tapes()
  tapes[0].record(second, action)
  week = Progress { records: [Record { day: :monday, tapes, you: 0, best: none }] }
  reopened(week, :monday).tapes == tapes
}

test is_loaded {
  59, :pass(1, :owner, :me(7)) => true
  60, :pass(1, :owner, :me(7)) => false
  0, :pass(2, :owner, :me(0))  => false
  0, :pass(0, :owner, :me(8))  => false
  0, :pass(0, :me(-1), :owner) => false
  0, :walk(:tourist(2))        => false
  0, :step_up(:photo, -1)      => false
  0, :stray_pass(1, true)      => true
  0, :stray_pass(2, true)      => false
}

test "a save reads back, and one that's spoiled costs only that day, or its wins" {
  var mine = MyDays()
  id = mine.add(small)
  for tapes in [small_win, blank_tapes()] { mine.note(id, 0, tapes, 0) }
  _ = mine.add(Design.remix(:monday))
  text = json.encode(mine)
  expect json.decode<MyDays>(text) == mine
  slower = json.decode<MyDays>(text.replace(`"photo","takes":4`, `"photo","takes":6`))
  expect slower.days[1].par() is none and slower.days[1].stars() == 0 and slower.days.size == 2
  expect json.decode<MyDays>(text.replace("My day", "")).days.keys() == [2]
}

const wrong_values: List<Text> = [
  "0", "-1", "1", "2", "3", "9", "0.5", "9223372036854775807", "1e400", "null", `""`, `"wiat"`,
  `"monday"`, `"tuesday"`, `"wednesday"`, "[]", "\{}",
]

// Where each value in this JSON begins and ends, from the whole down to a word, and each name too.
fn spans_of(text: Str) -> List<(Int, Int)> {
  var spans = List<(Int, Int)>(), open = List<Int>(), word = 0
  for at, byte in text.bytes {
    if byte is not '[' | '{' | ']' | '}' | ',' | ':' { continue }
    if word < at { spans.push((word, at)) }
    word = at + 1
    if byte is '[' | '{' { open.push(at) }
    if byte is ']' | '}' { spans.push((open.pop() else panic("it was opened"), at + 1)) }
  }

  spans
}

// This save with each thing in one day's part of it changed in turn, or written twice, in every way
// that leaves it JSON.
fn spoiled(save: Str, part: Str) -> List<Text> {
  (head, some(tail)) = save.cut_text(part) else panic("the part is in the save")
  var versions = List<Text>()
  for (from, to) in spans_of(part) {
    was = part[from..to]
    for value in wrong_values + ["{was},{was}", "{was}:0,{was}"] {
      version = "{head}{part[..from]}{value}{part[to..]}{tail}"
      if json.try_decode<RawJson>(version) is not none { versions.push(version) }
    }
  }

  versions
}

test "whatever is wrong within one of my days, the others are read as they were saved" {
  set_time_limit(120s)
  var mine = MyDays()
  for title in ["First", "Second", "Third"] {
    mine.note(mine.add(Design { ..small, title }), 0, small_win, 0)
  }

  id = each(1..=3)
  for text in spoiled(json.encode(mine), json.encode((id, mine.days[id]))) {
    loaded = salvage.read_my_days(text) else MyDays()
    for other, day in mine.days { expect other == id or loaded.days.values().has(day) }

    // A day that stopped the page from loading would cost the others too.
    saves = Saves { mine: loaded }
    for kept, day in loaded.days { _ = saves.game(:mine(kept, day.group)) }
  }
}

test "whatever is wrong within one of the week's days, the others keep their recordings and stars" {
  set_time_limit(120s)
  var week = Progress {}, begun = Game(:tuesday, blank_tapes(), 0)
  begun.send(:visit(0))
  week.note(Game(:monday, full_solution(:monday), 1))
  week.note(begun)
  week.note(Game(:wednesday, full_solution(:wednesday), 1))
  part = week.records[each(0..3)]
  for text in spoiled(json.encode(week), json.encode(part)) {
    loaded = Saves { week: salvage.read_week(text) else Progress {} }
    _ = loaded.game(:week(part.day))
    for other in week.records {
      if other.day == part.day { continue }
      expect not loaded.has_other_tapes(:week(other.day), other.tapes)
        and loaded.has_other_tapes(:week(other.day), blank_tapes())
      if other.best is some(best) {
        expect loaded.week.best(other.day) is some(kept) and kept <= best
      }
    }
  }
}

test "a spoiled name for the day that was open costs nothing" {
  var week = Progress {}
  week.note(Game(:tuesday, full_solution(:tuesday), 1))
  text = json.encode(week)
  expect salvage.read_week(text) == week
  expect salvage.read_week(text.replace(`"today":"tuesday"`, `"today":"tuseday"`))
    == Progress { ..week, today: :monday }
}

test "a save that can't be told apart into days isn't read" {
  text = each("", "nonsense", "[]", `{"days":3,"records":3}`, `{"days":[[1,{"design":`)
  expect salvage.read_my_days(text) is none and salvage.read_week(text) is none
}

// Changes the first `from` that comes after `mark` in a saved text, and loads the page.
fn spoil(tab: BrowserTab, key: Str, mark: Str, from: Str, to: Str) {
  text = tab.stored(:local, key) else panic("it has been saved")
  (head, some(rest)) = text.cut_text(mark) else panic("the mark is there")
  (middle, some(tail)) = rest.cut_text(from) else panic("so is what's to be changed")
  tab.store(:local, key, "{head}{mark}{middle}{to}{tail}")
  tab.reload()
}

fn make_day(tab: BrowserTab, title: Str) {
  open_my_days(tab)
  tab.click("New day")
  tab.type("Title", title)
  tab.click("Save")
}

fn is_won(tab: BrowserTab, title: Str) -> Bool {
  open_my_days(tab)
  tab.click("Play {title}")
  standing(tab) == ("par 1 self", 3) and text_of(tab, ".fate") == "Aboard by 0:18"
}

test "one of my days that's spoiled doesn't take another with it, then or at the next save"
    with test_tabs {
  set_time_limit(120s)
  tab = open_game()
  for title in ["First", "Second"] {
    make_day(tab, title)
    win_small_day(tab)
  }

  (from, to) = each((`"takes":4`, `"takes":0`), (`"best":1`, `"best":0`), (`"wait"`, `"wiat"`))
  spoil(tab, "my_days", "First", from, to)
  open_my_days(tab)
  expect text_of(tab, ".about b") == "Second" and is_won(tab, "Second")
  make_day(tab, "Third")
  tab.reload()
  expect is_won(tab, "Second") and not tab.is_disabled("Undo")
}

test "a spoiled Tuesday starts afresh, and Monday is as it was" with test_tabs {
  set_time_limit(120s)
  tab = open_game()
  win_monday(tab)
  open_day(tab, :tuesday)
  click_through(tab, ["Go to Cleo"])
  spoil(tab, "progress", `"day":"tuesday"`, `"walk"`, `"wlak"`)
  expect tab.count(css(".week .earned")) == 3
  expect text_of(tab, ".dateline") == "Tuesday · par 2 selves" and lane_of(tab, 1) == []
  open_day(tab, :monday)
  expect text_of(tab, ".fate") == "Aboard by 0:31 | Aboard by 0:51" and tab.count(css(".lane")) == 2
}

test "a Tuesday that's renamed Monday starts afresh, and Monday keeps its win" with test_tabs {
  set_time_limit(120s)
  tab = open_game()
  win_monday(tab)
  open_day(tab, :tuesday)
  click_through(tab, ["Go to Cleo"])
  spoil(tab, "progress", `"records"`, `"day":"tuesday"`, `"day":"monday"`)
  expect text_of(tab, ".dateline") == "Tuesday · par 2 selves" and lane_of(tab, 1) == []
  open_day(tab, :monday)
  expect tab.count(css("[aria-selected=true] .earned")) == 3
  expect text_of(tab, ".fate") == "Aboard by 0:31 | Aboard by 0:51"
}

// A page reads JSON with the browser's parser, which the tests of the readers don't use.
test "in the page, a day with another's id or with odd JSON costs no other day" with test_tabs {
  set_time_limit(120s)
  tab = open_with_days(["First", "Second"].map(title => Design { ..Design.starter(), title }))
  tab.click("Play Second")
  win_small_day(tab)
  (from, to) = each(
    ("[1,", "[2,"),
    ("[1,", `["one",`),
    (`"you":0`, `"you":0,"you":1`),
    (`"you":0`, `"you":9223372036854775807`),
    (`"takes":4`, `"takes":1e400`),
    (`"First"`, `"\ud83d"`),
    (`"First"`, "[".repeat(5000) + "]".repeat(5000)),
  )
  spoil(tab, "my_days", `"days":[`, from, to)
  expect is_won(tab, "Second")
}

test "a game outlasts a save that's cleared or spoiled from outside" with test_tabs {
  tab = open_game()
  click_through(tab, ["Go to Ada"])
  misfit = `{"records":[{"day":"monday","tapes":[],"you":0}]}`
  tab.store(:local, "progress", each("\{}", "nonsense", misfit))
  expect text_of(tab, ".passing") == "A" and not tab.is_disabled("Undo")
  for day in [Day.tuesday, :monday] { open_day(tab, day) }
  expect text_of(tab, ".passing") == "A" and not tab.is_disabled("Undo")
}

test "spoiled steps cost no recordings, no stars and no other day's steps" with test_tabs {
  tab = open_save(monday_save(false))
  tab.click("Erase No. 2")
  open_day(tab, :tuesday)
  tab.click("Go to Cleo")
  tab.store(
    :local,
    "steps/monday",
    each("nonsense", "\{}", tab.stored(:local, "steps/tuesday") else ""),
  )
  tab.reload()
  expect not tab.is_disabled("Undo")
  open_day(tab, :monday)
  expect tab.is_disabled("Undo") and tab.count(css(".earned")) == 3
  expect text_of(tab, ".fate") == "Aboard by 0:31 | Needs you"
}

test "if my days are spoiled, the week is as it was" with test_tabs {
  tab = open_game()
  see_ada_off(tab)
  make_small_day(tab)
  tab.store(:local, "my_days", "nonsense")
  expect text_of(tab, ".briefing bdi") == "My day"
  tab.reload()
  expect tab.count(css(".my-days .empty")) == 1
  open_day(tab, :monday)
  expect text_of(tab, ".fate") == "Aboard by 0:31 | Needs you" and use_up(tab, "Undo") == 4
}

test "the game plays on if its save is unreadable, or there's no room to save" with test_tabs {
  tab = open_game()
  tab.store(:local, "progress", "nonsense")
  tab.set_storage_full(true)
  tab.reload()
  click_through(tab, ["Get in line", "Go to Ada"])
  expect text_of(tab, ".time") == "0:04"
}
