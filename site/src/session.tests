import random
import test_tabs
import test_tabs { BrowserTab, css, wait }
import ./game/days { Day }
import ./game/game { blank_tapes }
import ./game/samples { monday_save, reopened }
import ./player {
  click_through, lane_of, open_game, open_save, saved_progress, see_ada_off, settle, text_of,
  use_up, win_monday,
}

with test_tabs

test "a tab that was left open doesn't wipe out what has been recorded in another" {
  (left_open, other) = (open_game(), open_game())
  click_through(left_open, ["Go to Ada", "End this minute"])
  other.reload()
  click_through(other, ["Go to Bruno"])
  left_open.click("Play as No. 1")
  other.reload()
  expect text_of(other, ".passing") == "A | B"
}

test "a removal shows in another tab, and so does its Undo" {
  set_time_limit(120s)
  (first, second) = (open_game(), open_game())
  if each(false, true) {
    player.make_small_day(first)
    player.open_my_days(second)
    second.click("Play My day")
  }

  click_through(first, ["Queue at Health", "End this minute", "Go to Ada"])
  click_through(first, ["Play as No. 1", "Remove No. 1"])
  expect text_of(second, ".numbers button") == "No. 1" and second.is_disabled("Remove No. 1")
  expect lane_of(second, 1).last() == "0:03–0:04: collect Ada's papers"
  first.click("Undo")
  expect text_of(second, ".numbers button") == "No. 1 | No. 2"
}

test "Undo brings back a win that was started over, after a look at another day or a reload" {
  tab = open_game()
  win_monday(tab)
  click_through(tab, ["Start over"])
  if each(true, false) {
    for day in [Day.tuesday, :monday] { player.open_day(tab, day) }
  } else {
    tab.reload()
  }

  expect text_of(tab, ".fate") == "Needs you | Needs you" and tab.count(css(".earned")) == 3
  expect not tab.is_disabled("Undo")
  tab.click("Undo")
  expect text_of(tab, ".fate") == "Aboard by 0:31 | Aboard by 0:51"
  expect tab.count(css(".lane")) == 2 and tab.count(css(".earned")) == 3
}

test "Redo outlasts a reload" {
  tab = open_game()
  see_ada_off(tab)
  click_through(tab, ["Undo", "Undo"])
  expect text_of(tab, ".time") == "0:18" and tab.count(css(".booklet .given")) == 1
  tab.reload()
  tab.click("Redo")
  expect text_of(tab, ".time") == "0:28"
  tab.click("Redo")
  expect text_of(tab, ".time") == "0:31" and tab.count(css(".passenger")) == 1
  expect tab.is_disabled("Redo")
}

test "every step outlasts a change of day, and 20 each way outlast a reload" {
  set_time_limit(120s)
  tab = open_game()
  for _ in 0..21 {
    tab.click("Go to Ada")
    tab.click("Start over")
  }

  for day in [Day.tuesday, :monday] { player.open_day(tab, day) }
  expect use_up(tab, "Undo") == 42 and use_up(tab, "Redo") == 42
  for _ in 0..21 { tab.click("Undo") }
  player.open_day(tab, :tuesday)
  tab.reload()
  player.open_day(tab, :monday)
  expect use_up(tab, "Undo") == 20 and use_up(tab, "Redo") == 40
}

test "a reload has the steps that led to the recordings, whichever tab took them" {
  (first, second) = (open_game(), open_game())
  click_through(first, ["Go to Ada"])
  click_through(second, ["Queue at Photo"])
  for day in [Day.tuesday, :monday] { player.open_day(first, day) }
  click_through(first, ["Queue at Passport", "Undo"])
  expect first.is_disabled("Undo")
  first.reload()
  expect use_up(first, "Undo") == 2 and lane_of(first, 1) == []
  expect use_up(first, "Redo") == 3 and text_of(first, ".time") == "0:28"
}

test "a save from before steps were kept opens, with nothing to undo" {
  tab = open_game()
  blanks = `,{"actions":[]}`.repeat(7)
  tapes =
    `[{"actions":[{"walk":{"tourist":1}},"wait","wait",{"pass":[1,"owner",{"me":0}]}]}` + blanks
  tab.store(
    :local,
    "progress",
    `{"today":"monday","records":[{"day":"monday","tapes":` + tapes + `],"you":0,"best":2}]}`,
  )
  tab.reload()
  expect text_of(tab, ".passing") == "B" and tab.count(css(".earned")) == 3
  expect tab.is_disabled("Undo") and tab.is_disabled("Redo")
}

test "each day has an Undo and a Redo of its own" {
  tab = open_game()
  see_ada_off(tab)
  click_through(tab, ["Undo", "Undo"])
  player.open_day(tab, :tuesday)
  expect tab.is_disabled("Undo") and tab.is_disabled("Redo")
  click_through(tab, ["Go to Cleo"])
  player.open_day(tab, :monday)
  expect not tab.is_disabled("Redo")
  for second in ["5", "18"] { tab.type("Time", second) }
  expect not tab.is_disabled("Redo")
  click_through(tab, ["Queue at Health"])
  expect tab.is_disabled("Redo")
  player.open_day(tab, :tuesday)
  expect text_of(tab, ".passing") == "C"
  tab.click("Undo")
  expect lane_of(tab, 1) == [] and tab.is_disabled("Undo")
  player.open_day(tab, :monday)
  expect text_of(tab, ".served") == "A | A"
}

test "a tab forgets its steps on a day that another has changed, though it was showing a different one" {
  first = open_game()
  click_through(first, ["Go to Ada", "Queue at Health", "Undo"])
  player.open_day(first, :tuesday)
  click_through(first, ["Go to Cleo"])
  second = test_tabs.open_tab("/")
  player.open_day(second, :monday)
  second.click("Queue at Photo")
  is_taken_back = each(false, true)
  if is_taken_back { second.click("Undo") }
  expect not first.is_disabled("Undo")
  player.open_day(first, :monday)
  expect text_of(first, ".passing") == "A"
  expect first.count(css(".served.stamp-photo")) == if is_taken_back { 0 } else { 1 }
  expect first.is_disabled("Undo") and first.is_disabled("Redo")
}

test "running the clock through your own past leaves it as it was" {
  tab = open_game()
  see_ada_off(tab)
  recorded = lane_of(tab, 1)
  tab.type("Time", "10")
  tab.click("Run")
  wait(2s)
  tab.click("Pause")
  expect text_of(tab, ".time") == "0:14"
  expect lane_of(tab, 1) == recorded and text_of(tab, ".fate") == "Aboard by 0:31 | Needs you"
}

// Uses every control that shouldn't record, a few at a time.
fn look_on(tab: BrowserTab, has_flag: Bool, round: Int) {
  match round {
    0 => {
      tab.click(if tab.is_visible("Run") { "Run" } else { "Pause" })
      wait(1s)
      for label in ["Wait 1 s", "Run", "Pause"] { tab.click(label) }
    }
    1 => for key in ["r", "w", "q", "r", "r", "e"] { tab.press(key) }
    2 => for second in ["25", "3", "60", "0"] { tab.type("Time", second) }
    3 => for label in ["Play as No. 2", "Play as No. 1"] { tab.click(label) }
    4 => {
      for label in ["Queue at Exit", "Go to Bruno", "Pass papers with No. 1"] { tab.hover(label) }
      tab.focus("Queue at Health")

      // This is refused, since you have Bruno's papers.
      tab.click("Go to Ada")
      if has_flag { tab.click(css(".flags li:first-child .plain")) }
    }
    5 => {
      for label in ["Show me", "Close", "How to play", "Close"] { tab.click(label) }
      for day in [Day.monday, :tuesday, :monday] { player.open_day(tab, day) }
    }
    6 => if has_flag {
      click_through(tab, ["End this minute"])
    } else {
      click_through(tab, ["Play it back", "Keep tinkering", "Play it back", "On to Tuesday"])
    }
    7 => {
      tab.type("Time", "45")
      click_through(tab, ["Run"])
    }
    else => tab.reload()
  }
}

test "no control that's for watching changes a recording, on any day" {
  set_time_limit(120s)

  // The clock is stopped or running, in the middle of your tape.
  (has_flag, is_running) = each((true, false), (true, true), (false, false))
  before = monday_save(has_flag)
  tab = open_save(before)
  tab.type("Time", "10")
  if is_running { tab.click("Run") }
  look_on(tab, has_flag, each(0..9))
  settle(tab)
  after = saved_progress(tab)
  expect reopened(after, :monday).tapes == reopened(before, :monday).tapes
  expect reopened(after, :tuesday).tapes == blank_tapes()
}

type Step = take_a_turn | end_minute | undo | redo | change_day | reload

const two_days = [Day.monday, :tuesday]

fn turns_saved(tab: BrowserTab, day: Day) -> Int {
  reopened(saved_progress(tab), day).tapes
    .sum(tape => tape.actions.count(action => action is :step_up(_, _)))
}

// The steps that led to a day's recordings, as the number of turns that each goes back to. A tab
// can only undo the last `own` of them.
type Steps { undos: List<Int> = [], own: Int = 0, redos: List<Int> = [] }

fn Steps.add(edit self, turns: Int) {
  @undos.push(turns)
  @own += 1
  @redos.clear()
}

test "whatever two tabs do, a turn stays saved until it's undone, and every step is remembered" {
  set_time_limit(120s)
  var dice = random.new(each(0..10))
  tabs = [open_game(), open_game()]
  var day_of = [0, 0], turns = [0, 0]

  // These are for each day, and the first is for each tab too.
  var known = [[Steps {}, Steps {}], [Steps {}, Steps {}]]
  var saved = [Steps {}, Steps {}]
  for _ in 0..16 {
    here = dice.below(2)
    (there, tab, day) = (1 - here, tabs[here], day_of[here])
    before = turns[day]
    var steps = copy known[here][day]
    match Step.all[dice.below(Step.all.size)] {
      :take_a_turn => {
        click_through(tab, ["Queue at Exit"])
        steps.add(before)
        turns[day] += 1
      }
      :end_minute => {
        click_through(tab, ["End this minute"])
        steps.add(before)
      }
      :undo => {
        tab.press("ctrl+z")
        if steps.own > 0 {
          turns[day] = steps.undos.pop() else panic("a tab's own steps are among them")
          steps.own -= 1
          steps.redos.push(before)
        }
      }
      :redo => {
        tab.press("ctrl+shift+z")
        if steps.redos.pop() is some(after) {
          steps.undos.push(before)
          steps.own += 1
          turns[day] = after
        }
      }
      :change_day => {
        day_of[here] = 1 - day
        player.open_day(tab, two_days[1 - day])
      }
      :reload => {
        tab.reload()
        player.open_day(tab, two_days[day])
        if tab.is_visible("Get in line") { tab.click("Get in line") }
        known[here] = saved
        steps = saved[day]
      }
    }

    if steps != known[here][day] {
      known[here][day] = steps
      saved[day] = Steps { ..steps, own: steps.undos.size }
      has_none = known[there][day].own == 0 and known[there][day].redos.is_empty()
      if turns[day] != before or has_none { known[there][day] = Steps { undos: steps.undos } }
    }

    expect two_days.map(saved_day => turns_saved(tab, saved_day)) == turns
    for i, open in tabs {
      expect open.is_disabled("Undo") == (known[i][day_of[i]].own == 0)
      expect open.is_disabled("Redo") == known[i][day_of[i]].redos.is_empty()
    }
  }
}

test "a save from before there were days of my own opens, with its steps" {
  blanks = `,{"actions":[]}`.repeat(7)
  tapes = `[{"actions":[{"walk":{"tourist":0}},"wait","wait",{"pass":[0,"owner",{"me":0}]}]}`
    + blanks
    + "]"
  step = `{"tapes":[{"actions":[]}` + ",null".repeat(7) + `],"you":0,"second":0}`
  tab = test_tabs.open_blank_tab()
  tab.store(
    :local,
    "progress",
    `{"today":"tuesday","records":[{"day":"tuesday","tapes":` + tapes + `,"you":0,"best":2}]}`,
  )
  tab.store(:local, "steps/tuesday", `{"tapes":` + tapes + `,"undos":[` + step + `],"redos":[]}`)
  tab.visit("/")
  expect text_of(tab, ".passing") == "C" and tab.count(css(".earned")) == 3
  expect use_up(tab, "Undo") == 1 and lane_of(tab, 1) == []
}

test "a reload goes back to the day or the list that was open, and never to the editor" {
  set_time_limit(120s)
  tab = open_game()
  player.make_small_day(tab)
  tab.reload()
  expect text_of(tab, ".briefing bdi") == "My day"
  tab.click("All my days")
  tab.reload()
  expect text_of(tab, ".my-days h2") == "My days 1 of 20"
  player.open_day(tab, :friday)
  tab.click("Remix")
  tab.reload()
  expect text_of(tab, ".dateline") == "Friday · par 3 selves"
  player.open_my_days(tab)
  expect text_of(tab, ".my-days h2") == "My days 1 of 20"
}

test "the week is saved in just this text" {
  tab = open_game()
  click_through(tab, ["Go to Ada"])
  expect tab.stored(:local, "progress")
    == `{"today":"monday","records":[{"day":"monday","tapes":[`
      + `{"actions":[{"walk":{"tourist":0}},"wait","wait",{"pass":[0,"owner",{"me":0}]}]}`
      + `,{"actions":[]}`.repeat(7)
      + `],"you":0}]}`
}
