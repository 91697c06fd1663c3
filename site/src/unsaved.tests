import random
import test_tabs { BrowserTab, css }
import ./game/days { DayKey }
import ./game/design { Design }
import ./game/saves { Saves }
import ./player {
  click_through, lane_of, make_small_day, open_another_tab, open_day, open_game, open_my_days,
  open_with_days, saved_my_days, saved_progress, standing, text_of, use_up, win_monday,
  win_small_day,
}

with test_tabs

fn make_room(tab: BrowserTab) {
  tab.click("Dismiss")
  tab.set_storage_full(false)
}

fn says_unsaved(tab: BrowserTab) -> Bool { tab.has_text(css("body"), "couldn't be saved") }

// The small day has been won, with no room to save the last errand.
fn open_unsaved_win() -> BrowserTab {
  tab = open_game()
  make_small_day(tab)
  click_through(tab, ["Go to Ada", "Queue at Photo"])
  tab.set_storage_full(true)
  click_through(tab, ["Go to Ada"])
  make_room(tab)
  tab
}

test "a win on one of my days that there was no room for is saved by a step on Monday" {
  set_time_limit(120s)
  tab = open_unsaved_win()

  // Clearing the storage is one way to make room.
  if each(false, true) { tab.store(:local, "my_days", none) }
  open_day(tab, :monday)
  click_through(tab, ["Go to Ada"])
  expect not says_unsaved(tab)
  tab.reload()
  expect lane_of(tab, 1).last() == "0:03–0:04: collect Ada's papers"
  open_my_days(tab)
  tab.click("Play My day")
  expect standing(tab) == ("par 1 self", 3) and text_of(tab, ".fate") == "Aboard by 0:18"
}

test "a win on Monday that there was no room for is saved by a step on one of my days" {
  set_time_limit(120s)
  tab = open_game()
  make_small_day(tab)
  tab.set_storage_full(true)
  open_day(tab, :monday)
  win_monday(tab)
  open_my_days(tab)
  tab.click("Play My day")
  make_room(tab)
  click_through(tab, ["Go to Ada"])
  tab.reload()
  open_day(tab, :monday)
  expect tab.count(css(".week .earned")) == 3 and not tab.is_disabled("Undo")
  expect text_of(tab, ".fate") == "Aboard by 0:31 | Aboard by 0:51"
}

test "if another tab has saved in the meantime, its work is kept, and the page says what isn't" {
  set_time_limit(120s)
  tab = open_unsaved_win()
  other = open_another_tab()
  click_through(other, ["Queue at Health"])
  open_day(tab, :monday)
  click_through(tab, ["Go to Ada"])
  expect says_unsaved(tab) and not says_unsaved(other)
  tab.reload()
  expect text_of(tab, ".passing") == "A" and not says_unsaved(tab)
  open_my_days(tab)
  tab.click("Play My day")
  expect tab.count(css(".served.stamp-health")) == 1
}

test "a tab that can't save the week any more still saves my days, and warns until a reload" {
  set_time_limit(120s)
  tab = open_game()
  make_small_day(tab)
  open_day(tab, :monday)
  tab.set_storage_full(true)
  click_through(tab, ["Go to Ada"])
  make_room(tab)
  other = open_another_tab()
  open_day(other, :tuesday)
  click_through(other, ["Go to Cleo"])
  warning = "Your changes couldn't be saved on this device, and another tab has saved since."
  expect text_of(tab, ".overtaken").starts_with(warning)
  open_my_days(tab)
  tab.click("Play My day")
  win_small_day(tab)
  expect text_of(tab, ".overtaken").starts_with(warning)
  tab.reload()
  expect not says_unsaved(tab) and standing(tab) == ("par 1 self", 3)
  open_day(tab, :monday)
  expect lane_of(tab, 1) == []
  open_day(tab, :tuesday)
  expect lane_of(tab, 1).last() == "0:02–0:03: collect Cleo's papers"
}

test "turning the sound off with no room to save that is saved by the next step" {
  set_time_limit(120s)
  tab = open_game()
  tab.click("Turn sound on")
  tab.set_storage_full(true)
  tab.click("Turn sound off")
  make_room(tab)
  tab.click("Go to Ada")
  tab.reload()
  expect tab.is_visible("Turn sound on")
}

test "what there was no room to save outlasts another tab's save of a different day" {
  (full, other) = (open_game(), open_game())
  full.set_storage_full(true)
  click_through(full, ["Go to Ada"])
  full.set_storage_full(false)
  open_day(other, :tuesday)
  click_through(other, ["Go to Cleo"])
  expect text_of(full, ".passing") == "A"
}

test "steps that there was no room for are saved once there is" {
  tab = open_game()
  tab.set_storage_full(true)
  tab.click("Go to Ada")
  tab.set_storage_full(false)
  open_day(tab, :tuesday)
  tab.reload()
  open_day(tab, :monday)
  expect use_up(tab, "Undo") == 1
}

test "a tab whose recordings can't be saved doesn't save over another's steps" {
  (full, other) = (open_game(), open_game())
  full.set_storage_full(true)
  click_through(full, ["Go to Ada"])
  full.set_storage_full(false)
  click_through(other, ["Go to Bruno"])
  full.click("Undo")
  other.reload()
  expect text_of(other, ".passing") == "B" and use_up(other, "Undo") == 1
}

test "my days play on while there's no room to save, and are saved once there is" {
  tab = open_game()
  tab.set_storage_full(true)
  make_small_day(tab)
  click_through(tab, ["Go to Ada"])
  tab.set_storage_full(false)
  click_through(tab, ["Queue at Photo"])
  tab.reload()
  expect text_of(tab, ".briefing bdi, .served") == "A | My day" and use_up(tab, "Undo") == 2
}

// Each of two tabs has a day of the week and one of my days to itself.
const own_days: List<List<DayKey>> = [[:week(:monday), :mine(1, 0)], [:week(:tuesday), :mine(2, 0)]]

fn take_a_turn(tab: BrowserTab, day: DayKey) {
  match day {
    :week(weekday) => open_day(tab, weekday)
    :mine(id, _) => {
      open_my_days(tab)
      tab.click("Play Day {id}")
    }
  }

  tab.click("Queue at Exit")
}

fn turns_saved(tab: BrowserTab) -> List<List<Int>> {
  saves = Saves { week: saved_progress(tab), mine: saved_my_days(tab) }
  own_days.map(days => days.map(day => {
    saves.game(day).tapes[0].actions.count(action => action is :step_up(_, _))
  }))
}

test "after a step with room, all is saved, unless another tab saved first and the page says so" {
  set_time_limit(120s)
  var dice = random.new(each(0..6))
  designs = [1, 2].map(id => Design { ..Design.starter(), title: "Day {id}" })
  tabs = [open_with_days(designs), open_another_tab()]

  // These are for each tab, and then for the week and my days.
  var taken = List.filled(2, List.filled(2, 0)), saved = copy taken
  var is_overtaken = [[false, false], [false, false]]
  for _ in 0..10 {
    (here, kind, is_full) = (dice.below(2), dice.below(2), dice.below(5) < 2)
    (there, tab) = (1 - here, tabs[here])
    tab.set_storage_full(is_full)
    take_a_turn(tab, own_days[here][kind])
    if tab.is_visible("Dismiss") { tab.click("Dismiss") }
    taken[here][kind] += 1
    for part in 0..2 {
      if is_full or is_overtaken[here][part] or saved[here][part] == taken[here][part] { continue }
      saved[here][part] = taken[here][part]
      if saved[there][part] < taken[there][part] { is_overtaken[there][part] = true }
    }

    expect turns_saved(tab) == saved
    if not is_full { expect says_unsaved(tab) == is_overtaken[here].has(true) }
  }
}
