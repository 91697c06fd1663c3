import test_tabs { BrowserTab, css }
import ./player {
  click_through, lane_of, make_small_day, open_another_tab, open_day, open_game, open_my_days,
  standing, text_of, win_monday,
}

with test_tabs

fn make_room(tab: BrowserTab) {
  tab.click("Dismiss")
  tab.set_storage_full(false)
}

fn says_unsaved(tab: BrowserTab) -> Bool { tab.has_text(css("body"), "couldn't be saved") }

// The small day has been won, with no room to save the last errand.
fn open_unsaved_win() -> BrowserTab {
  tab = open_game()
  make_small_day(tab)
  click_through(tab, ["Go to Ada", "Queue at Photo"])
  tab.set_storage_full(true)
  click_through(tab, ["Go to Ada"])
  make_room(tab)
  tab
}

test "a win on one of my days that there was no room for is saved by a step on Monday" {
  set_time_limit(120s)
  tab = open_unsaved_win()

  // Clearing the storage is one way to make room.
  if each(false, true) { tab.store(:local, "my_days", none) }
  open_day(tab, :monday)
  click_through(tab, ["Go to Ada"])
  expect not says_unsaved(tab)
  tab.reload()
  expect lane_of(tab, 1).last() == "0:03–0:04: collect Ada's papers"
  open_my_days(tab)
  tab.click("Play My day")
  expect standing(tab) == ("par 1 self", 3) and text_of(tab, ".fate") == "Aboard by 0:18"
}

test "a win on Monday that there was no room for is saved by a step on one of my days" {
  set_time_limit(120s)
  tab = open_game()
  make_small_day(tab)
  tab.set_storage_full(true)
  open_day(tab, :monday)
  win_monday(tab)
  open_my_days(tab)
  tab.click("Play My day")
  make_room(tab)
  click_through(tab, ["Go to Ada"])
  tab.reload()
  open_day(tab, :monday)
  expect tab.count(css(".week .earned")) == 3 and not tab.is_disabled("Undo")
  expect text_of(tab, ".fate") == "Aboard by 0:31 | Aboard by 0:51"
}

test "if another tab has saved in the meantime, its work is kept, and the page says what isn't" {
  set_time_limit(120s)
  tab = open_unsaved_win()
  other = open_another_tab()
  click_through(other, ["Queue at Health"])
  open_day(tab, :monday)
  click_through(tab, ["Go to Ada"])
  expect says_unsaved(tab) and not says_unsaved(other)
  tab.reload()
  expect text_of(tab, ".passing") == "A" and not says_unsaved(tab)
  open_my_days(tab)
  tab.click("Play My day")
  expect tab.count(css(".served.stamp-health")) == 1
}

test "turning the sound off with no room to save that is saved by the next step" {
  set_time_limit(120s)
  tab = open_game()
  tab.click("Turn sound on")
  tab.set_storage_full(true)
  tab.click("Turn sound off")
  make_room(tab)
  tab.click("Go to Ada")
  tab.reload()
  expect tab.is_visible("Turn sound on")
}
