import test_tabs { css }
import ../game/design { Design }
import ../player {
  click_through, lane_of, open_another_tab, open_day, open_game, open_my_days, open_with_days,
  standing, text_of, win_small_day,
}

with test_tabs

const two_days = [Design.starter(), Design.remix(:tuesday)]

test "My days comes after Sunday, starts empty, and takes no keys for the day behind it" {
  tab = open_game()
  expect text_of(tab, ".day") == "Mon | Tue | Wed | Thu | Fri | Sat | Sun | My days"
  tab.click("Run")
  open_my_days(tab)
  expect tab.has_text(css(".empty"), "You have no days yet.")
  tab.press("1")
  test_tabs.wait(1m)
  open_day(tab, :monday)
  expect lane_of(tab, 1) == [] and tab.is_disabled("Undo")
}

test "a win sets par, which outlasts Start over and a reload, as Show me and Undo do" {
  tab = open_with_days(two_days)
  tab.click("Play My day")
  expect standing(tab) == ("Not won yet", 0) and tab.is_disabled("Show me")
  click_through(tab, ["Go to Ada", "Queue at Photo", "Go to Ada"])
  expect text_of(tab, ".verdict") == "My day took 1 self, which is par."
  expect text_of(tab, ".figures").starts_with("1 stamp · 0 handovers")
  expect tab.count(css(".seal .earned")) == 3
  tab.click("Keep tinkering")
  expect text_of(tab, ".fate") == "Aboard by 0:18"
  tab.click("Start over")
  tab.reload()
  expect standing(tab) == ("par 1 self", 3) and lane_of(tab, 1) == []
  tab.click("Show me")
  last_stretch = css("dialog .lane .stretch:last-child")
  expect tab.attribute(last_stretch, "aria-label") == "0:17–0:18: hand back Ada's papers"
  click_through(tab, ["Close", "Undo"])
  expect text_of(tab, ".fate") == "Aboard by 0:18"
  tab.click("All my days")
  expect text_of(tab, ".about small") == "1 tourist · par 1 self | 4 tourists · Not won yet"
  expect tab.count(css(".earned")) == 3
}

test "Show me has a lane for each self that's in the win, under its own number" {
  tab = open_with_days(two_days)
  click_through(tab, ["Play My day", "Queue at Health", "End this minute"])
  win_small_day(tab)
  expect standing(tab) == ("par 2 selves", 3)
  click_through(tab, ["Play as No. 1", "Erase No. 1", "Show me"])
  expect standing(tab) == ("par 1 self", 3) and text_of(tab, "dialog .numbers b") == "No. 2"
}

test "each of my days has its own recordings, Undo and Redo, apart from the week's" {
  tab = open_with_days(two_days)
  click_through(tab, ["Play Tuesday", "Go to Cleo", "Queue at Photo", "Undo"])
  open_day(tab, :tuesday)
  expect lane_of(tab, 1) == [] and tab.is_disabled("Undo")
  open_my_days(tab)
  tab.click("Play My day")
  expect lane_of(tab, 1) == [] and tab.is_disabled("Undo")
  open_my_days(tab)
  if each(true, false) { tab.reload() }
  click_through(tab, ["Play Tuesday", "Redo"])
  expect text_of(tab, ".served") == "C" and not tab.is_disabled("Undo")
}

test "two tabs on one of my days carry on from each other's recordings" {
  first = open_with_days(two_days)
  click_through(first, ["Play My day", "Go to Ada"])
  second = open_another_tab()
  click_through(second, ["Queue at Photo"])
  expect text_of(first, ".served") == "A" and first.is_disabled("Undo")
  click_through(first, ["Go to Ada"])
  expect standing(second) == ("par 1 self", 3)
}

test "a day is deleted only after asking, and then it's gone from every tab, with its steps" {
  first = open_with_days(two_days)
  click_through(first, ["Play My day", "Go to Ada"])
  second = open_another_tab()
  open_my_days(first)
  click_through(first, ["Delete My day", "Cancel"])
  expect text_of(second, ".passing") == "A" and first.stored(:local, "steps/mine/1/0") is not none
  click_through(first, ["Delete My day", "Delete"])
  for tab in [second, first] {
    expect text_of(tab, ".about b") == "Tuesday"
    tab.reload()
    expect text_of(tab, ".about b") == "Tuesday"
  }

  expect first.stored(:local, "steps/mine/1/0") is none
}
