import test_tabs { BrowserTab, css, wait }
import ../player { click_through, lane_of, open_game, see_ada_off, settle, text_of, win_monday }

with test_tabs

test "erasing a self leaves the others, starting over leaves none, and both can be undone" {
  tab = open_game()
  click_through(tab, ["Go to Ada", "End this minute", "Go to Bruno", "Erase No. 2"])
  expect text_of(tab, ".passing") == "A"
  tab.click("Start over")
  expect text_of(tab, ".passing") == "" and text_of(tab, ".guide") == "1"
  click_through(tab, ["Undo", "Undo"])
  expect text_of(tab, ".passing") == "A | B"
}

// The numbers beside the lanes, which of them is yours, and the time.
fn roll_call(tab: BrowserTab) -> (Text, Text, Text) {
  expect tab.count(css(".lane")) == tab.count(css(".numbers button"))
  (
    text_of(tab, ".numbers button"),
    text_of(tab, ".numbers [aria-pressed=true]"),
    text_of(tab, ".time"),
  )
}

test "removing a spare self earns the star at once, and is one step that outlasts a reload" {
  set_time_limit(120s)
  tab = open_game()
  click_through(tab, ["Queue at Health", "End this minute"])
  win_monday(tab)
  click_through(tab, ["Play as No. 1"])
  expect tab.count(css(".earned")) == 2
  lanes = [1, 2, 3].map(number => lane_of(tab, number))
  tab.type("Time", "20")
  tab.click("Remove No. 1")
  wait(5s)
  expect roll_call(tab) == ("No. 1 | No. 2", "No. 2", "0:20")
  expect lane_of(tab, 1).last() == "0:30–0:31: hand back Ada's papers"
  expect lane_of(tab, 2).last() == "0:50–0:51: hand back Bruno's papers"
  expect text_of(tab, ".fate") == "Aboard by 0:31 | Aboard by 0:51"
  expect text_of(tab, ".who small") == "Papers with No. 1 | Papers with No. 2"
  expect text_of(tab, ".guide.echo") == "1" and text_of(tab, ".guide:not(.echo)") == "2"
  expect tab.count(css(".verdict")) == 0 and tab.count(css(".earned")) == 3

  tab.click("Undo")
  expect roll_call(tab) == ("No. 1 | No. 2 | No. 3", "No. 1", "0:20")
  expect [1, 2, 3].map(number => lane_of(tab, number)) == lanes and tab.count(css(".earned")) == 3
  tab.click("Redo")
  expect roll_call(tab) == ("No. 1 | No. 2", "No. 2", "0:20")
  tab.reload()
  expect text_of(tab, ".numbers button") == "No. 1 | No. 2"
  tab.click("Undo")
  expect roll_call(tab) == ("No. 1 | No. 2 | No. 3", "No. 1", "0:20")
  click_through(tab, ["Redo", "Play it back"])
  expect text_of(tab, ".verdict") == "Monday took 2 selves, which is par."
}

test "a removal closes the gap that Erase left" {
  tab = open_game()
  for window in ["Health", "Customs", "Exit"] {
    click_through(tab, ["Queue at {window}", "End this minute"])
  }

  click_through(tab, ["Queue at Visa", "Play as No. 2", "Erase No. 2", "Play as No. 3"])
  expect text_of(tab, ".numbers button") == "No. 1 | No. 3 | No. 4"
  tab.click("Remove No. 3")
  expect text_of(tab, ".numbers button") == "No. 1 | No. 2"
  expect lane_of(tab, 1).last() == "0:04–0:08: take a turn at Health, with no papers"
  expect lane_of(tab, 2)[2].ends_with("take a turn at Visa, with no papers")
  click_through(tab, ["End this minute"])
  expect roll_call(tab) == ("No. 1 | No. 2 | No. 3", "No. 3", "0:00")
}

test "a flag gives the new numbers, and goes with the self who caused it" {
  tab = open_game()
  click_through(tab, ["Queue at Health", "End this minute", "Go to Ada", "Queue at Photo"])
  click_through(tab, ["End this minute", "Queue at Photo", "Play as No. 1", "Remove No. 1"])
  expect text_of(tab, ".flags li")
    == "0:09 No. 1 can't get Ada's papers stamped at Photo: No. 2 is ahead in line."
  tab.click("Remove No. 2")
  expect tab.count(css(".flags")) == 0
  expect lane_of(tab, 1).last() == "0:09–0:18: show Ada's papers at Photo"
}

test "a self that has recorded nothing can be removed, but not the only one" {
  tab = open_game()
  expect tab.is_disabled("Remove No. 1")
  click_through(tab, ["Go to Ada"])
  expect tab.is_disabled("Remove No. 1")
  click_through(tab, ["End this minute", "Remove No. 2"])
  expect roll_call(tab) == ("No. 1", "No. 1", "0:00") and tab.is_disabled("Remove No. 1")
  expect lane_of(tab, 1).last() == "0:03–0:04: collect Ada's papers"
  if each(false, true) {
    tab.reload()
    expect text_of(tab, ".numbers button") == "No. 1"
  }

  tab.click("Undo")
  expect roll_call(tab) == ("No. 1 | No. 2", "No. 2", "0:00") and lane_of(tab, 2) == []
}

test "a removal from a full hall leaves everyone's turn as it was, and makes room for one more" {
  set_time_limit(120s)
  tab = open_game()
  for _ in 0..8 { click_through(tab, ["Queue at Health", "End this minute"]) }
  click_through(tab, ["Play as No. 4", "Remove No. 4"])
  expect tab.count(css(".lane")) == 7 and tab.count(css(".flags")) == 0
  for (number, turn) in [(3, "0:12–0:16"), (4, "0:20–0:24"), (7, "0:32–0:36")] {
    expect lane_of(tab, number).last() == "{turn}: take a turn at Health, with no papers"
  }

  click_through(tab, ["End this minute"])
  expect roll_call(tab).1 == "No. 8" and lane_of(tab, 8) == []
}

test "Remove is disabled between minutes, and while the winning errand plays out" {
  tab = open_game()
  see_ada_off(tab)
  click_through(tab, ["End this minute", "Go to Bruno", "Queue at Photo", "Queue at Passport"])
  tab.click("Queue at Visa")
  expect not tab.is_disabled("Remove No. 2")
  settle(tab)
  tab.click(each("End this minute", "Go to Bruno"))
  expect tab.is_disabled("Remove No. 2")
}

test "a double click removes only one self" {
  tab = open_game()
  click_through(tab, ["Go to Ada", "End this minute", "Go to Bruno", "End this minute"])
  tab.double_click("Remove No. 3")
  expect text_of(tab, ".numbers button") == "No. 1 | No. 2"
}
