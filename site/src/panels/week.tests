import test_tabs { css, wait }
import ../player { click_through, lane_of, open_day, open_game, see_ada_off, text_of }

with test_tabs

test "a day shows its own par, hours and arrivals, and they change with the clock" {
  tab = open_game()
  open_day(tab, :wednesday)
  expect text_of(tab, ".dateline") == "Wednesday · par 2 selves"
  expect text_of(tab, ".takes") == "4 s | 4 s | 4 s | 4 s | 6 s | 4 s"
  tab.type("Time", "10")
  expect text_of(tab, ".stamp-visa .notice text") == "Join by | 0:10"
  tab.type("Time", "11")
  expect text_of(tab, ".notice text") == "Line shut | 0:10"
  expect text_of(tab, ".shutter") == "Opens 0:34" and text_of(tab, ".due") == "0:15"
  expect text_of(tab, ".who small") == "Waiting, with papers | Arrives at 0:15"
  tab.type("Time", "34")
  expect tab.count(css(".shutter")) == 0 and tab.count(css(".due")) == 0
}

test "a line that shuts early can be joined in its last second, and not in the next" {
  (day, window, start, joins, turn) = each(
    (Day.wednesday, "Visa", 4, "0:10", "0:34"),
    (Day.friday, "Visa", 2, "0:08", "0:26"),
    (Day.friday, "Exit", 26, "0:33", "0:49"),
    (Day.saturday, "Visa", 19, "0:25", "0:39"),
  )
  tab = open_game()
  open_day(tab, day)
  tab.type("Time", "{start + 1}")
  tab.click("Queue at {window}")
  expect tab.has_text(
    css(".toast"),
    "You can't join the {window} line: it has to be joined by {joins}.",
  )
  expect lane_of(tab, 1) == []
  tab.type("Time", "{start}")
  tab.click("Queue at {window}")
  expect lane_of(tab, 1)[1] == "{joins}–{turn}: wait in the {window} line"
  expect lane_of(tab, 1)[2].starts_with(turn)
}

test "each day's tapes are kept through a change of day in mid-errand, and a reload" {
  tab = open_game()
  see_ada_off(tab)
  click_through(tab, ["End this minute"])
  tab.click("Go to Bruno")
  open_day(tab, :tuesday)
  wait(5s)
  expect text_of(tab, ".time") == "0:00" and tab.is_disabled("Undo")
  tab.reload()
  expect tab.is_visible("No cutting in")
  open_day(tab, :monday)
  expect text_of(tab, ".time") == "0:04" and text_of(tab, ".guide:not(.echo)") == "2"
  expect text_of(tab, ".fate") == "Aboard by 0:31 | Needs you"
}

test "two tabs on different days don't lose each other's work" {
  (first, second) = (open_game(), open_game())
  open_day(second, :tuesday)
  first.click("Go to Ada")
  second.click("Go to Cleo")
  first.reload()
  expect text_of(first, ".passing") == "C"
  open_day(first, :monday)
  expect text_of(first, ".passing") == "A"
}
