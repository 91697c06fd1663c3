import test_tabs { BrowserTab, css }
import ./game/design { Design }
import ./player {
  click_through, lane_of, open_day, open_game, open_my_days, open_with_days, standing, text_of,
  win_monday, win_small_day,
}

with test_tabs

// Changes the first `from` that comes after `mark` in a saved text, and loads the page.
fn spoil(tab: BrowserTab, key: Str, mark: Str, from: Str, to: Str) {
  text = tab.stored(:local, key) else panic("it has been saved")
  (head, some(rest)) = text.cut_text(mark) else panic("the mark is there")
  (middle, some(tail)) = rest.cut_text(from) else panic("so is what's to be changed")
  tab.store(:local, key, "{head}{mark}{middle}{to}{tail}")
  tab.reload()
}

fn make_day(tab: BrowserTab, title: Str) {
  open_my_days(tab)
  tab.click("New day")
  tab.type("Title", title)
  tab.click("Save")
}

fn is_won(tab: BrowserTab, title: Str) -> Bool {
  open_my_days(tab)
  tab.click("Play {title}")
  standing(tab) == ("par 1 self", 3) and text_of(tab, ".fate") == "Aboard by 0:18"
}

test "one of my days that's spoiled doesn't take another with it, then or at the next save" {
  set_time_limit(120s)
  tab = open_game()
  for title in ["First", "Second"] {
    make_day(tab, title)
    win_small_day(tab)
  }

  (from, to) = each((`"takes":4`, `"takes":0`), (`"best":1`, `"best":0`), (`"wait"`, `"wiat"`))
  spoil(tab, "my_days", "First", from, to)
  open_my_days(tab)
  expect text_of(tab, ".about b") == "Second" and is_won(tab, "Second")
  make_day(tab, "Third")
  tab.reload()
  expect is_won(tab, "Second") and not tab.is_disabled("Undo")
}

test "a spoiled Tuesday starts afresh, and Monday is as it was" {
  set_time_limit(120s)
  tab = open_game()
  win_monday(tab)
  open_day(tab, :tuesday)
  click_through(tab, ["Go to Cleo"])
  spoil(tab, "progress", `"day":"tuesday"`, `"walk"`, `"wlak"`)
  expect tab.count(css(".week .earned")) == 3
  expect text_of(tab, ".dateline") == "Tuesday · par 2 selves" and lane_of(tab, 1) == []
  open_day(tab, :monday)
  expect text_of(tab, ".fate") == "Aboard by 0:31 | Aboard by 0:51" and tab.count(css(".lane")) == 2
}

test "a Tuesday that's renamed Monday starts afresh, and Monday keeps its win" {
  set_time_limit(120s)
  tab = open_game()
  win_monday(tab)
  open_day(tab, :tuesday)
  click_through(tab, ["Go to Cleo"])
  spoil(tab, "progress", `"records"`, `"day":"tuesday"`, `"day":"monday"`)
  expect text_of(tab, ".dateline") == "Tuesday · par 2 selves" and lane_of(tab, 1) == []
  open_day(tab, :monday)
  expect tab.count(css("[aria-selected=true] .earned")) == 3
  expect text_of(tab, ".fate") == "Aboard by 0:31 | Aboard by 0:51"
}

// A page reads JSON with the browser's parser, which the tests of the readers don't use.
test "nor does a day whose id is another's, or whose JSON is odd, cost another in the page" {
  set_time_limit(120s)
  tab = open_with_days(["First", "Second"].map(title => Design { ..Design.starter(), title }))
  tab.click("Play Second")
  win_small_day(tab)
  (from, to) = each(
    ("[1,", "[2,"),
    ("[1,", `["one",`),
    (`"you":0`, `"you":0,"you":1`),
    (`"you":0`, `"you":9223372036854775807`),
    (`"takes":4`, `"takes":1e400`),
    (`"First"`, `"\ud83d"`),
    (`"First"`, "[".repeat(5000) + "]".repeat(5000)),
  )
  spoil(tab, "my_days", `"days":[`, from, to)
  expect is_won(tab, "Second")
}
