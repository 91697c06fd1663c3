import test_tabs { css, open_tab, wait }
import ../player { open_day, open_game, settle, text_of }

with test_tabs

test "Monday can be won with the keys alone" {
  tab = open_game()
  for key in ["t", "1", "3", "t", "e", "t", "1", "3", "5", "t"] {
    tab.press(key)
    settle(tab)
  }

  expect text_of(tab, ".verdict") == "Monday took 2 selves, which is par."
}

test "keys move the clock, press what has the focus, and undo" {
  tab = open_game()
  for key in ["q", "w", "w", "w", "q"] { tab.press(key) }
  expect text_of(tab, ".time") == "0:02"
  tab.press_in("Go to Bruno", "enter")
  settle(tab)
  expect text_of(tab, ".time") == "0:06"
  tab.press("ctrl+z")
  expect text_of(tab, ".time") == "0:02"
}

test "Redo is listed with the keys" {
  tab = open_game()
  tab.click("How to play")
  expect tab.texts(css("dialog dt")).last() == "Redo"
  expect tab.texts(css("dialog dd")).last() == "Ctrl Shift Z"
}

test "the help says how Erase and Remove differ" {
  tab = open_game()
  tab.click("How to play")
  expect tab.texts(css("dialog li")).has(
    "Erase wipes your recording, and every self keeps its number. Remove takes you out altogether, and the others are numbered from 1."
  )
}

test "going back a second in the middle of a long errand doesn't skip to its end" {
  tab = open_game()
  open_day(tab, :wednesday)
  tab.press("5")
  wait(500ms)
  expect text_of(tab, ".time") == "0:11"
  tab.press("q")
  expect text_of(tab, ".time") == "0:10"
}

test "whatever the clock is doing, going back stops it a second before the time that it shows" {
  tab = open_game()
  for key in each("w w", "r", "t", "t 1 3").words() { tab.press(key) }
  wait(each(500ms, 1250ms))
  shown = tab.value("Time").to_int() else panic("a slider holds a number")
  tab.press("q")
  wait(1s)
  expect tab.value("Time") == "{max(0, shown - 1)}"
}

test "keys do nothing behind the welcome or the help" {
  tab = open_tab("/")
  tab.press("1")
  tab.click("Get in line")
  tab.click("How to play")
  tab.press("1")
  tab.click("Close")
  expect tab.is_disabled("Undo")
}

test "watching a solution wins nothing, and leaves your own tapes alone" {
  tab = open_game()
  tab.click("Go to Bruno")
  tab.click("Show me")
  wait(19s)
  expect tab.count(css("dialog .passenger")) == 2
  expect text_of(tab, "dialog .served") == "A | A | B | B | B"
  tab.press("escape")
  expect text_of(tab, ".passing") == "B" and tab.count(css(".earned")) == 0
}
