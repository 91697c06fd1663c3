import test_tabs { BrowserTab, css, open_tab, wait }
import ../game/progress { Progress }
import ../game/samples { full_solution }
import ../player {
  click_solution, click_through, open_day, open_game, open_save, reach_mondays_finale, text_of,
}

with test_tabs

fn win(tab: BrowserTab, day: Day) {
  open_day(tab, day)
  click_solution(tab, day)
}

test "only someone who hasn't played yet is welcomed" {
  tab = open_tab("/")
  tab.reload()
  tab.click("Get in line")
  tab.click("Go to Ada")
  tab.reload()
  expect not tab.is_visible("Get in line") and text_of(tab, ".time") == "0:04"
}

test "every day can be won by clicking" {
  set_time_limit(120s)
  day = each(Day.all)
  tab = open_game()
  win(tab, day)
  expect text_of(tab, ".verdict") == "{day.title} took {day.par} selves, which is par."
  expect tab.count(css("[aria-selected=true] .earned")) == 3
}

test "a win plays back with every self in full color, and leads on to the next day" {
  tab = open_game()
  win(tab, :monday)
  expect text_of(tab, ".figures") == "5 stamps · 0 handovers · 9 s in line behind yourself"
  expect tab.count(css(".guide:not(.echo)")) == 2 and tab.count(css(".passenger")) == 0
  wait(19s)
  expect tab.count(css(".passenger")) == 2
  tab.click("Keep tinkering")
  expect text_of(tab, ".fate") == "Aboard by 0:31 | Aboard by 0:51"
  click_through(tab, ["Play it back", "On to Tuesday"])
  tab.reload()
  expect tab.is_visible("No cutting in") and tab.count(css(".earned")) == 3
}

test "handing papers to a place-holder and taking them back is two handovers" {
  tab = open_game()
  win(tab, :wednesday)
  expect text_of(tab, ".figures") == "4 stamps · 2 handovers · 0 s in line behind yourself"
}

test "a wasted self costs a star, and erasing it wins the star back" {
  tab = open_game()
  click_through(tab, ["Queue at Exit", "End this minute"])
  reach_mondays_finale(tab)
  expect text_of(tab, ".verdict") == "Monday took 3 selves, and it can be done with 2."
  expect tab.count(css(".seal .earned")) == 2
  click_through(tab, ["Keep tinkering", "Play as No. 1", "Erase No. 1", "Play it back"])
  expect tab.count(css(".seal .earned")) == 3 and tab.count(css(".guide")) == 2
}

test "Sunday's finale points to My days" {
  var saved = Progress {}
  saved.note(Game(:sunday, full_solution(:sunday), 0))
  tab = open_save(saved)
  click_through(tab, ["Play it back", "On to My days"])
  expect text_of(tab, "[aria-selected=true]") == "My days" and tab.count(css(".my-days")) == 1
}
