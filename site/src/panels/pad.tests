import test_tabs { css }
import ../player { click_through, open_day, open_game, text_of }

with test_tabs

test "on a phone the page fits, and the buttons under the hall run errands" {
  tab = open_game()
  tab.resize(360, 740)
  open_day(tab, :wednesday)
  expect text_of(tab, ".pad .window.stamp-visa small")
    == "6 s | needs Passport | join by 0:10 | opens 0:34"
  click_through(tab, [
    css(".pad .window.stamp-visa"),
    "End this minute",
    css(".pad .owner", text: "Greta"),
    css(".pad .other-self"),
  ])
  expect text_of(tab, ".who small") == "Papers with No. 1 | Arrives at 0:15"
  open_day(tab, :sunday)
  expect not tab.overflows_horizontally(css("html"))
}
