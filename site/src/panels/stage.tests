import test_tabs { BrowserTab, css }
import ../game/days { Day }
import ../game/design { Design }
import ../player {
  click_through, open_day, open_game, open_with_days, see_ada_off, settle, text_of, win_monday,
}

with test_tabs

fn transform_of(tab: BrowserTab, target: Str) -> Text { tab.attribute(target, "transform") else "" }

// No. 2 gets into the Visa line ahead of No. 1, and No. 3 hands it Greta's papers.
fn open_crowded_line() -> BrowserTab {
  tab = open_game()
  open_day(tab, :wednesday)
  click_through(tab, ["Wait 1 s", "Queue at Visa", "End this minute"])
  click_through(tab, ["Queue at Visa", "End this minute"])
  click_through(tab, ["Go to Greta", "Pass papers with No. 2"])
  tab
}

test "a line is drawn in order of arrival, and papers in their holder's hand" {
  tab = open_crowded_line()
  tab.type("Time", "20")
  expect transform_of(tab, css(".member[data-number='2']")) == "translate(900 346)"
  expect transform_of(tab, css(".member[data-number='1']")) == "translate(870 408.5)"
  expect transform_of(tab, css(".papers", text: "G")) == "translate(926 316)"
  expect transform_of(tab, css(".dial .hand")) == "rotate(120)"
}

test "a flag goes up over a self at the second when its action fails" {
  tab = open_crowded_line()
  tab.type("Time", "33")
  expect tab.count(css(".pennant")) == 0
  tab.type("Time", "34")
  expect tab.count(css(".member[data-number='1'] .pennant")) == 1
}

test "the reason for a refusal stays under the hall after the click" {
  tab = open_game()
  click_through(tab, ["Go to Ada"])
  tab.hover("Go to Bruno")
  tab.click("Go to Bruno")
  expect text_of(tab, ".advice.trouble")
    == "You can't collect Bruno's papers: No. 1 is already carrying Ada's papers."
}

test "the forecast of a handover goes when Undo makes you that self" {
  tab = open_game()
  click_through(tab, ["Go to Ada", "End this minute"])
  tab.hover("Pass papers with No. 1")
  tab.press("ctrl+z")
  tab.hover("Undo")
  expect text_of(tab, ".advice") == "Click the Photo window to get Ada's papers stamped."
}

test "nothing is forecast once the pointer and the focus have left the hall" {
  set_time_limit(120s)
  tab = open_game()
  win_monday(tab)
  target = each("Queue at Exit", "Go to Ada", "Pass papers with No. 1")
  if each(true, false) { tab.hover(target) } else { tab.focus(target) }

  // The finale takes the whole hall away, and Undo can take a self.
  (keys, expected) =
    each(("e ctrl+z", "That's every stamp."), ("ctrl+z ".repeat(6), "One is aboard,"))
  for key in keys.words() {
    tab.press(key)
    settle(tab)
  }

  tab.hover("Show me")
  tab.focus("Show me")
  expect text_of(tab, ".advice").starts_with(expected) and tab.count(css(".route, .proposal")) == 0
}

test "on Friday, the advice says to take Kofi's papers back for as long as that clears the flag" {
  tab = open_game()
  open_day(tab, :friday)
  click_through(tab, ["Queue at Visa", "Queue at Exit", "End this minute", "Go to Kofi"])
  click_through(tab, ["Queue at Photo", "Queue at Passport", "Pass papers with No. 1"])
  trouble = "At 0:49, No. 1 can't get the papers in its hand stamped at Exit: they need the Customs stamp first."
  expect text_of(tab, ".time") == "0:22"
  expect text_of(tab, ".advice") == "{trouble} Click that self to take the papers."
  tab.type("Time", "55")
  expect text_of(tab, ".advice") == trouble and tab.count(css(".flags")) == 1
  tab.type("Time", "22")
  click_through(tab, ["Pass papers with No. 1"])
  expect tab.count(css(".flags")) == 0
}

test "the YOU tag leaves a shut line's notice in sight" {
  set_time_limit(120s)
  tab = open_game()
  open_day(tab, :friday)
  click_through(tab, ["Queue at Visa", "Queue at Exit", "End this minute", "Go to Kofi"])
  click_through(tab, ["Queue at Photo", "Queue at Passport", "Pass papers with No. 1"])
  expect text_of(tab, ".time") == "0:22"
  notice = tab.bounding_box(css(".notice.shut"))
  expect not tab.bounding_box(css(".you-marker")).overlaps(notice)
}

test "the longest names keep clear of each other, and fit a phone" {
  set_time_limit(120s)
  var day = Design.remix(:sunday)
  for i, letter in ["W", "M", "李", "Ж", "😀", "Q", "O", "ш"] {
    day.level.tourists[i].name = letter.repeat(10)
  }

  tab = open_with_days([day])
  tab.click("Play Sunday")
  names = tab.bounding_boxes(css(".name"))
  for i in 1..8 { expect not names[i].overlaps(names[i - 1]) }
  tab.resize(360, 740)
  expect not tab.overflows_horizontally(css("html, .pad button"))
}

// Runs these errands, and then looks at one second as No. 1.
fn advice_to_first(day: Day, labels: [Str], second: Int) -> Text {
  tab = open_game()
  open_day(tab, day)
  click_through(tab, labels)
  tab.click("Play as No. 1")
  tab.type("Time", "{second}")
  text_of(tab, ".advice")
}

test "as another self takes my papers, the advice doesn't say that there's no time" {
  errands = [
    "Go to Ada",
    "Queue at Photo",
    "Queue at Passport",
    "End this minute",
    "Pass papers with No. 1",
    "Go to Ada",
  ]
  expect advice_to_first(:monday, errands, 28) == "No. 2 takes Ada's papers from you at 0:28."
}

test "as another self takes my papers, the advice doesn't send me to get them stamped" {
  errands = [
    "Go to Ada",
    "Queue at Photo",
    "End this minute",
    "Pass papers with No. 1",
    "Queue at Passport",
    "Go to Ada",
  ]
  expect advice_to_first(:monday, errands, 18) == "No. 2 takes Ada's papers from you at 0:18."
}

test "as another self brings me papers, the advice is about those, and not its next" {
  errands = [
    "Queue at Health",
    "End this minute",
    "Go to Greta",
    "Pass papers with No. 1",
    "Go to Hiro",
  ]
  expect advice_to_first(:wednesday, errands, 8)
    == "Click the Photo window to get Greta's papers stamped."
}

test "the advice says when there's no time for a stamp, and what an earlier errand would replace" {
  set_time_limit(120s)
  tab = open_game()
  see_ada_off(tab)
  click_through(tab, ["Go to Bruno", "Queue at Photo", "Queue at Passport"])
  expect text_of(tab, ".time") == "0:57"
  expect text_of(tab, ".advice")
    == "There's no time for another stamp. Undo, and leave Bruno to your next self."
  tab.type("Time", "10")
  tab.hover("Queue at Health")
  expect text_of(tab, ".advice")
    == "You'll get Ada's papers stamped at Health, from 0:20 to 0:24. That replaces the rest of your minute."
}

test "the advice says when the hall has no room for another self" {
  set_time_limit(120s)
  tab = open_game()
  for _ in 0..7 { click_through(tab, ["Queue at Health", "End this minute"]) }
  click_through(tab, ["Queue at Health"])
  expect text_of(tab, ".time") == "0:36"
  expect text_of(tab, ".advice")
    == "The hall has no room for more of you. Click a number on the timeline to change what that self does."
}

test "a flag stops a win, though everyone is aboard, and the advice says so as the train leaves" {
  set_time_limit(120s)
  tab = open_game()
  player.make_small_day(tab)
  click_through(tab, ["Queue at Health", "End this minute", "Go to Ada", "Pass papers with No. 1"])
  click_through(tab, ["Play as No. 1", "Remove No. 1"])
  expect text_of(tab, ".time") == "0:09"
  click_through(tab, ["Queue at Photo", "Go to Ada"])
  expect text_of(tab, ".fate") == "Aboard by 0:20" and text_of(tab, ".flags li b") == "0:08"
  expect player.standing(tab) == ("Not won yet", 0)
  tab.click("End this minute")
  expect text_of(tab, ".advice") == "Everyone is aboard, but a flag is still up."
}
