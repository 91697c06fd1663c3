import test_tabs { css, wait }
import ./game/design { Design }
import ./player { click_through, open_day, open_game, see_ada_off, settle, text_of }

with test_tabs

test "each window's sign says which stamps it needs" {
  tab = open_game()
  expect tab.texts(css(".sign .title"))
    == ["Photo", "Health", "Passport", "Customs", "Visa", "Exit"]
  expect tab.texts(css(".sign .needs")) == [
    "needs no stamp",
    "needs no stamp",
    "needs Photo",
    "needs Health",
    "needs Passport",
    "needs Customs + Visa",
  ]
}

test "Monday is won just as README.md shows" {
  set_time_limit(120s)
  tab = open_game()
  clicks = [
    ("Go to Ada", "0:04"),
    ("Queue at Photo", "0:18"),
    ("Queue at Passport", "0:28"),
    ("Go to Ada", "0:31"),
    ("End this minute", "0:00"),
    ("Go to Bruno", "0:04"),
    ("Queue at Photo", "0:27"),
    ("Queue at Passport", "0:37"),
    ("Queue at Visa", "0:47"),
  ]
  for (label, time) in clicks {
    click_through(tab, [label])
    expect text_of(tab, ".time") == time
  }

  click_through(tab, ["Go to Bruno"])
  expect text_of(tab, ".verdict") == "Monday took 2 selves, which is par."
  expect tab.count(css(".seal .earned")) == 3
}

test "the clock waits while you think, and runs while you work" {
  tab = open_game()
  wait(2m)
  expect text_of(tab, ".reading p") == "0:00 | Train leaves in 60 s"
  click_through(tab, ["Go to Ada", "Wait 1 s", "Queue at Photo"])
  expect text_of(tab, ".reading p") == "0:19 | Train leaves in 41 s"
  expect tab.count(css(".booklet .given")) == 1
    and tab.count(css(".name-tag .given.stamp-photo")) == 1
}

test "a tourist with every stamp goes from the platform to a window of the train" {
  tab = open_game()
  expect tab.count(css(".tourist")) == 2 and text_of(tab, ".booklet") == "A | B"
  see_ada_off(tab)
  expect tab.count(css(".tourist")) == 1 and text_of(tab, ".booklet") == "B"
  expect tab.attribute(css(".passenger"), "transform") == "translate(540 624)"
}

test "when the minute begins again, your earlier self repeats what you did" {
  tab = open_game()
  see_ada_off(tab)
  click_through(tab, ["End this minute"])
  expect text_of(tab, ".time") == "0:00" and tab.count(css(".passenger")) == 0
  expect text_of(tab, ".guide.echo") == "1" and text_of(tab, ".guide:not(.echo)") == "2"
  tab.click("Run")
  wait(17s)
  tab.click("Pause")
  expect tab.count(css(".passenger")) == 1
}

test "pointing at an errand says what would come of it, and a refused one takes no time" {
  tab = open_game()
  click_through(tab, ["Go to Ada"])
  tab.hover("Queue at Photo")
  expect text_of(tab, ".advice") == "You'll get Ada's papers stamped at Photo, from 0:09 to 0:18."
  click_through(tab, ["Queue at Passport"])
  expect tab.has_text(css(".toast"), "they need the Photo stamp first.")
  expect text_of(tab, ".time") == "0:04"
}

test "a double click doesn't hand the papers straight back" {
  tab = open_game()
  tab.double_click("Go to Ada")
  settle(tab)
  expect text_of(tab, ".time") == "0:04"
}

test "Undo takes back an errand, even in the middle of it" {
  tab = open_game()
  expect tab.is_disabled("Undo")
  click_through(tab, ["Go to Ada"])
  tab.click("Queue at Photo")
  wait(1s)
  tab.click("Undo")
  wait(5s)
  expect text_of(tab, ".time") == "0:04"
}

test "Redo goes back to the second that the clock showed, and stops it there" {
  tab = open_game()
  open_day(tab, :wednesday)
  expect tab.is_disabled("Redo")
  tab.click("Queue at Visa")
  wait(500ms)
  expect text_of(tab, ".time") == "0:11"
  tab.click("Undo")
  expect text_of(tab, ".time") == "0:00" and tab.count(css(".served")) == 0
  if each(true, false) { tab.click("Redo") } else { tab.press("ctrl+shift+z") }
  wait(5s)
  expect text_of(tab, ".time") == "0:11" and tab.count(css(".served")) == 1
  expect tab.is_disabled("Redo") and not tab.is_disabled("Undo")
}

test "Redo outlasts a move of the clock, a change of self and a refusal, but not a new step" {
  tab = open_game()
  click_through(tab, ["Go to Ada", "End this minute", "Go to Bruno", "Undo"])
  click_through(tab, ["Go to Ada", "Play as No. 1", "Wait 1 s"])
  expect tab.has_text(css(".toast"), "No. 1 has them.") and not tab.is_disabled("Redo")
  tab.click(each("Queue at Photo", "Erase No. 1", "Start over", "End this minute"))
  expect tab.is_disabled("Redo")
}

test "sound stays off after a reload, and a minute plays through with it on" {
  set_time_limit(120s)
  tab = open_game()
  tab.reload()
  click_through(tab, ["Turn sound on", "Get in line"])
  see_ada_off(tab)
  click_through(tab, ["End this minute"])
  expect text_of(tab, ".guide.echo") == "1"
}

test "clicking about at random breaks nothing" {
  set_time_limit(120s)
  tab = open_game()
  open_day(tab, each(:wednesday, :sunday))
  tab.run_random_steps(60)
}

test "clicking about at random among my days, or in the editor, breaks nothing" {
  set_time_limit(120s)
  tab = player.open_with_days([Design.starter(), Design.remix(:friday)])
  tab.click(each("Play My day", "Edit Friday"))
  tab.run_random_steps(60)
}
