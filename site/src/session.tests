import test_tabs
import ./player { click_through, open_game, text_of }

with test_tabs

test "a tab that was left open doesn't wipe out what has been recorded in another" {
  (left_open, other) = (open_game(), open_game())
  click_through(left_open, ["Go to Ada", "End this minute"])
  other.reload()
  click_through(other, ["Go to Bruno"])
  left_open.click("Play as No. 1")
  other.reload()
  expect text_of(other, ".passing") == "A | B"
}
