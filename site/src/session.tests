import json
import random
import test_tabs
import test_tabs { BrowserTab }
import ./player { click_through, open_game, text_of }

with test_tabs

test "a tab that was left open doesn't wipe out what has been recorded in another" {
  (left_open, other) = (open_game(), open_game())
  click_through(left_open, ["Go to Ada", "End this minute"])
  other.reload()
  click_through(other, ["Go to Bruno"])
  left_open.click("Play as No. 1")
  other.reload()
  expect text_of(other, ".passing") == "A | B"
}

test "a game outlasts a save that's cleared or spoiled from outside" {
  tab = open_game()
  click_through(tab, ["Go to Ada"])
  misfit = `{"records":[{"day":"monday","tapes":[],"you":0}]}`
  tab.store(:local, "progress", each("\{}", "nonsense", misfit))
  expect text_of(tab, ".passing") == "A" and not tab.is_disabled("Undo")
}

test "what there was no room to save outlasts another tab's save of a different day" {
  (full, other) = (open_game(), open_game())
  full.set_storage_full(true)
  click_through(full, ["Go to Ada"])
  full.set_storage_full(false)
  player.open_day(other, :tuesday)
  click_through(other, ["Go to Cleo"])
  expect text_of(full, ".passing") == "A"
}

type Step = take_a_turn | end_minute | undo | change_day | reload

const two_days = [Day.monday, :tuesday]

fn turns_saved(tab: BrowserTab, day: Day) -> Int {
  saved = json.decode<Progress>(tab.stored(:local, "progress") else "")
  saved.game(day).tapes.sum(tape => tape.actions.count(action => action is :step_up(_, _)))
}

test "whatever two tabs do, a turn stays saved until the tab that took it undoes it" {
  set_time_limit(120s)
  var dice = random.new(each(0..10))
  tabs = [open_game(), open_game()]
  var day_of = [0, 0], turns = [0, 0]

  // For each tab, how many turns each of its Undos would go back to.
  var undos = [List<Int>(), List<Int>()]
  for _ in 0..16 {
    here = dice.below(2)
    (there, tab, day) = (1 - here, tabs[here], day_of[here])
    before = turns[day]
    match Step.all[dice.below(Step.all.size)] {
      :take_a_turn => {
        click_through(tab, ["Queue at Exit"])
        undos[here].push(before)
        turns[day] += 1
      }
      :end_minute => {
        click_through(tab, ["End this minute"])
        undos[here].push(before)
      }
      :undo => {
        tab.press("ctrl+z")
        turns[day] = undos[here].pop() else before
      }
      :change_day => {
        day_of[here] = 1 - day
        player.open_day(tab, two_days[1 - day])
        undos[here].clear()
      }
      :reload => {
        tab.reload()
        player.open_day(tab, two_days[day])
        if tab.is_visible("Get in line") { tab.click("Get in line") }
        undos[here].clear()
      }
    }

    if turns[day] != before and day_of[there] == day { undos[there].clear() }
    expect two_days.map(saved_day => turns_saved(tab, saved_day)) == turns
  }
}
