// What the page tests do over and over.
import json
import test_tabs { BrowserTab, css, open_blank_tab, open_tab, role, wait }
import ./game/days { Day }
import ./game/design { Design }
import ./game/my_days { MyDays }
import ./game/progress { Progress }
import ./game/solutions { script }

pub fn open_game() -> BrowserTab {
  tab = open_tab("/")
  tab.set_frame_rate(4)

  // Sound would move the test to Chromium, which is slower than the simulated browser.
  if tab.is_visible("Turn sound off") { tab.click("Turn sound off") }
  tab.click("Get in line")
  tab
}

// Loads the page in a blank tab, with the sound off and few frames, as `open_game` has it.
pub fn load(tab: BrowserTab, address: Str) {
  tab.store(:local, "sound", "false")
  tab.visit(address)
  tab.set_frame_rate(4)
}

// Opens the game in a browser that has only this saved.
fn open_with(key: Str, text: Str) -> BrowserTab {
  tab = open_blank_tab()
  tab.store(:local, key, text)
  load(tab, "/")
  tab
}

pub fn open_save(week: Progress) -> BrowserTab { open_with("progress", json.encode(week)) }

// Opens the game at My days, which has just these.
pub fn open_with_days(designs: [Design]) -> BrowserTab {
  var mine = MyDays()
  for design in designs { _ = mine.add(design) }
  tab = open_with("my_days", json.encode(mine))
  open_my_days(tab)
  tab
}

// It shares its storage with the others in this browser.
pub fn open_another_tab() -> BrowserTab {
  tab = open_tab("/")
  tab.set_frame_rate(4)
  tab
}

pub fn open_my_days(tab: BrowserTab) { tab.click(role(:tab, "My days")) }

pub fn make_small_day(tab: BrowserTab) {
  open_my_days(tab)
  click_through(tab, ["New day", "Save"])
}

pub fn win_small_day(tab: BrowserTab) {
  click_through(tab, ["Go to Ada", "Queue at Photo", "Go to Ada", "Keep tinkering"])
}

// What one of my days says of its par, and how many stars it has.
pub fn standing(tab: BrowserTab) -> (Text, Int) {
  (text_of(tab, ".dateline"), tab.count(css(".briefing .earned")))
}

pub fn saved_progress(tab: BrowserTab) -> Progress {
  json.decode<Progress>(tab.stored(:local, "progress") else "")
}

pub fn saved_my_days(tab: BrowserTab) -> MyDays {
  json.decode<MyDays>(tab.stored(:local, "my_days") else "")
}

// Waits until the clock has stopped.
pub fn settle(tab: BrowserTab) {
  while tab.is_visible("Pause") { wait(1s) }
}

pub fn click_through(tab: BrowserTab, labels: [Str]) {
  for label in labels {
    tab.click(label)
    settle(tab)
  }
}

// Clicks Undo or Redo until it's disabled, and returns how many times it worked.
pub fn use_up(tab: BrowserTab, button: Str) -> Int {
  var clicks = 0
  while not tab.is_disabled(button) {
    tab.click(button)
    clicks += 1
  }

  clicks
}

pub fn text_of(tab: BrowserTab, selector: Str) -> Text { tab.texts(css(selector)).join(" | ") }

pub fn lane_of(tab: BrowserTab, number: Int) -> List<Text> {
  stretches = ".lane[data-number='{number}'] [role=img]"
  List.filled_by(
    tab.count(css(stretches)),
    i => tab.attribute(css("{stretches}:nth-child({i + 1})"), "aria-label") else "",
  )
}

// These are the two selves' parts in winning Monday.
pub fn see_ada_off(tab: BrowserTab) {
  click_through(tab, ["Go to Ada", "Queue at Photo", "Queue at Passport", "Go to Ada"])
}

pub fn see_bruno_off(tab: BrowserTab) {
  click_through(tab, ["Go to Bruno", "Queue at Photo", "Queue at Passport", "Queue at Visa"])
  click_through(tab, ["Go to Bruno"])
}

pub fn reach_mondays_finale(tab: BrowserTab) {
  see_ada_off(tab)
  click_through(tab, ["End this minute"])
  see_bruno_off(tab)
}

pub fn win_monday(tab: BrowserTab) {
  reach_mondays_finale(tab)
  click_through(tab, ["Keep tinkering"])
}

pub fn click_solution(tab: BrowserTab, day: Day) {
  for who, moves in script(day) {
    if who > 0 { click_through(tab, ["End this minute"]) }
    for move in moves {
      match move {
        :visit(tourist) => click_through(tab, ["Go to {day.level().tourists[tourist].name}"])
        :queue(window) => click_through(tab, ["Queue at {window.title}"])
        :meet(other) => click_through(tab, ["Pass papers with No. {other + 1}"])
        :wait_until(second) => tab.type("Time", "{second}")
      }
    }
  }
}

pub fn open_day(tab: BrowserTab, day: Day) {
  tab.click(css("[role=tab]:nth-child({Int(day) + 1})"))
}
