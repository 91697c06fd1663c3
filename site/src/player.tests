// What the page tests do over and over.
import json
import test_tabs { BrowserTab, css, open_blank_tab, open_tab, role, wait }
import ./game/days { Day }
import ./game/design { Design }
import ./game/my_days { MyDays }
import ./game/progress { Progress }

pub fn open_game() -> BrowserTab {
  tab = open_tab("/")
  tab.set_frame_rate(4)

  // Sound would move the test to Chromium, which is slower than the simulated browser.
  if tab.is_visible("Turn sound off") { tab.click("Turn sound off") }
  tab.click("Get in line")
  tab
}

// Opens the game in a browser that has only this saved.
pub fn open_save(progress: Progress) -> BrowserTab {
  tab = open_blank_tab()
  tab.store(:local, "sound", "false")
  tab.store(:local, "progress", json.encode(progress))
  tab.visit("/")
  tab.set_frame_rate(4)
  tab
}

// Opens the game at My days, in a browser that has just these.
pub fn open_with_days(designs: [Design]) -> BrowserTab {
  var mine = MyDays()
  for design in designs { _ = mine.add(design) }
  tab = open_blank_tab()
  tab.store(:local, "sound", "false")
  tab.store(:local, "my_days", json.encode(mine))
  tab.visit("/")
  tab.set_frame_rate(4)
  open_my_days(tab)
  tab
}

// It shares its storage with the others in this browser.
pub fn open_another_tab() -> BrowserTab {
  tab = open_tab("/")
  tab.set_frame_rate(4)
  tab
}

pub fn open_my_days(tab: BrowserTab) { tab.click(role(:tab, "My days")) }

pub fn make_small_day(tab: BrowserTab) {
  open_my_days(tab)
  click_through(tab, ["New day", "Save"])
}

pub fn win_small_day(tab: BrowserTab) {
  click_through(tab, ["Go to Ada", "Queue at Photo", "Go to Ada", "Keep tinkering"])
}

// What one of my days says of its par, and how many stars it has.
pub fn standing(tab: BrowserTab) -> (Text, Int) {
  (text_of(tab, ".dateline"), tab.count(css(".briefing .earned")))
}

pub fn saved_progress(tab: BrowserTab) -> Progress {
  json.decode<Progress>(tab.stored(:local, "progress") else "")
}

// Waits until the clock has stopped.
pub fn settle(tab: BrowserTab) {
  while tab.is_visible("Pause") { wait(1s) }
}

pub fn click_through(tab: BrowserTab, labels: [Str]) {
  for label in labels {
    tab.click(label)
    settle(tab)
  }
}

pub fn text_of(tab: BrowserTab, selector: Str) -> Text { tab.texts(css(selector)).join(" | ") }

pub fn lane_of(tab: BrowserTab, number: Int) -> List<Text> {
  stretches = ".lane[data-number='{number}'] [role=img]"
  List.filled_by(
    tab.count(css(stretches)),
    i => tab.attribute(css("{stretches}:nth-child({i + 1})"), "aria-label") else "",
  )
}

pub fn see_ada_off(tab: BrowserTab) {
  click_through(tab, ["Go to Ada", "Queue at Photo", "Queue at Passport", "Go to Ada"])
}

pub fn win_monday(tab: BrowserTab) {
  see_ada_off(tab)
  click_through(tab, ["End this minute", "Go to Bruno", "Queue at Photo", "Queue at Passport"])
  click_through(tab, ["Queue at Visa", "Go to Bruno", "Keep tinkering"])
}

pub fn open_day(tab: BrowserTab, day: Day) {
  tab.click(css("[role=tab]:nth-child({Int(day) + 1})"))
}
