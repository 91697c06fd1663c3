// What the page tests do over and over.
import json
import test_tabs { BrowserTab, css, open_blank_tab, open_tab, wait }
import ./game/days { Day }
import ./game/progress { Progress }

pub fn open_game() -> BrowserTab {
  tab = open_tab("/")
  tab.set_frame_rate(4)

  // Sound would move the test to Chromium, which is slower than the simulated browser.
  if tab.is_visible("Turn sound off") { tab.click("Turn sound off") }
  tab.click("Get in line")
  tab
}

// Opens the game in a browser that has only this saved.
pub fn open_save(progress: Progress) -> BrowserTab {
  tab = open_blank_tab()
  tab.store(:local, "sound", "false")
  tab.store(:local, "progress", json.encode(progress))
  tab.visit("/")
  tab.set_frame_rate(4)
  tab
}

pub fn saved_progress(tab: BrowserTab) -> Progress {
  json.decode<Progress>(tab.stored(:local, "progress") else "")
}

// Waits until the clock has stopped.
pub fn settle(tab: BrowserTab) {
  while tab.is_visible("Pause") { wait(1s) }
}

pub fn click_through(tab: BrowserTab, labels: [Str]) {
  for label in labels {
    tab.click(label)
    settle(tab)
  }
}

pub fn text_of(tab: BrowserTab, selector: Str) -> Text { tab.texts(css(selector)).join(" | ") }

pub fn lane_of(tab: BrowserTab, number: Int) -> List<Text> {
  stretches = ".lane[data-number='{number}'] [role=img]"
  List.filled_by(
    tab.count(css(stretches)),
    i => tab.attribute(css("{stretches}:nth-child({i + 1})"), "aria-label") else "",
  )
}

pub fn see_ada_off(tab: BrowserTab) {
  click_through(tab, ["Go to Ada", "Queue at Photo", "Queue at Passport", "Go to Ada"])
}

pub fn open_day(tab: BrowserTab, day: Day) {
  tab.click(css("[role=tab]:nth-child({Int(day) + 1})"))
}
