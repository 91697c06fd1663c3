// What the page tests do over and over.
import test_tabs { BrowserTab, css, open_tab, wait }
import ./game/days { Day }

pub fn open_game() -> BrowserTab {
  tab = open_tab("/")
  tab.set_frame_rate(4)

  // Sound would move the test to Chromium, which is slower than the simulated browser.
  if tab.is_visible("Turn sound off") { tab.click("Turn sound off") }
  tab.click("Get in line")
  tab
}

// Waits until the clock has stopped.
pub fn settle(tab: BrowserTab) {
  while tab.is_visible("Pause") { wait(1s) }
}

pub fn click_through(tab: BrowserTab, labels: [Str]) {
  for label in labels {
    tab.click(label)
    settle(tab)
  }
}

pub fn text_of(tab: BrowserTab, selector: Str) -> Text { tab.texts(css(selector)).join(" | ") }

pub fn see_ada_off(tab: BrowserTab) {
  click_through(tab, ["Go to Ada", "Queue at Photo", "Queue at Passport", "Go to Ada"])
}

pub fn open_day(tab: BrowserTab, day: Day) {
  tab.click(css("[role=tab]:nth-child({Int(day) + 1})"))
}
