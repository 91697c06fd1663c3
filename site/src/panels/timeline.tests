import test_tabs { BrowserTab, css, open_blank_tab }
import ../player {
  click_through, lane_of, load, open_day, open_game, see_ada_off, see_bruno_off, text_of,
}

with test_tabs

test "a lane shows each stretch of a self's minute, to scale" {
  tab = open_game()
  expect lane_of(tab, 1) == []
  see_ada_off(tab)
  expect lane_of(tab, 1) == [
    "0:00–0:03: walk",
    "0:03–0:04: collect Ada's papers",
    "0:04–0:08: walk",
    "0:08–0:09: wait in the Photo line",
    "0:09–0:18: show Ada's papers at Photo",
    "0:18–0:20: walk",
    "0:20–0:21: wait in the Passport line",
    "0:21–0:28: show Ada's papers at Passport",
    "0:28–0:30: walk",
    "0:30–0:31: hand back Ada's papers",
  ]
  style = tab.attribute(css(".stretch:nth-child(5)"), "style") else ""
  expect style.contains("left: 15%") and style.contains("width: 15%")
}

test "the slider moves the clock, and the group's list follows who holds the papers" {
  tab = open_game()
  see_ada_off(tab)
  expect text_of(tab, ".who small") == "On the train | Waiting, with papers"
  tab.type("Time", "12")
  expect text_of(tab, ".time") == "0:12"
  expect text_of(tab, ".who small") == "Papers with No. 1 | Waiting, with papers"
  expect text_of(tab, ".fate") == "Aboard by 0:31 | Needs you"
}

test "cutting in flags the earlier self everywhere, with the cause, until it's undone" {
  tab = open_game()
  see_ada_off(tab)
  click_through(tab, ["End this minute", "Queue at Photo"])
  expect text_of(tab, ".flags h2") == "2 actions have become impossible"
  expect tab.texts(css(".flags li")) == [
    "0:09 No. 1 can't get Ada's papers stamped at Photo: No. 2 is ahead in line.",
    "0:21 No. 1 can't get Ada's papers stamped at Passport: they need the Photo stamp first.",
  ]
  expect lane_of(tab, 1).has("0:09–0:10: can't get Ada's papers stamped at Photo")
  expect tab.count(css(".member[data-number='1'] .pennant")) == 1
    and tab.count(css(".pennant")) == 1
  expect text_of(tab, ".fate") == "Needs you | Needs you"
  tab.click(css(".flags li:nth-child(2) .plain"))
  expect text_of(tab, ".time") == "0:21"
  tab.click("Undo")
  expect tab.count(css(".flags")) == 0 and text_of(tab, ".fate") == "Aboard by 0:31 | Needs you"
}

test "an earlier self can be taken over, and a later one that relied on it is flagged" {
  tab = open_game()
  click_through(tab, ["Go to Ada", "Queue at Photo", "End this minute", "Pass papers with No. 1"])
  expect text_of(tab, ".who small") == "Papers with No. 2 | Waiting, with papers"
  tab.click("Play as No. 1")
  tab.type("Time", "4")
  click_through(tab, ["Go to Ada"])
  expect lane_of(tab, 1).last() == "0:04–0:05: hand back Ada's papers"
  expect text_of(tab, ".flags li")
    == "0:18 No. 2 can't pass Ada's papers from No. 1 to No. 2: their owner has them."
}

test "a self who took on too much can be stopped short at its flag" {
  tab = open_game()
  see_ada_off(tab)
  click_through(tab, ["Go to Bruno", "Queue at Photo", "End this minute"])
  see_bruno_off(tab)
  expect text_of(tab, ".fate") == "Aboard by 0:31 | Aboard by 0:51"
  expect text_of(tab, ".flags li:first-child")
    == "0:32 No. 1 can't collect Bruno's papers: No. 2 has them."
  click_through(tab, ["Cut No. 1's recording before 0:32", "Play it back"])
  expect text_of(tab, ".verdict") == "Monday took 2 selves, which is par."
}

test "a double click on the scissors cuts only one recording" {
  set_time_limit(120s)
  tab = open_game()
  for (second, window) in [("5", "Photo"), ("12", "Health")] {
    tab.type("Time", second)
    click_through(tab, ["Queue at {window}", "End this minute"])
  }

  click_through(tab, ["Queue at Photo", "Queue at Health"])
  expect text_of(tab, ".flags li b") == "0:08 | 0:16"
  tab.double_click("Cut No. 1's recording before 0:08")
  expect text_of(tab, ".flags li b") == "0:16"
}

test "a place-holder who is handed papers that can't be stamped is flagged, with the cause" {
  tab = open_game()
  open_day(tab, :wednesday)
  click_through(tab, ["Queue at Visa", "End this minute", "Go to Greta", "Queue at Photo"])
  click_through(tab, ["Pass papers with No. 1"])
  expect text_of(tab, ".flags li")
    == "0:34 No. 1 can't get the papers in its hand stamped at Visa: they need the Passport stamp first."
}

test "a handover shows in both lanes, unlike collecting, unless it's flagged" {
  tab = open_game()
  open_day(tab, :wednesday)
  click_through(tab, ["Queue at Visa", "End this minute", "Go to Greta", "Pass papers with No. 1"])
  handover = "0:07–0:08: pass Greta's papers from No. 2 to No. 1"
  expect lane_of(tab, 1)[1..3] == ["0:06–0:34: wait in the Visa line", handover]
  expect lane_of(tab, 2).last() == handover
  expect text_of(tab, ".handover") == "G | G" and text_of(tab, ".passing") == "G"
  click_through(tab, ["Play as No. 1", "Erase No. 1"])
  expect lane_of(tab, 1) == [] and tab.count(css(".handover")) == 0
}

// No. 1 goes to Health, No. 2 has Ada's papers stamped at Photo, and No. 3 takes them from it.
fn open_relay() -> BrowserTab {
  tab = open_game()
  click_through(tab, ["Queue at Health", "End this minute", "Go to Ada", "Queue at Photo"])
  click_through(tab, ["End this minute", "Pass papers with No. 2"])
  tab
}

test "a handover between two who outlast a removal is still theirs, under their new numbers" {
  tab = open_relay()
  click_through(tab, ["Play as No. 1", "Remove No. 1"])
  handover = "0:18–0:19: pass Ada's papers from No. 1 to No. 2"
  expect lane_of(tab, 1).last() == handover and lane_of(tab, 2).last() == handover
  expect tab.count(css(".flags")) == 0
}

test "a handover with a self who was removed, or erased before a removal, is flagged until it's cut" {
  tab = open_relay()
  tab.click("Play as No. 2")
  if each(true, false) {
    tab.click("Remove No. 2")
  } else {
    click_through(tab, ["Erase No. 2", "Play as No. 1", "End this minute", "Remove No. 2"])
  }

  flag = "0:18 No. 2 can't take Ada's papers from a removed self: that self is gone."
  expect text_of(tab, ".flags li") == flag
  expect lane_of(tab, 2).last() == "0:18–0:19: can't take Ada's papers from a removed self"

  // A new self who does just what the old one did isn't taken for it.
  click_through(tab, ["End this minute", "Go to Ada", "Queue at Photo", "Wait 1 s"])
  expect text_of(tab, ".who small") == "Papers with No. 3 | Waiting, with papers"
  tab.reload()
  expect text_of(tab, ".flags li") == flag
  tab.click("Cut No. 2's recording before 0:18")
  expect tab.count(css(".flags")) == 0
}

test "papers meant for a removed self don't go to the one who gets its number, and Undo mends that" {
  tab = open_game()
  open_day(tab, :wednesday)
  for _ in 0..2 { click_through(tab, ["Queue at Visa", "End this minute"]) }
  click_through(tab, ["Go to Greta", "Pass papers with No. 1", "Play as No. 1", "Remove No. 1"])
  expect text_of(tab, ".flags li")
    == "0:07 No. 2 can't pass Greta's papers to a removed self: that self is gone."
  expect tab.count(css(".handover")) == 0
  tab.reload()
  tab.click("Undo")
  handover = "0:07–0:08: pass Greta's papers from No. 3 to No. 1"
  expect lane_of(tab, 1).has(handover) and lane_of(tab, 3).last() == handover
}

// Ada has been seen off on a phone, so the clock is at 0:31.
fn open_phone() -> BrowserTab {
  tab = open_blank_tab()
  tab.add_touch_screen()
  tab.resize(390, 700)
  load(tab, "/")
  tab.click("Get in line")
  see_ada_off(tab)
  tab.scroll_by(css(".pad"), 0.0, 460.0)
  tab
}

// How far along the timeline a second is.
fn across(tab: BrowserTab, second: Int) -> F64 {
  tab.bounding_box("Time").width * F64(second) / F64(minute)
}

test "a swipe that scrolls the page leaves the clock alone, and a tap or a sideways drag moves it" {
  set_time_limit(120s)
  tab = open_phone()
  top = tab.bounding_box("Time").y
  tab.finger_down("Time", across(tab, 13), 30.0)
  tab.finger_move("Time", across(tab, 13), -70.0)
  tab.finger_up()
  expect tab.bounding_box("Time").y < top
  expect text_of(tab, ".time") == "0:31" and tab.value("Time") == "31"
  tab.tap("Time")
  expect text_of(tab, ".time") == "0:30"
  tab.finger_down("Time", across(tab, 13), 30.0)
  tab.finger_move("Time", across(tab, 40), 30.0)
  expect text_of(tab, ".time") == "0:40"
  tab.finger_up()
  expect text_of(tab, ".time") == "0:40"
}

test "a finger in any direction scrolls the page or moves the clock, and never does both" {
  set_time_limit(120s)
  tab = open_phone()

  // A finger often slips a little before it sets off.
  slip = each(0.0, 12.0)
  var scrolls = 0
  for (dx, dy) in [(0, -9), (0, 9), (4, -8), (6, -7), (7, -7), (8, -6), (-7, 7), (9, 0), (-9, 2)] {
    tab.type("Time", "5")
    (box, x) = (tab.bounding_box("Time"), across(tab, 30))
    tab.finger_down("Time", x, 30.0)
    tab.finger_move("Time", x + slip, 30.0)
    tab.finger_move("Time", x + F64(dx * 10), 30.0 + F64(dy * 10))
    tab.finger_up()
    moved = box.y - tab.bounding_box("Time").y
    under_finger = ((x + F64(dx * 10)) * F64(minute) / box.width).round().to_int_clamped(0, minute)
    second = if moved == 0.0 { under_finger } else { 5 }
    expect text_of(tab, ".time") == words.time(second)

    // The keys go on from the clock, and not from where the finger was.
    tab.press_in("Time", "right")
    expect text_of(tab, ".time") == words.time(second + 1)
    if moved != 0.0 {
      scrolls += 1
      tab.scroll_by(css(".timeline"), 0.0, -moved)
    }
  }

  expect 3 <= scrolls <= 7
}

test "a swipe doesn't stop a clock that's running, and the mouse still moves it at once" {
  set_time_limit(120s)
  tab = open_phone()
  tab.click("Run")
  tab.finger_down("Time", across(tab, 13), 30.0)
  tab.finger_move("Time", across(tab, 13), -70.0)
  tab.finger_up()
  expect tab.is_visible("Pause")
  tab.point_at("Time", across(tab, 20), 30.0)
  tab.pointer_down()
  expect text_of(tab, ".time") == "0:20" and tab.is_visible("Run")
  for second in [21, 45] {
    tab.point_at("Time", across(tab, second), 30.0)
    expect text_of(tab, ".time") == words.time(second)
  }
}
