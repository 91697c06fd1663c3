import json
import test_tabs { BrowserTab, css }
import ../game/design { Design }
import ../game/game { blank_tapes }
import ../game/my_days { MyDay, MyDays }
import ../game/samples { recorded, small_errands }
import ../rules/level { Tourist }
import ../player {
  click_through, lane_of, make_small_day, open_another_tab, open_day, open_game, open_my_days,
  open_with_days, saved_my_days, standing, text_of, win_small_day,
}

with test_tabs

fn open_new_day() -> BrowserTab {
  tab = open_game()
  open_my_days(tab)
  tab.click("New day")
  tab
}

fn open_won_day() -> BrowserTab {
  tab = open_game()
  make_small_day(tab)
  win_small_day(tab)
  tab
}

fn change(tab: BrowserTab, field: Str, text: Str) {
  tab.click("Edit")
  tab.type(field, text)
  tab.click("Save")
}

fn add_bruno(tab: BrowserTab) {
  click_through(tab, ["Edit", "Add a tourist"])
  tab.type("Tourist 2: Name", "Bruno")
  tab.click("Save")
}

fn ticked(tab: BrowserTab) -> List<Text> {
  Stamp.all.map(stamp => "{stamp.title}").filter(title => tab.is_checked("Tourist 1: {title}"))
}

test "a new day starts with Ada, and isn't kept unless it's saved" {
  tab = open_new_day()
  fields = [
    "Title", "Tourist 1: Name", "Tourist 1: Arrives", "Exit: Takes (s)", "Exit: Opens",
    "Exit: Join by",
  ]
  expect fields.map(field => tab.value(field)) == ["My day", "Ada", "0:00", "4", "0:00", "1:00"]
  expect ticked(tab) == ["Photo"] and tab.is_disabled("Remove tourist 1")
  tab.click("Cancel")
  expect tab.count(css(".about")) == 0
}

test "a stamp is ticked with all that it depends on, and unticked with all that depend on it" {
  tab = open_new_day()
  tab.click("Tourist 1: Exit")
  expect ticked(tab) == ["Photo", "Health", "Passport", "Customs", "Visa", "Exit"]
  tab.click("Tourist 1: Photo")
  expect ticked(tab) == ["Health", "Customs"]
  tab.click("Tourist 1: Health")
  expect text_of(tab, ".wants .problem") == "Tick at least one stamp." and tab.is_disabled("Save")
}

test "a field that's out of bounds blocks Save, with the reason beside it" {
  tab = open_new_day()
  (field, typed, reason) = each(
    ("Title", "x".repeat(31), "A title has 1 to 30 characters."),
    ("Tourist 1: Name", "   ", "A name has 1 to 10 characters."),
    ("Tourist 1: Arrives", "1:00", "Give a time from 0:00 to 0:59."),
    ("Photo: Takes (s)", "0", "Give 1 to 20 seconds."),
    ("Photo: Takes (s)", "21", "Give 1 to 20 seconds."),
    ("Visa: Opens", "1:00", "Give a time from 0:00 to 0:59."),
    ("Visa: Join by", "1:01", "Give a time from 0:00 to 1:00."),
  )
  tab.type(field, typed)
  expect text_of(tab, "[aria-label='{field}'] + .problem") == reason
  expect tab.count(css(".problem")) == 1 and tab.is_disabled("Save")
}

test "initials have to differ, in any language, and mark the papers" {
  tab = open_new_day()
  tab.click("Add a tourist")
  tab.type("Tourist 1: Name", "Émile")
  tab.type("Tourist 2: Name", "élise")
  expect text_of(tab, ".problem") == "élise has the same initial. | Émile has the same initial."
  expect tab.is_disabled("Save")
  tab.type("Tourist 2: Name", "李明")
  tab.click("Save")
  expect text_of(tab, ".booklet") == "É | 李"
}

test "what's typed becomes the day's arrivals and hours" {
  tab = open_new_day()
  for _ in 0..7 { tab.click("Add a tourist") }
  expect tab.is_disabled("Add a tourist")
  tab.type("Tourist 8: Name", "Hiro")
  tab.type("Tourist 8: Arrives", "15")
  for _ in 0..7 { tab.click("Remove tourist 1") }
  for (field, typed) in [("Takes (s)", "20"), ("Opens", "0:34"), ("Join by", "0:10")] {
    tab.type("Health: {field}", typed)
  }

  tab.click("Save")
  expect text_of(tab, ".who b, .who small") == "Hiro | Arrives at 0:15"
  expect text_of(tab, ".stamp-health .takes, .shutter, .notice .hour") == "20 s | Opens 0:34 | 0:10"
}

test "a slower window flags my win, a quicker one brings it back, and a new tourist clears it" {
  tab = open_won_day()
  change(tab, "Photo: Takes (s)", "6")
  expect tab.texts(css(".flags li")) == [
    "0:13 No. 1 can't walk to Ada: the last action isn't over yet.",
    "0:17 No. 1 can't hand back Ada's papers: their owner isn't there.",
  ]
  expect standing(tab) == ("Not won yet", 0) and not tab.is_disabled("Undo")
  change(tab, "Photo: Takes (s)", "3")
  expect tab.count(css(".flags")) == 0 and text_of(tab, ".fate") == "Aboard by 0:18"
  expect standing(tab) == ("par 1 self", 3)
  add_bruno(tab)
  click_through(tab, ["Keep editing", "Cancel"])
  expect standing(tab) == ("par 1 self", 3) and text_of(tab, ".fate") == "Aboard by 0:18"
  add_bruno(tab)
  tab.click("Clear and save")
  if each(true, false) { tab.reload() }
  expect lane_of(tab, 1) == [] and standing(tab) == ("Not won yet", 0) and tab.is_disabled("Undo")
}

test "a new title and name lose nothing, here or in another tab" {
  first = open_won_day()
  first.click("Start over")
  second = open_another_tab()
  change(first, "Title", "Hers")
  change(first, "Tourist 1: Name", "Zoë")
  for tab in [first, second] {
    expect text_of(tab, ".briefing bdi, .booklet") == "Z | Hers"
      and standing(tab) == ("par 1 self", 3)
  }

  second.click("Undo")
  expect text_of(second, ".fate") == "Aboard by 0:18"
}

test "a new group clears the steps of a tab that's playing the day, or has put it aside" {
  first = open_won_day()
  first.click("Start over")
  second = open_another_tab()
  is_aside = each(true, false)
  if is_aside { open_day(second, :monday) }
  add_bruno(first)
  first.click("Clear and save")
  if is_aside {
    open_my_days(second)
    second.click("Play My day")
  }

  expect text_of(second, ".booklet") == "A | B" and second.is_disabled("Undo")
}

test "an editor follows another tab until it's typed in, and closes if the day is deleted" {
  first = open_won_day()
  second = open_another_tab()
  second.click("Edit")
  change(first, "Title", "Hers")
  expect second.value("Title") == "Hers"
  second.type("Title", "Mine")
  add_bruno(first)
  click_through(first, ["Clear and save", "Go to Bruno"])

  // Saving would take Bruno away again.
  click_through(second, ["Save", "Keep editing"])
  expect second.value("Title") == "Mine" and text_of(first, ".passing") == "B"
  click_through(first, ["All my days", "Delete Hers", "Delete"])
  expect second.count(css(".my-days .empty")) == 1
}

test "a remix has its day's title, tourists and windows, and none of its recordings or wins" {
  tab = open_won_day()
  click_through(tab, ["Remix", "Save"])
  expect lane_of(tab, 1) == [] and standing(tab) == ("Not won yet", 0)
  open_day(tab, :wednesday)
  expect not tab.is_visible("Edit")
  click_through(tab, ["Remix", "Cancel", "Queue at Visa", "Remix", "Save"])
  expect lane_of(tab, 1) == [] and text_of(tab, ".booklet, .shutter") == "Opens 0:34 | G | H"
  open_my_days(tab)
  expect text_of(tab, ".about b") == "My day | My day | Wednesday"
    and tab.count(css(".earned")) == 3
}

test "a 21st day is refused, even if there was room when it was begun" {
  first = open_with_days(List.filled(19, Design.starter()))
  second = open_another_tab()
  second.click("New day")
  click_through(first, ["New day", "Save"])
  second.click("Save")
  expect second.has_text(css(".toast"), "There's only room for 20 days.")
    and second.is_visible("Save")
  click_through(first, each(["All my days", "New day"], ["Wait 1 s", "Remix"]))
  expect first.has_text(css(".toast"), "There's only room for 20 days.")
    and not first.is_visible("Save")
  open_my_days(first)
  expect first.count(css(".about")) == 20
}

test "the editor and the list fit a phone" {
  set_time_limit(120s)
  tab = open_with_days([Design { ..Design.remix(:sunday), title: "W".repeat(30) }])
  tab.resize(360, 740)
  expect not tab.overflows_horizontally(css("html"))
  click_through(tab, ["Play {"W".repeat(30)}"])
  expect not tab.overflows_horizontally(css("html"))
  tab.click("Edit")
  expect not tab.overflows_horizontally(css("html, .editor label"))
  save = tab.bounding_box("Save")
  expect save.y + save.height <= 740.0
  tab.type("Exit: Opens", "5")
  tab.click("Save")
  expect tab.bounding_box(css("h1")).y >= 0.0
}

test "a new title keeps the window that another tab changed meanwhile, and its win" {
  first = open_game()
  make_small_day(first)
  second = open_another_tab()
  first.click("Edit")
  first.type("Title", "Renamed")
  change(second, "Photo: Takes (s)", "2")
  win_small_day(second)
  first.click("Save")
  for tab in [first, second] {
    expect text_of(tab, ".stamp-photo .takes, .briefing bdi") == "2 s | Renamed"
    expect standing(tab) == ("par 1 self", 3)
    expect tab.count(css(".flags")) == 0 and text_of(tab, ".fate") == "Aboard by 0:16"
  }
}

// Two tabs are editing a day of Ada and Bruno, which has been won and then started over.
fn open_two_editors() -> (BrowserTab, BrowserTab) {
  var design = Design.starter(), mine = MyDays()
  design.level.tourists.push(Tourist { name: "Bruno", arrives: 0, wants: [:photo] })
  id = mine.add(design)
  win = recorded(design.level, [small_errands + [:visit(1), :queue(:photo), :visit(1)]])
  for tapes in [win, blank_tapes()] { mine.note(id, 0, tapes, 0) }
  first = open_with_days([])
  first.store(:local, "my_days", json.encode(mine))
  second = open_another_tab()
  for tab in [first, second] { tab.click("Edit My day") }
  (first, second)
}

fn saved_day(tab: BrowserTab) -> MyDay { saved_my_days(tab).days[1] }

const their_edits: List<(Text, Text?)> = [
  ("Title", "Theirs"),
  ("Tourist 1: Name", "Cleo"),
  ("Tourist 2: Name", "Dev"),
  ("Tourist 2: Arrives", "5"),
  ("Tourist 2: Health", none),
  ("Photo: Takes (s)", "2"),
  ("Photo: Opens", "3"),
  ("Exit: Join by", "9"),
]

fn save_edit(tab: BrowserTab, change: (Text, Text?)) {
  if change.1 is some(text) { tab.type(change.0, text) } else { tab.click(change.0) }
  tab.click("Save")
}

test "saving a title or a name changes just that, whatever another tab has edited" {
  set_time_limit(120s)
  (first, second) = open_two_editors()
  is_title = each(true, false)
  first.type(if is_title { "Title" } else { "Tourist 1: Name" }, "Mine")

  // This is the time that it was, written another way.
  first.type("Visa: Opens", "0")
  save_edit(second, each(their_edits))
  var expected = saved_day(second)
  if is_title {
    expected.design.title = "Mine"
  } else {
    expected.design.level.tourists[0].name = "Mine"
  }

  first.click("Save")
  expect saved_day(first) == expected
}

test "for any other edit, the later Save stands" {
  set_time_limit(120s)
  (first, second) = open_two_editors()
  var expected = saved_day(first).design
  first.type("Title", "Mine")
  expected.title = "Mine"
  save_edit(second, each(their_edits[2], their_edits[5]))
  first.type("Visa: Opens", "7")
  expected.level.windows[4].opens = 7
  first.click("Save")
  expect saved_day(first).design == expected
}

test "a name that clashes with one that another tab has saved blocks Save, and loses neither" {
  (first, second) = open_two_editors()
  first.type("Tourist 1: Name", "Dora")
  save_edit(second, ("Tourist 2: Name", "Dev"))
  var expected = saved_day(second)
  first.click("Save")
  expect saved_day(first) == expected and first.is_disabled("Save")
  expect text_of(first, ".problem") == "Dev has the same initial. | Dora has the same initial."

  second.click("Edit")
  save_edit(second, ("Photo: Takes (s)", "2"))
  expected = saved_day(second)
  expected.design.level.tourists[0].name = "Flora"
  save_edit(first, ("Tourist 1: Name", "Flora"))
  expect saved_day(first) == expected
}

test "Cancel goes back to the day as it now stands, after another tab has changed its tourists" {
  set_time_limit(120s)
  first = open_game()
  make_small_day(first)
  first.click("Edit")
  first.type("Title", "Mine")
  second = open_another_tab()
  add_bruno(second)
  click_through(second, ["Clear and save", "Go to Bruno"])
  first.click("Cancel")
  expect text_of(first, ".briefing bdi") == "My day" and text_of(first, ".who b") == "Ada | Bruno"
  expect lane_of(first, 1).last() == "0:03–0:04: collect Bruno's papers"
  expect first.is_disabled("Undo")
}

test "a remix stays open when another tab deletes its day, and Cancel then goes to the list" {
  set_time_limit(120s)
  first = open_game()
  make_small_day(first)
  first.click("Remix")
  click_through(open_another_tab(), ["All my days", "Delete My day", "Delete"])
  expect text_of(first, ".editor h2") == "A new day"
  first.click("Cancel")
  expect text_of(first, ".my-days h2") == "My days 0 of 20"
}

test "one byte too many for a link blocks Save, with the reason beside the longest text" {
  tab = open_new_day()
  family = "👨‍👩‍👧‍👦"
  expect family.size == 25
  tab.type("Title", family.repeat(30))
  tab.type("Tourist 1: Name", family.repeat(2))
  expect not tab.is_disabled("Save")
  tab.type("Tourist 1: Name", family.repeat(2) + "a")
  expect tab.is_disabled("Save") and tab.count(css(".problem")) == 1
  expect text_of(tab, "[aria-label='Title'] + .problem")
    == "These characters take too much room for a link. Use fewer, or plainer ones."
}
