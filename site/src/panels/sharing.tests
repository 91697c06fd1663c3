import test_tabs { BrowserTab, css, open_blank_tab }
import ../game/design { Design }
import ../game/samples { small_win }
import ../player {
  click_solution, click_through, lane_of, load, make_small_day, open_day, open_game, open_my_days,
  open_with_days, see_ada_off, standing, text_of, win_small_day,
}

with test_tabs

const refusal = "This link doesn't hold a day that can be won."

// Copies the open day's link, and returns it without the site's name.
fn link_of(tab: BrowserTab) -> Text {
  tab.click("Copy link")
  (site, fragment) = (tab.copied() else "").cut('#')
  expect site.starts_with("http") and site.ends_with("/")
  "/#{fragment else ""}"
}

fn open_as_friend(address: Str) -> BrowserTab {
  tab = open_blank_tab(browser: "friend")
  load(tab, address)
  tab
}

// A link to this day, with the recording that wins the small day.
fn link_to(day: Design) -> Text { "/#{link.forge(day, small_win)}" }

fn count_days(tab: BrowserTab) -> Int {
  open_my_days(tab)
  tab.count(css(".about"))
}

test "a day has a link once it has been won, and until it's changed" {
  tab = open_game()
  make_small_day(tab)
  expect standing(tab) == ("Not won yet", 0) and tab.is_disabled("Copy link")
  click_through(tab, ["Go to Ada", "Queue at Photo", "Go to Ada"])
  expect link_of(tab) == link_to(Design.starter())
  click_through(tab, ["Keep tinkering", "Start over"])
  expect link_of(tab) == link_to(Design.starter())
  tab.click("Edit")
  tab.type("Photo: Takes (s)", "6")
  tab.click("Save")
  expect tab.is_disabled("Copy link")
}

test "a link skips the welcome and adds its day once, and a reload doesn't open it again" {
  tab = open_as_friend(link_to(Design.starter()))
  expect not tab.is_visible("Get in line") and text_of(tab, ".briefing bdi") == "My day"
  expect standing(tab) == ("par 1 self", 0) and lane_of(tab, 1) == [] and tab.address() == "/"
  click_through(tab, ["Go to Ada"])
  if each(true, false) { open_day(tab, :monday) }
  tab.visit(link_to(Design.starter()))
  expect text_of(tab, ".who small") == "Papers with No. 1" and count_days(tab) == 1
  open_day(tab, :tuesday)
  tab.reload()
  expect tab.is_visible("No cutting in")
}

test "a friend's better win lowers par and costs a star, and leaves my recordings alone" {
  set_time_limit(120s)
  mine = open_game()
  make_small_day(mine)
  click_through(mine, ["Queue at Health", "End this minute"])
  win_small_day(mine)
  expect standing(mine) == ("par 2 selves", 3)
  (older, lanes) = (link_of(mine), [lane_of(mine, 1), lane_of(mine, 2)])
  friend = open_as_friend(older)
  expect standing(friend) == ("par 2 selves", 0)
  win_small_day(friend)
  expect standing(friend) == ("par 1 self", 3)
  for address in [link_of(friend), older] {
    mine.visit(address)
    expect standing(mine) == ("par 1 self", 2) and [lane_of(mine, 1), lane_of(mine, 2)] == lanes
    expect count_days(mine) == 1 and mine.count(css(".earned")) == 2
  }
}

test "names and a title come through a link just as they were typed" {
  set_time_limit(120s)
  tab = open_game()
  open_my_days(tab)
  click_through(tab, ["New day", "Add a tourist"])
  tab.type("Title", "<b>Tom & Jo?</b> #1")
  tab.type("Tourist 1: Name", "Émile")
  tab.type("Tourist 2: Name", "李明")
  tab.click("Save")
  for name in ["Émile", "李明"] {
    click_through(tab, ["Go to {name}", "Queue at Photo", "Go to {name}"])
  }

  friend = open_as_friend(link_of(tab))
  expect text_of(friend, ".briefing bdi") == "<b>Tom & Jo?</b> #1"
  expect text_of(friend, ".who b") == "Émile | 李明" and text_of(friend, ".booklet") == "É | 李"
}

test "a link that's cut short, or doesn't win, says so and changes nothing" {
  tab = open_game()
  see_ada_off(tab)
  (lane, saved) = (lane_of(tab, 1), tab.stored(:local, "progress"))
  good = link_to(Design.starter())
  var slower = Design.starter()
  slower.level.windows[0].takes = 6
  tab.visit(each(good.first_bytes(good.size - 10), link_to(slower), "/#day=%E0%A4%A"))
  expect tab.has_text(css(".toast"), refusal)
  expect lane_of(tab, 1) == lane and tab.stored(:local, "progress") == saved
  expect not tab.is_disabled("Undo") and count_days(tab) == 0
  tab.reload()
  expect tab.count(css(".toast")) == 0
}

test "a newcomer with a bad link is told so, and still welcomed" {
  tab = open_as_friend("/#day=")
  expect tab.has_text(css(".toast"), refusal) and tab.is_visible("Get in line")
}

// The stretches of every lane in the solution that's showing.
fn shown_lanes(tab: BrowserTab) -> List<Text> {
  tab.click("Show me")
  lanes = tab.screen().lines().filter(line => line.contains("(0:00–")).map(line => copy line)
  tab.click("Close")
  lanes
}

test "a remix of Sunday is won apart from Sunday, and sent with its six lanes" {
  set_time_limit(120s)
  tab = open_game()
  open_day(tab, :sunday)
  click_through(tab, ["Remix", "Save"])
  click_solution(tab, :sunday)
  expect text_of(tab, ".verdict") == "Sunday took 6 selves, which is par."
  friend = open_as_friend(link_of(tab))
  open_day(tab, :sunday)
  expect lane_of(tab, 1) == [] and tab.count(css(".earned")) == 0
  expect standing(friend) == ("par 6 selves", 0)
  for part in [".who b", ".who small", ".takes", ".name-tag"] {
    expect text_of(friend, part) == text_of(tab, part)
  }

  expect shown_lanes(friend).size == 6 and shown_lanes(friend) == shown_lanes(tab)
}

test "with 20 days, a link to another is refused, and a link to one of them opens it" {
  tab = open_with_days(List.filled_by(20, n => Design { ..Design.starter(), title: "Day {n}" }))
  tab.visit(link_to(Design.starter()))
  expect tab.has_text(css(".toast"), "There's only room for 20 days.") and count_days(tab) == 20
  tab.visit(link_to(Design { ..Design.starter(), title: "Day 7" }))
  expect text_of(tab, ".briefing bdi") == "Day 7" and standing(tab) == ("par 1 self", 0)
  second = player.open_another_tab()
  expect text_of(second, ".briefing bdi") == "Day 7"
  click_through(tab, ["All my days", "Delete Day 7", "Delete"])
  for open in [second, tab] {
    expect open.count(css(".about")) == 19
    open.reload()
    expect open.count(css(".about")) == 19
  }
}

type LockedClipboard {}

LockedClipboard is Copier {
  fn write(self, text: Str) -> Copier.write { :refused }
}

test "if the browser won't copy the link, it's shown" with Copier = LockedClipboard {} {
  address = link_to(Design.starter())
  tab = open_as_friend(address)
  tab.click("Copy link")
  expect text_of(tab, "dialog .address").ends_with(address) and tab.count(css(".toast")) == 0
}

test "removing a spare self lowers a day's par at once, in Show me and in its link" {
  tab = open_game()
  make_small_day(tab)
  click_through(tab, ["Queue at Health", "End this minute"])
  win_small_day(tab)
  expect standing(tab) == ("par 2 selves", 3)
  click_through(tab, ["Play as No. 1", "Remove No. 1"])
  expect standing(tab) == ("par 1 self", 3) and text_of(tab, ".fate") == "Aboard by 0:18"
  tab.click("Show me")
  expect text_of(tab, "dialog .numbers b") == "No. 1" and tab.count(css("dialog .lane")) == 1
  expect tab.attribute(css("dialog .stretch:last-child"), "aria-label")
    == "0:17–0:18: hand back Ada's papers"
  click_through(tab, ["Close", "Undo"])
  expect standing(tab) == ("par 1 self", 3) and link_of(tab) == link_to(Design.starter())
  expect standing(open_as_friend(link_of(tab))) == ("par 1 self", 0)
}

test "the small day's link is just this text" {
  set_time_limit(120s)
  tab = open_game()
  make_small_day(tab)
  win_small_day(tab)
  expect link_of(tab)
    == "/#day=gt-iNq9YWYRsLZxjEGR980ZNeSBkYXloUhMAABsBAAAAAhQAAAATAAAAGkBAQEBAQEBhY0NBZGEAQQBmZAAEABg8"
      + "ZAEEABg8ZAIEABg8ZAMEABg8ZAQEABg8ZAUEABg8G2thaSQ"
}
