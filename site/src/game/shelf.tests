import random
import ./design { Design }
import ./game { blank_tapes }
import ../rules/papers

const monday = DayKey.week(:monday)
const sunday_remixed = DayKey.mine(1, 0)

type Browser { saves: Saves, steps: Map<DayKey, Text> = Map() }

fn Browser.new() -> Browser {
  var saves = Saves {}
  _ = saves.mine.add(Design.remix(:sunday)) catch _ { panic("there's room") }
  Browser { saves }
}

// This makes the calls that saving.stet and `session.catch_up` do when there's room to save, with
// no page to slow it down.
type Tab { shelf: Shelf, play: Game }

fn Tab.new(browser: Browser, day: DayKey) -> Tab {
  shelf = Shelf(browser.saves, saved_day => browser.steps.get(saved_day))
  Tab { shelf, play: shelf.open(browser.saves, day) }
}

fn Tab.save(edit self, edit browser: Browser) {
  @shelf.put(@play, browser.steps.get(@play.day))
  if browser.saves.is_due(@play) {
    match @play.day {
      :week(_) => browser.saves.week.note(@play)
      :mine(id, group) => browser.saves.mine.note(id, group, @play.tapes, @play.you)
    }
  }

  @shelf.save((day, text) => {
    browser.steps[day] = text
    true
  })
}

fn Tab.hear(edit self, browser: Browser) {
  @shelf.catch_up(browser.saves)
  @play = browser.saves.follow(@play) else panic("no day is deleted")
}

// Makes one step, which changes the recordings.
fn Tab.record(edit self, edit dice: random.Rng) {
  loop {
    var tried = copy @play
    tried.take_over(dice.below(3))
    tried.seek(dice.below(30))
    tried.send(:queue(papers.Stamp.all[dice.below(6)])) catch _ { continue }
    if tried.tapes == @play.tapes { continue }
    @play = tried
    return
  }
}

// Places in a day's row of versions. A tab knows of those from `oldest` on, and can go to those
// from `first` to `last`.
type Reach { oldest: Int = 0, first: Int = 0, last: Int = 0 }

// Every version of a day's recordings, in order. They're now the one that's `at`.
type Row {
  versions: List<List<Tape>> = [blank_tapes()],
  at: Int = 0,
  tabs: List<Reach> = [Reach {}, Reach {}],
  saved: Reach = Reach {},
}

fn Row.move_to(edit self, at: Int, here: Int) {
  oldest = max(@tabs[here].oldest, at - 20)
  @at = at
  @saved = Reach { oldest, first: oldest, last: min(@tabs[here].last, at + 20) }
  @tabs[1 - here] = Reach { oldest, first: at, last: at }
}

type Move = record | undo | redo | change_day | reload

test "whatever two tabs do, Undo and Redo go along one row of versions for each day" {
  set_time_limit(120s)
  var dice = random.new(each(0..30))
  two_days = [monday, each(DayKey.week(:sunday), sunday_remixed)]
  var browser = Browser(), rows = [Row {}, Row {}], day_of = [0, 0]
  var tabs = [Tab(browser, monday), Tab(browser, monday)]
  for _ in 0..40 {
    (here, move) = (dice.below(2), Move.all[dice.below(Move.all.size)])

    // A long run of one move goes past what's saved.
    times = if dice.below(4) == 0 { 25 } else { 1 }
    for _ in 0..times {
      day = day_of[here]
      edit row = rows[day]
      match move {
        :record => {
          tabs[here].record(edit dice)
          row.versions = row.versions[..=row.at] + [tabs[here].play.tapes]
          row.tabs[here].last = row.at + 1
          row.move_to(row.at + 1, here)
        }
        :undo => {
          tabs[here].play.undo()
          if row.at > row.tabs[here].first { row.move_to(row.at - 1, here) }
        }
        :redo => {
          tabs[here].play.redo()
          if row.at < row.tabs[here].last { row.move_to(row.at + 1, here) }
        }
        :change_day => {
          day_of[here] = 1 - day
          tabs[here].play = tabs[here].shelf.open(browser.saves, two_days[1 - day])
        }
        :reload => {
          tabs[here] = Tab(browser, two_days[day])
          for edit any_row in rows { any_row.tabs[here] = any_row.saved }
        }
      }

      tabs[here].save(edit browser)
      tabs[1 - here].hear(browser)
      for i, tab in tabs {
        shown = rows[day_of[i]]
        expect tab.play.tapes == shown.versions[shown.at]
        expect tab.play.history.undos.size == shown.at - shown.tabs[i].first
        expect tab.play.history.redos.size == shown.tabs[i].last - shown.at
      }
    }
  }
}

fn steps_after_reload(browser: Browser) -> Int { Tab(browser, monday).play.history.undos.size }

test "a day keeps 1,000 steps, however it was opened" {
  set_time_limit(120s)
  var dice = random.new(0), browser = Browser()
  var tab = Tab(browser, monday), other = Tab(browser, monday)
  other.record(edit dice)
  other.save(edit browser)
  if each(true, false) { tab.hear(browser) } else { tab = Tab(browser, monday) }
  for _ in 0..1001 {
    tab.record(edit dice)
    tab.save(edit browser)
  }

  tab.play = tab.shelf.open(browser.saves, monday)
  for _ in 0..1000 {
    expect tab.play.can_undo()
    tab.play.undo()
  }

  // The step before these was dropped, so the other tab's doesn't lead here.
  tab.save(edit browser)
  expect not tab.play.can_undo() and steps_after_reload(browser) == 0
}

test "a tab that never heard of another's change still can't undo past it" {
  var dice = random.new(0), browser = Browser()
  var tab = Tab(browser, monday), other = Tab(browser, monday)
  tab.record(edit dice)
  tab.save(edit browser)
  other.hear(browser)
  other.record(edit dice)
  other.save(edit browser)
  tab.play = tab.shelf.open(browser.saves, monday)
  tab.save(edit browser)
  expect tab.play.tapes == other.play.tapes and not tab.play.can_undo()
  expect steps_after_reload(browser) == 2
}

test "looking at a day doesn't save over a minute that another tab has ended" {
  var dice = random.new(0), browser = Browser()
  var tab = Tab(browser, monday)
  tab.record(edit dice)
  tab.save(edit browser)
  var other = Tab(browser, monday)
  other.play.seek(0)
  other.play.end_minute()
  other.save(edit browser)
  tab.hear(browser)
  tab.play = tab.shelf.open(browser.saves, monday)
  tab.save(edit browser)
  expect tab.play.can_undo() and steps_after_reload(browser) == 2
}

test "a day's steps outlast an edit, but not a new group, even if its tapes were blank already" {
  var dice = random.new(0), browser = Browser()
  var tab = Tab(browser, sunday_remixed)
  tab.record(edit dice)
  tab.play.start_over()
  tab.save(edit browser)
  var design = Design.remix(:sunday)
  design.level.windows[0].takes = 9
  (is_new_group, group, steps) = each((false, 0, 2), (true, 1, 0))
  if is_new_group {
    browser.saves.mine.regroup(1, design)
  } else {
    browser.saves.mine.revise(1, design)
  }

  tab.shelf.catch_up(browser.saves)
  expect tab.shelf.entries.has(sunday_remixed) == not is_new_group
  for shelf in [tab.shelf, Tab(browser, monday).shelf] {
    reopened = shelf.open(browser.saves, :mine(1, group))
    expect reopened.level == design.level and reopened.history.undos.size == steps
  }
}
