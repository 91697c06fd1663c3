import json { RawJson }
import ../rules/tape { Action }
import ./design { Design }
import ./game { blank_tapes, max_selves }
import ./progress { Record }
import ./salvage
import ./samples { full_solution, reopened, small, small_win }

test "whatever was saved, the day opens" (first: Tape, second: Tape, you: Int) {
  tapes = [first, second] + List.filled(6, Tape {})
  game = reopened(Progress { records: [Record { day: :friday, tapes, you, best: none }] }, :friday)
  expect game.tapes == tapes or game.tapes == blank_tapes()
}

test "a won day comes back from its save as it was, whichever self you are" {
  (day, you) = (each(Day.all), each(0..max_selves))
  tapes = full_solution(day)
  var week = Progress {}
  week.note(Game(day, tapes, you))
  game = reopened(json.decode<Progress>(json.encode(week)), day)
  expect (game.tapes, game.you) == (tapes, you)
}

// Monday has two tourists.
fn is_loaded(second: Size, action: Action) -> Bool {
  var tapes = blank_tapes()
  tapes[0].record(second, action)
  week = Progress { records: [Record { day: :monday, tapes, you: 0, best: none }] }
  reopened(week, :monday).tapes == tapes
}

test is_loaded {
  59, :pass(1, :owner, :me(7)) => true
  60, :pass(1, :owner, :me(7)) => false
  0, :pass(2, :owner, :me(0))  => false
  0, :pass(0, :owner, :me(8))  => false
  0, :pass(0, :me(-1), :owner) => false
  0, :walk(:tourist(2))        => false
  0, :step_up(:photo, -1)      => false
  0, :stray_pass(1, true)      => true
  0, :stray_pass(2, true)      => false
}

test "a save is due when the tapes, the self or the day of the week differ from what's saved" {
  var saves = Saves {}
  id = saves.mine.add(Design.remix(:monday))
  day = each(DayKey.week(:monday), :mine(id, 0))
  saves.week.note(Game(:monday, blank_tapes(), 0))
  var game = saves.game(day)
  expect not saves.is_due(game)
  if each(true, false) { game.take_over(1) } else { game.send(:visit(0)) }
  expect saves.is_due(game)
  saves.week.note(Game(:tuesday, blank_tapes(), 0))
  expect saves.is_due(saves.game(day)) == (day is :week(_))
  saves.mine.delete(id)
  expect saves.is_due(game) == (day is :week(_))
}

const wrong_values: List<Text> = [
  "0", "-1", "1", "2", "3", "9", "0.5", "9223372036854775807", "1e400", "null", `""`, `"wiat"`,
  `"monday"`, `"tuesday"`, `"wednesday"`, "[]", "\{}",
]

// Where each value in this JSON begins and ends, from the whole down to a word, and each name too.
fn spans_of(text: Str) -> List<(Int, Int)> {
  var spans = List<(Int, Int)>(), open = List<Int>(), word = 0
  for at, byte in text.bytes {
    if byte is not '[' | '{' | ']' | '}' | ',' | ':' { continue }
    if word < at { spans.push((word, at)) }
    word = at + 1
    if byte is '[' | '{' { open.push(at) }
    if byte is ']' | '}' { spans.push((open.pop() else panic("it was opened"), at + 1)) }
  }

  spans
}

// This save with each thing in one day's part of it changed in turn, or written twice, in every way
// that leaves it JSON.
fn spoiled(save: Str, part: Str) -> List<Text> {
  (head, some(tail)) = save.cut_text(part) else panic("the part is in the save")
  var versions = List<Text>()
  for (from, to) in spans_of(part) {
    was = part[from..to]
    for value in wrong_values + ["{was},{was}", "{was}:0,{was}"] {
      version = "{head}{part[..from]}{value}{part[to..]}{tail}"
      if json.try_decode<RawJson>(version) is not none { versions.push(version) }
    }
  }

  versions
}

test "whatever is wrong within one of my days, the others are read as they were saved" {
  set_time_limit(120s)
  var mine = MyDays()
  for title in ["First", "Second", "Third"] {
    mine.note(mine.add(Design { ..small, title }), 0, small_win, 0)
  }

  id = each(1..=3)
  for text in spoiled(json.encode(mine), json.encode((id, mine.days[id]))) {
    loaded = salvage.read_my_days(text) else MyDays()
    for other, day in mine.days { expect other == id or loaded.days.values().has(day) }

    // A day that stopped the page from loading would cost the others too.
    saves = Saves { mine: loaded }
    for kept, day in loaded.days { _ = saves.game(:mine(kept, day.group)) }
  }
}

test "whatever is wrong within one of the week's days, the others keep their recordings and stars" {
  set_time_limit(120s)
  var week = Progress {}, begun = Game(:tuesday, blank_tapes(), 0)
  begun.send(:visit(0))
  week.note(Game(:monday, full_solution(:monday), 1))
  week.note(begun)
  week.note(Game(:wednesday, full_solution(:wednesday), 1))
  part = week.records[each(0..3)]
  for text in spoiled(json.encode(week), json.encode(part)) {
    loaded = Saves { week: salvage.read_week(text) else Progress {} }
    _ = loaded.game(:week(part.day))
    for other in week.records {
      if other.day == part.day { continue }
      expect not loaded.has_other_tapes(:week(other.day), other.tapes)
        and loaded.has_other_tapes(:week(other.day), blank_tapes())
      if other.best is some(best) {
        expect loaded.week.best(other.day) is some(kept) and kept <= best
      }
    }
  }
}

test "a spoiled name for the day that was open costs nothing" {
  var week = Progress {}
  week.note(Game(:tuesday, full_solution(:tuesday), 1))
  text = json.encode(week)
  expect salvage.read_week(text) == week
  expect salvage.read_week(text.replace(`"today":"tuesday"`, `"today":"tuseday"`))
    == Progress { ..week, today: :monday }
}

test "a save that can't be told apart into days isn't read" {
  text = each("", "nonsense", "[]", `{"days":3,"records":3}`, `{"days":[[1,{"design":`)
  expect salvage.read_my_days(text) is none and salvage.read_week(text) is none
}
