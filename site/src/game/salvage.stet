// Reading a save that may be damaged. If the whole can't be read, each day is read by itself, so a
// spoiled one doesn't cost the others.
import json { Json, RawJson }
import ../rules/replay { Replay }
import ./days { Day }
import ./game { selves_in }
import ./my_days { MyDay, MyDays, Saved }
import ./progress { Progress, Record }
import ./recordings { fits_day }

// The two saves, with their days still to be read.
data UnreadWeek is Json { today: RawJson?, records: List<RawJson> = [] }
data UnreadDays is Json { days: List<RawJson>, next_id: Int }

fn readable<T: Json + Owned>(days: [RawJson]) -> List<T> {
  days.filter_map(day => json.try_decode<T>(day.text()))
}

pub fn read_week(text: Str) -> Progress? {
  saved = json.try_decode<Progress>(text) else try read_week_by_day(text)
  var records = List<Record>()
  for record in saved.records {
    if records.find_where(other => other.day == record.day) is some(at) {
      records[at] = likelier(records[at], record)
    } else {
      records.push(record)
    }
  }

  Progress { ..saved, records }
}

fn read_week_by_day(text: Str) -> Progress? {
  unread = try json.try_decode<UnreadWeek>(text)
  Progress {
    today: json.try_decode<Day>(unread.today?.text() else "") else :monday,
    records: readable<Record>(unread.records),
  }
}

// Two records name one day if either's name is spoiled. Nothing says which, so this keeps the
// recordings that suit the day better, and the better result.
fn likelier(first: Record, second: Record) -> Record {
  best = [first, second].filter_map(record => record.best).min()
  Record { ..if merit(second) > merit(first) { second } else { first }, best }
}

// Whether there's a recording that fits the day, whether it's unflagged, and how long it is.
fn merit(record: Record) -> (Bool, Bool, Int) {
  (level, tapes) = (record.day.level(), record.tapes)
  if not fits_day(level, tapes, record.you) or selves_in(tapes) == 0 { return (false, false, 0) }
  (true, Replay(level, tapes).flags().is_empty(), tapes.sum(tape => tape.actions.size))
}

pub fn read_my_days(text: Str) -> MyDays? {
  if json.try_decode<MyDays>(text) is some(whole) { return whole }
  unread = try json.try_decode<UnreadDays>(text)
  var saved = Saved { days: Map(), next_id: unread.next_id }
  for (id, day) in readable<(Int, MyDay)>(unread.days) {
    if not saved.days.has(id) {
      saved.days[id] = day
    } else if saved.next_id < Int.max_value() {
      // One of the two ids is spoiled. Nothing says which, so both days are kept.
      saved.days[saved.next_id] = day
      saved.next_id += 1
    }
  }

  MyDays.from_stand_in(saved)
}
