// A design while it's being edited: each field as it was typed, and what's wrong with it.
import unicode
import ../rules/level { Hours, Level, Seconds, Tourist, minute }
import ../rules/papers { Stamp, depends_on }
import ./design { Design, initial_key, is_label, max_name, max_text_bytes, max_title, max_turn }
import ./words

pub data TouristRow { key id: Int, name: Text, arrives: Text, wants: List<Stamp> }
pub data WindowRow { key window: Stamp, takes: Text, opens: Text, last_entry: Text }

// The tourists that it began with have the ids below `first_size`.
pub data Draft {
  title: Text,
  tourists: List<TouristRow>,
  windows: List<WindowRow>,
  first_size: Int,
}

pub fn Draft.new(start: Design) -> Draft {
  var tourists = List<TouristRow>()
  for id, tourist in start.level.tourists {
    arrives = words.time(tourist.arrives)
    tourists.push(TouristRow { id, name: tourist.name, arrives, wants: tourist.wants })
  }

  windows = start.level.windows.map(hours => WindowRow {
    window: hours.window,
    takes: "{hours.takes}",
    opens: words.time(hours.opens),
    last_entry: words.time(hours.last_entry),
  })

  Draft { title: start.title, tourists, windows, first_size: tourists.size }
}

pub fn Draft.add_tourist(edit self) {
  id = max(@first_size, (@tourists.last()?.id else 0) + 1)
  @tourists.push(TouristRow { id, name: "", arrives: "0:00", wants: [:photo] })
}

pub fn Draft.remove_tourist(edit self, id: Int) { @tourists.retain(row => row.id != id) }

// Recordings know tourists by their places in the row, so a swap of one for another counts too.
pub fn Draft.has_same_tourists(self) -> Bool {
  @tourists.size == @first_size and @tourists.all(row => row.id < @first_size)
}

// Ticks a stamp and all that it depends on, or unticks it and all that depend on it.
pub fn TouristRow.tick(edit self, stamp: Stamp, is_ticked: Bool) {
  wants = copy @wants
  @wants = Stamp.all.filter(other => if is_ticked {
    wants.has(other) or rests_on(stamp, other)
  } else {
    wants.has(other) and not rests_on(other, stamp)
  })
}

fn rests_on(stamp: Stamp, base: Stamp) -> Bool {
  stamp == base or Stamp.all.any(earlier => depends_on(stamp, earlier) and rests_on(earlier, base))
}

// The day that this sets out, unless something is wrong with it.
pub fn Draft.design(self) -> Design? {
  claim if result is some(made) { made.is_within_limits() }

  var level = Level { tourists: [] }
  for row in @tourists {
    arrives = try read_time(row.arrives, minute - 1)
    level.tourists.push(Tourist { name: unicode.trim(row.name), arrives, wants: row.wants })
  }

  for row in @windows {
    level.windows.push(Hours {
      window: row.window,
      takes: try read_turn(row.takes),
      opens: try read_time(row.opens, minute - 1),
      last_entry: try read_time(row.last_entry, minute),
    })
  }

  made = Design { title: unicode.trim(@title), level }
  if made.is_within_limits() { made } else { none }
}

// Reads "0:15", or just "15", since a phone's number pad has no colon.
fn read_time(typed: Str, latest: Int) -> Int? {
  second = match unicode.trim(typed).cut(':') {
    (seconds, none) => try seconds.parse_digits(10)
    ("0", some(seconds)) if seconds.size == 2 and seconds < "60" => try seconds.parse_digits(10)
    ("1", some("00")) => minute
    else => return none
  }

  if second <= latest { second } else { none }
}

fn read_turn(typed: Str) -> Seconds? {
  seconds = try unicode.trim(typed).parse_digits(10)
  if seconds <= max_turn { Seconds.of(seconds) } else { none }
}

pub type Field =
  | title
  | name(row: Int)
  | arrives(row: Int)
  | wants(row: Int)
  | takes(row: Int)
  | opens(row: Int)
  | last_entry(row: Int)

// Why a field blocks Save, if it does.
pub fn Draft.problem(self, field: Field) -> Text? {
  match field {
    :title => @label_problem("A title", unicode.trim(@title), max_title)
    :name(row) => @name_problem(row)
    :arrives(row) => time_problem(@tourists[row].arrives, minute - 1)
    :wants(row) if @tourists[row].wants.is_empty() => "Tick at least one stamp."
    :takes(row) if read_turn(@windows[row].takes) is none => "Give 1 to {max_turn} seconds."
    :wants(_) | :takes(_) => none
    :opens(row) => time_problem(@windows[row].opens, minute - 1)
    :last_entry(row) => time_problem(@windows[row].last_entry, minute)
  }
}

fn time_problem(typed: Str, latest: Int) -> Text? {
  if read_time(typed, latest) is not none { return none }
  "Give a time from 0:00 to {words.time(latest)}."
}

fn Draft.name_problem(self, row: Int) -> Text? {
  name = unicode.trim(@tourists[row].name)
  if @label_problem("A name", name, max_name) is some(problem) { return problem }
  for other, rival in @tourists {
    if other != row and initial_key(unicode.trim(rival.name)) == initial_key(name) {
      return "{unicode.trim(rival.name)} has the same initial."
    }
  }

  none
}

fn Draft.label_problem(self, what: Str, text: Str, longest: Int) -> Text? {
  if not is_label(text, longest) { return "{what} has 1 to {longest} characters." }
  sizes = [unicode.trim(@title).size] + @tourists.map(row => unicode.trim(row.name).size)
  if sizes.sum() <= max_text_bytes or text.size != sizes.max() { return none }
  "These characters take too much room for a link. Use fewer, or plainer ones."
}
