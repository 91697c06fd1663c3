// A day as its maker set it out, and the limits that it has to keep to.
import unicode
import ../rules/level { Hours, Level, Tourist, minute }
import ../rules/papers { Stamp, depends_on }
import ./days { Day }

pub const max_title = 30
pub const max_name = 10
pub const max_tourists = 8
pub const max_turn = 20

// A character can take any number of bytes, and this is what a link has room for beside any win.
pub const max_text_bytes = 800

pub data Design { title: Text, level: Level }

pub fn Design.starter() -> Design {
  ada = Tourist { name: "Ada", arrives: 0, wants: [:photo] }
  Design { title: "My day", level: in_full(Level { tourists: [ada] }) }
}

pub fn Design.remix(day: Day) -> Design { Design { title: day.title, level: in_full(day.level()) } }

fn in_full(level: Level) -> Level {
  Level { tourists: level.tourists, windows: Stamp.all.map(window => level.hours(window)) }
}

// Stamps and windows have to be listed in the wall's order, and texts trimmed, so that two designs
// of the same day are equal.
pub fn Design.is_within_limits(self) -> Bool {
  spec tourists = @level.tourists
  claim if result { 1 <= tourists.size <= 8 and @level.windows.size == 6 }
  claim if result {
    every tourist in tourists {
      0 <= tourist.arrives <= 59 and not tourist.wants.is_empty() and is_closed(tourist.wants)
    }
  }

  claim if result {
    every hours in @level.windows {
      1 <= hours.takes <= 20 and 0 <= hours.opens <= 59 and 0 <= hours.last_entry <= 60
    }
  }

  names = @level.tourists.map(tourist => tourist.name)
  is_label(@title, max_title)
    and 1 <= @level.tourists.size <= max_tourists
    and @level.tourists.all(is_fit_tourist)
    and Set.of(names.map(name => initial_key(name))).size == names.size
    and @title.size + names.sum(name => name.size) <= max_text_bytes
    and @level.windows.map(hours => hours.window) == Stamp.all
    and @level.windows.all(are_fit_hours)
}

// Whether these stamps include all that they depend on.
pub spec fn is_closed(wants: [Stamp]) -> Bool {
  every stamp in wants {
    every earlier: Stamp {
      if depends_on(stamp, earlier) { wants.has(earlier) }
    }
  }
}

fn is_fit_tourist(tourist: Tourist) -> Bool {
  wants = tourist.wants
  is_label(tourist.name, max_name)
    and 0 <= tourist.arrives < minute
    and not wants.is_empty()
    and wants == Stamp.all.filter(stamp => wants.has(stamp))
    and wants.all(stamp => stamp.needs().all(earlier => wants.has(earlier)))
}

fn are_fit_hours(hours: Hours) -> Bool {
  hours.takes <= max_turn and 0 <= hours.opens < minute and 0 <= hours.last_entry <= minute
}

// Whether this can be a title or a name. It has to be one line, with something in it to see.
pub fn is_label(text: Str, longest: Int) -> Bool {
  text == unicode.trim(text)
    and not initial(text).is_empty()
    and not (text.has('\n') or text.has('\r'))
    and unicode.grapheme_count(text) <= longest
}

// The first character that shows, with any accents on it.
pub fn initial(name: Str) -> Text {
  for character in unicode.graphemes(name) {
    for c in character.chars {
      if not (c.is_space() or c < ' ' or unicode.is_default_ignorable(c)) { return character }
    }
  }

  ""
}

pub fn initial_key(name: Str) -> Text { unicode.name_key(initial(name)) }

// Whether the two play alike, whatever they and their tourists are called.
pub fn Design.plays_like(self, other: Design) -> Bool {
  @level.windows == other.level.windows
    and @level.tourists.map(arrival_and_wants) == other.level.tourists.map(arrival_and_wants)
}

fn arrival_and_wants(tourist: Tourist) -> (Int, List<Stamp>) { (tourist.arrives, tourist.wants) }

// What saving this makes of a day that was `start` when the editing began, and is now `present`.
// It can break the limits, if a new name clashes with one that was saved in between.
pub fn Design.saved_over(self, start: Design, present: Design) -> Design {
  spec is_only_renamed =
    @has_rules_of(start) and present.level.tourists.size == start.level.tourists.size
  claim if not is_only_renamed { result == self }

  // Nothing that was saved in between is lost, except a title or a name that was changed here too.
  claim if is_only_renamed {
    result.has_rules_of(present)
      and result.title == (if @title == start.title { present.title } else { @title })
      and every i, tourist in result.level.tourists {
        typed = @level.tourists[i].name
        is_kept = typed == start.level.tourists[i].name
        tourist.name == if is_kept { present.level.tourists[i].name } else { typed }
      }
  }

  if not @plays_like(start) or present.level.tourists.size != @level.tourists.size { return self }
  var merged = copy present
  if @title != start.title { merged.title = @title }
  for i, tourist in @level.tourists {
    if tourist.name != start.level.tourists[i].name { merged.level.tourists[i].name = tourist.name }
  }

  merged
}

// They have the same arrivals, stamps and windows.
spec fn Design.has_rules_of(self, other: Design) -> Bool {
  @level.windows == other.level.windows
    and @level.tourists.size == other.level.tourists.size
    and every i, tourist in @level.tourists {
      tourist.arrives == other.level.tourists[i].arrives
        and tourist.wants == other.level.tourists[i].wants
    }
}
