// Plays every self's tape together, from the top of the minute until the train leaves.
import ./level { Level, minute }
import ./papers { Holder }
import ./person { Cause, Person }
import ./station { Station, is_top_of_minute }
import ./tape { Action, Tape }

pub data Flag { second: Int, who: Int, action: Action, cause: Cause }

// There's a frame for the start of each second, and one more for the train's departure.
pub type Replay { pub readonly frames: List<Station> }
  claim @frames.size == minute + 1
  claim every second, frame in @frames { frame.now == second }

pub fn Replay.new(level: Level, tapes: [Tape]) -> Replay {
  // In every second, every self tries just what's on its tape, whatever the others have done.
  claim every second in 0..minute { has_played(result.frames[second + 1], tapes, second) }

  // The minute starts afresh, and nothing happens in it but the selves' turns and the clock's
  // ticks.
  claim is_top_of_minute(result.frames[0], level, tapes.size)
  claim every second in 0..minute {
    follows(result.frames[second], result.frames[second + 1], level, tapes)
  }

  // Papers never go astray, lose a stamp, or get one from a window that their holder isn't at.
  claim every second in 0..minute {
    are_papers_safe(result.frames[second], result.frames[second + 1])
  }

  var station = Station(level, tapes.size)
  var frames: List<Station> = [station]
  for second in 0..minute {
    invariant station.now == second
      and station.team.size == tapes.size
      and frames.size == second + 1
    invariant every earlier in 0..second { has_played(frames[earlier + 1], tapes, earlier) }
    invariant is_top_of_minute(frames[0], level, tapes.size) and frames[second] == station
    invariant every earlier in 0..second {
      follows(frames[earlier], frames[earlier + 1], level, tapes)
    }

    invariant every earlier in 0..second { are_papers_safe(frames[earlier], frames[earlier + 1]) }

    take_turns(edit station, level, tapes)
    station.advance()
    frames.push(station)
  }

  Replay { frames }
}

spec fn has_played(station: Station, tapes: [Tape], second: Int) -> Bool {
  station.now == second + 1
    and station.team.size == tapes.size
    and every who in 0..tapes.size { station.team[who].latest.action == tapes[who].at(second) }
}

spec fn are_papers_safe(frame: Station, next: Station) -> Bool {
  next.papers.size == frame.papers.size and every tourist, papers in next.papers {
    was = frame.papers[tourist]
    is_stamped_in_person = papers.holder is :me(who)
      and next.team.get(who) is some(holder)
      and holder.place is :window(window)
      and papers.stamps == was.stamps + [window]
    (papers.holder == was.holder or was_passed(next.team, tourist, papers.holder))
      and (papers.stamps == was.stamps or is_stamped_in_person)
  }
}

spec fn was_passed(team: [Person], tourist: Int, holder: Holder) -> Bool {
  any person in team {
    person.latest.flag is none
      and person.latest.action is :pass(papers, _, to)
      and papers == tourist
      and to == holder
  }
}

spec fn follows(frame: Station, next: Station, level: Level, tapes: [Tape]) -> Bool {
  any acted: Station {
    are_turns_taken(frame, acted, level, tapes) and next == advanced(acted)
  }
}

// The station before each self's turn in one second, and after the last.
spec data Turns { moments: List<Station> }

// Each self makes one attempt, on the station as the selves with lower numbers have left it.
spec fn are_turns_taken(before: Station, after: Station, level: Level, tapes: [Tape]) -> Bool {
  any turns: Turns {
    is_turn_by_turn(turns, level, tapes, before.now)
      and turns.moments[0] == before
      and turns.moments[tapes.size] == after
  }
}

spec fn is_turn_by_turn(turns: Turns, level: Level, tapes: [Tape], second: Int) -> Bool {
  turns.moments.size == tapes.size + 1 and every who, tape in tapes {
    turns.moments[who + 1] == attempted(turns.moments[who], level, who, tape.at(second))
  }
}

// A claim can't call a method that edits, so it names the station's two steps by these.
fn attempted(take station: Station, level: Level, who: Int, action: Action) -> Station {
  station.attempt(level, who, action)
  station
}

fn advanced(take station: Station) -> Station {
  station.advance()
  station
}

// Within a second, the earlier selves act first.
pub fn take_turns(edit station: Station, level: Level, tapes: [Tape]) {
  claim are_turns_taken(old station, station, level, tapes)
  claim station.now == old station.now and station.team.size == old station.team.size
  claim every who in 0..tapes.size {
    station.team[who].latest.action == tapes[who].at(station.now)
  }

  claim station.papers.size == old station.papers.size
  claim every tourist, papers in station.papers {
    was = (old station).papers[tourist]
    papers.stamps == was.stamps
      and (papers.holder == was.holder or was_passed(station.team, tourist, papers.holder))
  }

  spec var moments: List<Station> = [station]
  for who, tape in tapes {
    invariant is_turn_by_turn(Turns { moments }, level, tapes[..who], station.now)
    invariant moments[0] == old station and moments[who] == station
    invariant who <= station.team.size and station.papers.size == old station.papers.size
    invariant every tourist, papers in station.papers {
      was = (old station).papers[tourist]
      papers.stamps == was.stamps
        and (papers.holder == was.holder or was_passed(station.team[..who], tourist, papers.holder))
    }

    station.attempt(level, who, tape.at(station.now))
    spec moments += [station]
  }
}

// Every action that was impossible, in order of time.
pub fn Replay.flags(self) -> List<Flag> {
  // The list leaves out no flag, and makes none up.
  claim every frame in @frames {
    every who, person in frame.team {
      if person.latest.flag is not none {
        any flag in result { flag.second + 1 == frame.now and flag.who == who }
      }
    }
  }

  claim every flag in result { was_raised(@frames, flag) }

  var flags = List<Flag>()
  for frame in @frames {
    for who, person in frame.team {
      cause = person.latest.flag else continue
      flags.push(Flag { second: frame.now - 1, who, action: person.latest.action, cause })
    }
  }

  flags
}

// An attempt is recorded in the frame that follows its second.
spec fn was_raised(frames: [Station], flag: Flag) -> Bool {
  frames.get(flag.second + 1) is some(frame)
    and frame.team.get(flag.who) is some(person)
    and person.latest.action == flag.action
    and person.latest.flag == flag.cause
}

// The first second, from this one on, at which a self is neither walking nor being served.
pub fn Replay.next_free(self, who: Int, from: Int) -> Int? {
  @frames.find_where(frame => frame.now >= from and not frame.team[who].is_busy())
}

pub fn Replay.boards_at(self, level: Level, tourist: Int) -> Int? {
  @frames.find_where(frame => frame.is_aboard(level, tourist))
}

pub fn Replay.is_success(self, level: Level) -> Bool {
  // A day is never won with somebody left behind, or with a self that couldn't repeat its part.
  spec papers = @frames[minute].papers
  spec is_everyone_stamped = every i, tourist in level.tourists {
    i < papers.size
      and papers[i].holder is :owner
      and every stamp in tourist.wants { papers[i].stamps.has(stamp) }
  }

  spec is_unflagged = every frame in @frames {
    every person in frame.team { person.latest.flag is none }
  }

  claim result == (is_everyone_stamped and is_unflagged)

  for tourist in 0..level.tourists.size {
    if not @frames[minute].is_aboard(level, tourist) { return false }
  }

  @frames.all(frame => frame.team.all(person => person.latest.flag is none))
}
