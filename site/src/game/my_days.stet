// The days that you've made or been sent, with their recordings and their wins.
import json { Json }
import ../rules/tape { Tape }
import ./challenge { Challenge, is_win }
import ./design { Design }
import ./game { blank_tapes, selves_in }
import ./score { TeamSize, stars }

pub const max_days = 20

// `group` goes up whenever tourists are added or removed, which parts the day from its old steps.
// `win` is the one that sets par, and `best` is the fewest selves in any of your own.
pub data MyDay {
  design: Design,
  group: Int = 0,
  tapes: List<Tape>,
  you: Int = 0,
  win: List<Tape>? = none,
  best: TeamSize? = none,
}

MyDay is Json

pub fn MyDay.par(self) -> Int? { @win.map(tapes => selves_in(tapes)) }

pub fn MyDay.stars(self) -> Int { stars(@par(), @best) }

// What the day's link holds.
pub fn MyDay.challenge(self) -> Challenge? {
  claim if @is_sound() { (result is none) == (@win is none) }
  claim if result is some(shared) { shared.design == @design and @win == shared.win }

  Challenge.of(@design, try @win)
}

// The day is within the limits, its par can be met, and you have never done better than that.
pub spec fn MyDay.is_sound(self) -> Bool {
  @design.is_within_limits()
    and (if @win is some(tapes) { is_win(@design.level, tapes) })
    and (if @best is some(best) { @par() is some(par) and par <= best })
}

// A win takes the place of the one that's there only if it has fewer selves.
fn MyDay.offer(edit self, win: [Tape]) {
  if @par() is some(par) and par <= selves_in(win) { return }
  @win = some(win)
}

fn MyDay.count_own_tapes(edit self) {
  if not is_win(@design.level, @tapes) { return }
  selves = TeamSize.of(selves_in(@tapes)) else panic("a win takes from one to eight selves")
  @offer(copy @tapes)
  @best = min(selves, @best else selves)
}

// They're in order from the oldest. An id is never used again, so a deleted day stays deleted.
pub type MyDays { pub readonly days: Map<Int, MyDay>, next_id: Int }
  claim @days.size <= 20
  claim every id, day in @days { day.is_sound() and id < @next_id }

pub data Full {}

pub fn MyDays.new() -> MyDays { MyDays { days: Map(), next_id: 1 } }

pub fn MyDays.is_full(self) -> Bool { @days.size >= max_days }

spec fn MyDays.agrees_except(self, id: Int, other: MyDays) -> Bool {
  every some_id: Int {
    some_id == id or @days.get(some_id) == other.days.get(some_id)
  }
}

// Returns the new day's id.
pub fn MyDays.add(edit self, design: Design) -> Int {
  require design.is_within_limits()
  claim fails == (old @days.size == 20)
  claim if fails { identical(self, old self) }
  claim if succeeds {
    not (old @days).has(result) and @agrees_except(result, old self)
  }

  claim if succeeds {
    @days.get(result) is some(day)
      and day.design == design
      and day.tapes == blank_tapes()
      and day.win is none
      and day.best is none
  }

  if @is_full() { fail Full {} }
  id = copy @next_id
  @next_id += 1
  @days[id] = MyDay { design, tapes: blank_tapes() }
  id
}

// Takes in a link's day, and returns its id.
pub fn MyDays.receive(edit self, sent: Challenge) -> Int {
  spec before = old @days
  spec is_known = any _, day in before { day.design == sent.design }
  claim fails == (not is_known and before.size == 20)
  claim if fails { identical(self, old self) } else { @agrees_except(result, old self) }

  // It's just the day that was sent, and the oldest such, if there's one already.
  claim if succeeds {
    @days.get(result) is some(day)
      and day.design == sent.design
      and is_better_of(day.win, before.get(result)?.win, sent.win)
      and before.has(result) == is_known
      and every id, other in before { other.design != sent.design or result <= id }
  }

  // No link changes a recording, or earns a star.
  claim every id, day in @days {
    if before.get(id) is some(was) {
      day == MyDay { ..was, win: day.win } and day.stars() <= was.stars()
    } else {
      day.tapes == blank_tapes() and day.stars() == 0
    }
  }

  id = @oldest_with(sent.design) else @add(sent.design)
  var day = copy @days[id]
  day.offer(sent.win)
  @days[id] = day
  id
}

fn MyDays.oldest_with(self, design: Design) -> Int? {
  @days.keys().filter(id => @days[id].design == design).min()
}

pub fn MyDays.delete(edit self, id: Int) {
  claim not @days.has(id) and @agrees_except(id, old self)

  @days.retain((other, _) => other != id)
}

// Saves your recordings, unless the day or the tourists that they were made for have gone.
pub fn MyDays.note(edit self, id: Int, group: Int, tapes: [Tape], you: Int) {
  claim @agrees_except(id, old self)
  claim if (old @days).get(id) is some(was) and was.group == group {
    @days.get(id) is some(day)
      and day.design == was.design
      and day.group == group
      and day.tapes == tapes
      and day.you == you
      and counts(day, was.win, was.best)
  } else {
    @days.get(id) == (old @days).get(id)
  }

  var day = copy (@days.get(id) else return)
  if day.group != group { return }
  day.tapes = tapes
  day.you = you
  day.count_own_tapes()
  @days[id] = day
}

// Whether a day's wins are those that it had, with its present recordings counted in.
spec fn counts(day: MyDay, win: List<Tape>?, best: TeamSize?) -> Bool {
  if not is_win(day.design.level, day.tapes) { return day.win == win and day.best == best }
  selves = selves_in(day.tapes)
  is_better_of(day.win, win, day.tapes)
    and day.best is some(fewest)
    and fewest == min(selves, best else selves)
}

// The one with fewer selves is kept, and on a tie the one that was seen first.
spec fn is_better_of(kept: List<Tape>?, first: List<Tape>?, second: [Tape]) -> Bool {
  kept is some(tapes)
    and if first is some(earlier) and selves_in(earlier) <= selves_in(second) {
      tapes == earlier
    } else {
      tapes == second
    }
}

// Gives a day a new group of tourists, and so a fresh start.
pub fn MyDays.regroup(edit self, id: Int, design: Design) {
  require design.is_within_limits()
  claim @agrees_except(id, old self) and @days.has(id) == (old @days).has(id)
  claim if (old @days).get(id) is some(was) and @days.get(id) is some(day) {
    day.design == design and is_regrouped_from(day, was)
  }

  group = (@days.get(id) else return).group + 1
  @days[id] = MyDay { design, group, tapes: blank_tapes() }
}

spec fn is_regrouped_from(day: MyDay, was: MyDay) -> Bool {
  day.group > was.group and day.tapes == blank_tapes() and day.win is none and day.best is none
}

// Changes a day whose tourists stay, and keeps its recordings.
pub fn MyDays.revise(edit self, id: Int, design: Design) {
  require design.is_within_limits()
  claim @agrees_except(id, old self) and @days.has(id) == (old @days).has(id)
  claim if (old @days).get(id) is some(was) and @days.get(id) is some(day) {
    day.design == design and is_revised_from(day, was)
  }

  was = copy (@days.get(id) else return)

  // Another tab may have added or removed a tourist too late for the editor to hear of it.
  if design.level.tourists.size != was.design.level.tourists.size { return @regroup(id, design) }
  var day = MyDay { ..was, design }
  if not (design.plays_like(was.design) and day.has_true_win()) { day.count_afresh() }
  @days[id] = day
}

spec fn is_revised_from(day: MyDay, was: MyDay) -> Bool {
  if day.design.level.tourists.size != was.design.level.tourists.size {
    return is_regrouped_from(day, was)
  }

  is_only_renamed = day.design.plays_like(was.design)
    and (if was.win is some(tapes) { is_win(day.design.level, tapes) })
  day.group == was.group
    and day.tapes == was.tapes
    and day.you == was.you
    and if is_only_renamed {
      day.win == was.win and day.best == was.best
    } else {
      counts(day, none, none)
    }
}

fn MyDay.has_true_win(self) -> Bool {
  if @win is some(tapes) { is_win(@design.level, tapes) } else { true }
}

fn MyDay.count_afresh(edit self) {
  @win = none
  @best = none
  @count_own_tapes()
}

pub data Saved { days: Map<Int, MyDay>, next_id: Int }

pub MyDays is Json

// What's read from the browser isn't trusted.
pub MyDays is StandIn {
  fn stand_in(self) -> Saved { Saved { days: @days, next_id: @next_id } }

  fn from_stand_in(take saved: Saved) -> MyDays? {
    var days = Map<Int, MyDay>()
    for id, day in saved.days {
      if id < saved.next_id and days.size < max_days and day.design.is_within_limits() {
        days[id] = mended(day)
      }
    }

    MyDays { days, next_id: saved.next_id }
  }
}

fn mended(take day: MyDay) -> MyDay {
  is_best_in_reach = if day.best is some(best) {
    day.par() is some(par) and par <= best
  } else {
    true
  }

  if not (day.has_true_win() and is_best_in_reach) { day.count_afresh() }
  day
}
