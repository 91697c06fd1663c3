// One day's play: the tapes so far, which self you are, and what the clock is doing.
import ../rules/errands { Errand }
import ../rules/level { Level, minute, second_of }
import ../rules/papers { Holder }
import ../rules/replay { Replay }
import ../rules/tape { Action, Tape }
import ./days { Day, DayKey }
import ./history { History, Snapshot }

pub const max_selves = 8

// The clock runs on to this time, while the train pulls out.
pub const train_gone = 65.0

pub type Phase = paused | running(until: Int) | waiting | departing | rewinding | won

// There's a tape for every self that could be, and a self whose tape is blank stays out of the
// hall.
pub type Game {
  pub readonly day: DayKey,
  pub readonly level: Level,
  pub readonly tapes: List<Tape>,
  pub readonly replay: Replay,
  pub readonly you: Int,
  pub readonly clock: F64 = 0.0,
  pub readonly phase: Phase = :paused,
  pub readonly history: History,
}
  // The win, the flags and the stars are read from the replay, so it's never out of date.
  claim if @day is :week(weekday) { @level == weekday.level() }
  claim @replay == Replay(@level, @tapes)
  // The finale is only reached with tapes that win.
  claim if @phase is :won { @replay.is_success(@level) }
  // Nothing else changes a recording, whatever is added later.
  claim every pub method except [send, cut, remove_you, start_over, undo, redo] {
    @tapes == old @tapes
  }
  claim every pub method { @day == old @day and @level == old @level }
  // Whatever changes one leaves a step back to how it was, and nothing to redo.
  claim every pub method except [undo, redo] {
    (@tapes == old @tapes and @history == old @history)
      or (@history.undos.last() is some(step) and step.tapes == old @tapes and not @can_redo())
  }
  // And only a step touches Undo or Redo.
  claim every pub method except [
    send,
    cut,
    remove_you,
    start_over,
    end_minute,
    advance,
    undo,
    redo,
  ] { @history == old @history }

pub fn blank_tapes() -> List<Tape> { List.filled(max_selves, Tape {}) }

// One of the week's days, with nothing to undo. It's how the tests make a game.
pub fn Game.new(day: Day, take tapes: List<Tape>, you: Int) -> Game {
  claim result.day == :week(day) and result.tapes == tapes and result.you == you
  claim result.history == History {}

  Game.on(:week(day), day.level(), tapes, you)
}

// Picks up where `you` left off.
pub fn Game.on(
  day: DayKey,
  take level: Level,
  take tapes: List<Tape>,
  you: Int,
  take history: History = History {},
) -> Game {
  proved require if day is :week(weekday) { level == weekday.level() }
  claim result.day == day and result.level == level and result.tapes == tapes and result.you == you
  claim result.history == history

  replay = Replay(level, tapes)
  var game = Game { day, level, tapes, replay, you, history }
  game.stop_at(game.end_of_your_tape())
  game
}

pub fn Game.second(self) -> Int { second_of(@clock) }

pub fn Game.is_solved(self) -> Bool {
  claim result == Replay(@level, @tapes).is_success(@level)

  @replay.is_success(@level)
}

pub fn Game.selves_used(self) -> Int { selves_in(@tapes) }

pub fn selves_in(tapes: [Tape]) -> Int { tapes.count(tape => not tape.is_blank()) }

pub fn cast_of(tapes: [Tape]) -> List<Int> {
  List.filled_by(tapes.size, who => who).filter(who => not tapes[who].is_blank())
}

// The selves who are in the hall.
pub fn Game.cast(self) -> List<Int> {
  List.filled_by(@tapes.size, who => who).filter(who => who == @you or not @tapes[who].is_blank())
}

// Nothing can be changed between minutes, or while the winning errand plays out.
pub fn Game.takes_orders(self) -> Bool {
  match @phase {
    :paused | :waiting => true
    :running(_) => not @is_solved()
    :departing | :rewinding | :won => false
  }
}

// The second from which a new errand counts. One that's given during another follows it.
pub fn Game.cue(self) -> Int {
  if @phase is :running(until) { until } else { @clock.ceil().to_int_clamped(0, minute) }
}

pub fn Game.send(edit self, errand: Errand) {
  // Only your own tape is ever recorded on.
  claim @you == old @you and @tapes.size == old @tapes.size
  claim every who, tape in @tapes { who == @you or tape == (old @tapes)[who] }
  claim if fails { identical(self, old self) }
  claim if not old @takes_orders() { identical(self, old self) }

  // And all that you did before the errand stays on it.
  claim every who, tape in @tapes { tape.agrees_before(old @cue(), (old @tapes)[who]) }

  if not @takes_orders() { return }
  outing = errands.plan(@level, @tapes, @you, @cue(), errand)
  @remember(@cue())
  @tapes[@you] = outing.tape
  @replay = Replay(@level, @tapes)
  @phase = :running(outing.ends)
}

// Cuts a self's tape short. If it's your own, you carry on from its new end.
pub fn Game.cut(edit self, who: Int, second: Size) {
  claim @tapes.size == old @tapes.size
  claim every other, tape in @tapes { other == who or tape == (old @tapes)[other] }
  claim if old @takes_orders() {
    @tapes[who].is_cut_from((old @tapes)[who], second)
  } else {
    identical(self, old self)
  }

  if not @takes_orders() { return }
  @remember(@cue())
  @tapes[who].cut(second)
  @replay = Replay(@level, @tapes)
  @stop_at(if who == @you { @end_of_your_tape() } else { @cue() })
}

// The selves who are in the hall with you, in order.
fn Game.others(self) -> List<Int> {
  claim @lists_others(result, @tapes.size)

  var others = List<Int>()
  for who, tape in @tapes {
    if who != @you and not tape.is_blank() { others.push(who) }
  }

  others
}

pub fn Game.can_remove_you(self) -> Bool {
  claim result == (@takes_orders() and any who in 0..@tapes.size { @is_other(who) })

  @takes_orders() and not @others().is_empty()
}

// Takes you out of the hall. The others close up, and you carry on as the last of them.
pub fn Game.remove_you(edit self) {
  spec before = old self
  spec is_allowed = before.can_remove_you()
  claim if not is_allowed { identical(self, before) }
  claim @tapes.size == before.tapes.size

  // The selves are numbered with no gap, and you're the last of as many as there were others.
  claim if is_allowed {
    @you + 1 == before.others_below(before.tapes.size)
      and every who, tape in @tapes { tape.is_blank() == (who > @you) }
  }

  // They're in the order that they had, and each does what it did, at the same second.
  claim every who, was in before.tapes {
    if is_allowed and before.is_other(who) {
      tape = @tapes[before.others_below(who)]
      tape.actions.size == was.actions.size and every second, action in was.actions {
        before.carries_over(action, tape.actions[second])
      }
    }
  }

  claim if is_allowed {
    @clock == F64(before.second())
      and @phase is :paused
      and @history.undos.last() == before.snapshot(before.second())
  }

  if not @can_remove_you() { return }
  staying = @others()
  tapes = List.filled_by(@tapes.size, who => if who < staying.size {
    @tapes[staying[who]].among(staying)
  } else {
    Tape {}
  })

  @remember(@second())
  @restore(Snapshot { tapes, you: staying.size - 1, second: @second() })
}

spec fn Game.is_other(self, who: Int) -> Bool {
  who != @you and 0 <= who < @tapes.size and not @tapes[who].is_blank()
}

spec fn Game.others_below(self, who: Int) -> Int {
  range_list(0, who).count(lower => @is_other(lower))
}

// Whether these are just the others below `end`, each in the place that's its new number.
spec fn Game.lists_others(self, list: [Int], end: Int) -> Bool {
  list.size == @others_below(end)
    and (every at, who in list { who < end and @is_other(who) and @others_below(who) == at })
    and every who in 0..end {
      if @is_other(who) { list.get(@others_below(who)) == who }
    }
}

// A pass is between the same two as it was. If either has gone, it's with nobody else instead.
spec fn Game.carries_over(self, was: Action, now: Action) -> Bool {
  :pass(papers, from, to) = was else return now == was
  if from is :me(giver) and not @is_other(giver) { return now == :stray_pass(papers, false) }
  if to is :me(taker) and not @is_other(taker) { return now == :stray_pass(papers, true) }
  now is :pass(same, new_from, new_to)
    and same == papers
    and @is_same_party(from, new_from)
    and @is_same_party(to, new_to)
}

spec fn Game.is_same_party(self, was: Holder, now: Holder) -> Bool {
  if was is :me(who) { now is :me(number) and number == @others_below(who) } else { now is :owner }
}

pub fn Game.take_over(edit self, who: Int) {
  if not @takes_orders() { return }
  @you = who
  @stop_at(@second())
}

pub fn Game.seek(edit self, second: Int) {
  if @takes_orders() { @stop_at(second.clamp(0, minute)) }
}

pub fn Game.toggle_clock(edit self) {
  if @phase is :paused { @phase = :waiting } else { @seek(@second()) }
}

pub fn Game.end_minute(edit self) {
  // Tapes that win do get their finale.
  claim if old @phase is :paused | :waiting { (@phase is :won) == @is_solved() }

  if not @takes_orders() { return }
  if @is_solved() {
    @phase = :won
  } else {
    @remember(@end_of_your_tape())
    @phase = :departing
  }
}

pub fn Game.start_over(edit self) {
  claim @tapes.size == max_selves and every tape in @tapes { tape.actions.is_empty() }

  @remember(@cue())
  @restore(Snapshot { tapes: blank_tapes(), you: 0, second: 0 })
}

// Goes back from the finale to the tapes that won.
pub fn Game.resume(edit self) { @stop_at(@end_of_your_tape()) }

pub fn Game.can_undo(self) -> Bool { not @history.undos.is_empty() }

pub fn Game.can_redo(self) -> Bool { not @history.redos.is_empty() }

pub fn Game.undo(edit self) {
  spec undos = old @history.undos
  spec redos = old @history.redos
  claim if undos.last() is some(step) {
    @is_stopped_at(step)
      and @history.undos == undos[..undos.size - 1]
      and @history.redos == redos + [old @snapshot(@second())]
  } else {
    identical(self, old self)
  }

  if @history.undo(@snapshot(@second())) is some(step) { @restore(step) }
}

pub fn Game.redo(edit self) {
  spec undos = old @history.undos
  spec redos = old @history.redos
  claim if redos.last() is some(step) {
    @is_stopped_at(step)
      and @history.redos == redos[..redos.size - 1]
      and @history.undos == undos + [old @snapshot(@second())]
  } else {
    identical(self, old self)
  }

  if @history.redo(@snapshot(@second())) is some(step) { @restore(step) }
}

spec fn Game.is_stopped_at(self, step: Snapshot) -> Bool {
  @tapes == step.tapes and @you == step.you and @clock == F64(step.second) and @phase is :paused
}

// A slip of the finger on Undo costs nothing.
pub proof fn redo_puts_back(game: Game) {
  require game.can_undo()
  claim if undone(game) returns back and redone(back) returns after {
    after.tapes == game.tapes
      and after.you == game.you
      and after.clock == F64(game.second())
      and after.phase is :paused
  }
}

// Nor does one on Remove.
pub proof fn undo_takes_removal_back(game: Game) {
  require game.can_remove_you()
  claim if removed(game) returns fewer and undone(fewer) returns back {
    back.tapes == game.tapes
      and back.replay == game.replay
      and back.you == game.you
      and back.clock == F64(game.second())
      and back.phase is :paused
      and (if game.history.undos.size < 1000 { back.history.undos == game.history.undos })
  }
}

// A claim can't call a method that edits, so it names Remove, Undo and Redo by these.
fn removed(take game: Game) -> Game {
  game.remove_you()
  game
}

fn undone(take game: Game) -> Game {
  game.undo()
  game
}

fn redone(take game: Game) -> Game {
  game.redo()
  game
}

// Moves the clock by this much of the player's own time.
pub fn Game.advance(edit self, elapsed: F64) {
  // However often the minute comes round, the recordings stay as they were made.
  claim @tapes == old @tapes

  @clock += elapsed * @speed()
  match @phase {
    :running(until) if @clock >= F64(until) => {
      @stop_at(until)
      if until == minute or @is_solved() { @end_minute() }
    }
    :waiting if @clock >= F64(minute) => @end_minute()
    :departing if @clock >= train_gone => @phase = :rewinding
    :rewinding if @clock <= 0.0 => @begin_again()
    else => {}
  }
}

// How many of the station's seconds pass in one of the player's. Long waits are hurried along.
fn Game.speed(self) -> F64 {
  match @phase {
    :paused | :won => 0.0
    :running(until) => max(4.5, (F64(until) - @clock) * 0.6)
    :waiting => 2.0
    :departing => if @clock < F64(minute) { 24.0 } else { 4.0 }
    :rewinding => -45.0
  }
}

// You come back as a new self, unless you did nothing, or there's no room for another.
fn Game.begin_again(edit self) {
  if not @tapes[@you].is_blank() { @you = @tapes.find_where(tape => tape.is_blank()) else @you }
  @stop_at(0)
}

fn Game.end_of_your_tape(self) -> Int {
  @replay.next_free(@you, @tapes[@you].actions.size) else minute
}

fn Game.stop_at(edit self, second: Int) {
  @clock = F64(second)
  @phase = :paused
}

fn Game.snapshot(self, second: Int) -> Snapshot { Snapshot { tapes: @tapes, you: @you, second } }

fn Game.remember(edit self, second: Int) { @history.record(@snapshot(second)) }

fn Game.restore(edit self, snapshot: Snapshot) {
  // This leaves the finale first, since the tapes that come back may not win.
  @stop_at(snapshot.second)
  @tapes = snapshot.tapes
  @replay = Replay(@level, @tapes)
  @you = snapshot.you
}
