// A challenge as the text that follows the # in a link.
import bytes { Bytes }
import codec
import crc
import ../rules/level { Hours, Level, Seconds, Tourist }
import ../rules/papers { Holder, Stamp }
import ../rules/tape { Action, Tape }
import ./challenge { Challenge }
import ./design { Design }

const prefix = "day="

// `check` is a checksum, so that a link that's damaged on its way doesn't open some other day.
data Letter { body: List<u8>, check: u32 }
Letter is Bytes

// A tourist is a name, an arrival and stamps, and a window is itself and its three times. A stamp
// takes one byte, and so does an action, which keeps the longest link under 2,000 characters.
data Body {
  title: Text,
  tourists: List<(Text, Int, List<u8>)>,
  windows: List<(u8, Seconds, Int, Int)>,
  tapes: List<List<u8>>,
}

Body is Bytes

pub fn is_link(fragment: Str) -> Bool { fragment.starts_with(prefix) }

pub fn write(shared: Challenge) -> Text { seal(pack(shared.design, shared.win)) }

// Returns none if the link can't be read, breaks the limits, or has recordings that don't win.
pub fn read_link(fragment: Str) -> Challenge? {
  body = try unseal(fragment)
  Challenge.of(try unpack_design(body), try unpack_tapes(body.tapes))
}

// A link opens exactly the day that was shared, with the same win.
pub proof fn opens_as_shared(shared: Challenge) {
  claim if write(shared) returns text and read_link(text) returns opened { opened == shared }
}

fn seal(contents: Body) -> Text {
  claim if unseal(result) returns opened { opened == contents }

  body = bytes.encode(contents)
  sealed = bytes.encode(Letter { body, check: crc.crc32(0, body) })
  proof codec.base64_round_trip(sealed, codec.base64_url_safe)
  prefix + codec.base64_with(sealed, codec.base64_url_safe)
}

fn unseal(fragment: Str) -> Body? {
  sealed = try codec.from_base64_exact(try fragment.strip_prefix(prefix), codec.base64_url_safe)
  letter = try bytes.try_decode<Letter>(sealed)
  if letter.check != crc.crc32(0, letter.body) { return none }
  bytes.try_decode<Body>(letter.body)
}

fn pack(day: Design, tapes: [Tape]) -> Body {
  claim spells_design(result, day) and spells_tapes(result.tapes, tapes)

  Body {
    title: day.title,
    tourists: day.level.tourists.map(it => (it.name, it.arrives, it.wants.map(stamp_code))),
    windows: day.level.windows.map(
      it => (stamp_code(it.window), it.takes, it.opens, it.last_entry)
    ),
    tapes: List.filled_by(tapes.size, who => pack_tape(tapes[who], who)),
  }
}

fn stamp_code(stamp: Stamp) -> u8 {
  claim Stamp.all.get(result) == stamp

  u8(Int(stamp))
}

fn pack_tape(tape: Tape, who: Int) -> List<u8> {
  claim spells(result, repertoire(who), tape.actions)

  actions = repertoire(who)
  tape.actions.map(action => u8(actions.find(action) else panic("a win's actions can be clicked")))
}

fn unpack_design(body: Body) -> Design? {
  claim every day: Design {
    if spells_design(body, day) { result == day }
  }

  for (_, _, codes) in body.tourists {
    if not are_known(codes, Stamp.all) { return none }
  }

  if not body.windows.all(it => it.0 < Stamp.all.size) { return none }
  tourists =
    body.tourists.map(it => Tourist { name: it.0, arrives: it.1, wants: look_up(it.2, Stamp.all) })
  windows = body.windows.map(it => Hours {
    window: Stamp.all[it.0],
    takes: it.1,
    opens: it.2,
    last_entry: it.3,
  })

  Design { title: body.title, level: Level { tourists, windows } }
}

fn unpack_tapes(packed: [List<u8>]) -> List<Tape>? {
  claim every tapes: List<Tape> {
    if tapes.size == 8 and spells_tapes(packed, tapes) { result == tapes }
  }

  if packed.size != 8 { return none }
  for who, codes in packed {
    if not are_known(codes, repertoire(who)) { return none }
  }

  List.filled_by(8, who => Tape { actions: look_up(packed[who], repertoire(who)) })
}

fn are_known<T>(codes: [u8], choices: [T]) -> Bool { codes.all(code => code < choices.size) }

fn look_up<T: Copy + Owned>(codes: [u8], choices: [T]) -> List<T> {
  codes.map(code => choices[code])
}

spec fn spells_design(body: Body, day: Design) -> Bool {
  (tourists, windows) = (day.level.tourists, day.level.windows)
  has_tourists = body.tourists.size == tourists.size and every i, it in body.tourists {
    it.0 == tourists[i].name
      and it.1 == tourists[i].arrives
      and spells(it.2, Stamp.all, tourists[i].wants)
  }

  has_windows = body.windows.size == windows.size and every i, it in body.windows {
    Stamp.all.get(it.0) == windows[i].window
      and it.1 == windows[i].takes
      and it.2 == windows[i].opens
      and it.3 == windows[i].last_entry
  }

  body.title == day.title and has_tourists and has_windows
}

spec fn spells_tapes(packed: [List<u8>], tapes: [Tape]) -> Bool {
  packed.size == tapes.size
    and every who, codes in packed { spells(codes, repertoire(who), tapes[who].actions) }
}

// Whether each code is the place of its item among the choices.
spec fn spells<T: Equal>(codes: [u8], choices: [T], items: [T]) -> Bool {
  codes.size == items.size
    and every i, code in codes { code < choices.size and choices[code] == items[i] }
}

// Every action that this self can have in a win, among eight tourists and eight selves. Its place
// here is its code in links that have been sent, so the order mustn't change.
fn repertoire(who: Int) -> List<Action> {
  parties = [Holder.owner] + List.filled_by(8, other => Holder.me(other))
  var actions: List<Action> = [:wait]
  for window in Stamp.all {
    actions.extend([:walk(:window(window)), :join(window), :step_up(window, none)])
  }

  for tourist in 0..8 {
    actions.push(:walk(:tourist(tourist)))
    for window in Stamp.all { actions.push(:step_up(window, tourist)) }
    for party in parties {
      actions.extend([:pass(tourist, :me(who), party), :pass(tourist, party, :me(who))])
    }
  }

  actions
}
