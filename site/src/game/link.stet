// A challenge as the text that follows the # in a link.
import bytes { Bytes }
import codec
import crc
import ../rules/level { Hours, Level, Seconds, Tourist }
import ../rules/papers { Holder, Stamp }
import ../rules/tape { Action, Tape }
import ./challenge { Challenge }
import ./design { Design }

const prefix = "day="

// `check` is a checksum, so that a link that's damaged on its way doesn't open some other day.
data Letter { body: List<u8>, check: u32 }
Letter is Bytes

// A tourist is a name, an arrival and stamps, and a window is itself and its three times. A stamp
// takes one byte, and so does an action, which keeps the longest link under 2,000 characters.
data Body {
  title: Text,
  tourists: List<(Text, Int, List<u8>)>,
  windows: List<(u8, Seconds, Int, Int)>,
  tapes: List<List<u8>>,
}

Body is Bytes

pub fn is_link(fragment: Str) -> Bool { fragment.starts_with(prefix) }

pub fn write(shared: Challenge) -> Text { seal(pack(shared.design, shared.win)) }

// Returns none if the link can't be read, breaks the limits, or has recordings that don't win.
pub fn read_link(fragment: Str) -> Challenge? {
  body = try unseal(fragment)
  Challenge.of(try unpack_design(body), try unpack_tapes(body.tapes))
}

fn seal(contents: Body) -> Text {
  body = bytes.encode(contents)
  prefix + codec.base64_url(bytes.encode(Letter { body, check: crc.crc32(0, body) }))
}

fn unseal(fragment: Str) -> Body? {
  sealed = try codec.from_base64_exact(try fragment.strip_prefix(prefix), codec.base64_url_safe)
  letter = try bytes.try_decode<Letter>(sealed)
  if letter.check != crc.crc32(0, letter.body) { return none }
  bytes.try_decode<Body>(letter.body)
}

fn pack(day: Design, tapes: [Tape]) -> Body {
  Body {
    title: day.title,
    tourists: day.level.tourists.map(it => (it.name, it.arrives, it.wants.map(stamp_code))),
    windows: day.level.windows.map(
      it => (stamp_code(it.window), it.takes, it.opens, it.last_entry)
    ),
    tapes: List.filled_by(tapes.size, who => pack_tape(tapes[who], who)),
  }
}

fn unpack_design(body: Body) -> Design? {
  var level = Level { tourists: [] }
  for (name, arrives, codes) in body.tourists {
    level.tourists.push(Tourist { name, arrives, wants: try look_up(codes, Stamp.all) })
  }

  for (code, takes, opens, last_entry) in body.windows {
    level.windows.push(Hours { window: try Stamp.all.get(code), takes, opens, last_entry })
  }

  Design { title: body.title, level }
}

fn stamp_code(stamp: Stamp) -> u8 { u8(Int(stamp)) }

fn pack_tape(tape: Tape, who: Int) -> List<u8> {
  actions = repertoire(who)
  tape.actions.map(action => u8(actions.find(action) else panic("a win's actions can be clicked")))
}

fn unpack_tapes(packed: [List<u8>]) -> List<Tape>? {
  if packed.size != 8 { return none }
  var tapes = List<Tape>()
  for who, codes in packed {
    tapes.push(Tape { actions: try look_up(codes, repertoire(who)) })
  }

  tapes
}

fn look_up<T: Copy + Owned>(codes: [u8], choices: [T]) -> List<T>? {
  if codes.all(code => code < choices.size) { codes.map(code => choices[code]) } else { none }
}

// Every action that this self can have in a win, among eight tourists and eight selves. Its place
// here is its code in links that have been sent, so the order mustn't change.
fn repertoire(who: Int) -> List<Action> {
  parties = [Holder.owner] + List.filled_by(8, other => Holder.me(other))
  var actions: List<Action> = [:wait]
  for window in Stamp.all {
    actions.extend([:walk(:window(window)), :join(window), :step_up(window, none)])
  }

  for tourist in 0..8 {
    actions.push(:walk(:tourist(tourist)))
    for window in Stamp.all { actions.push(:step_up(window, tourist)) }
    for party in parties {
      actions.extend([:pass(tourist, :me(who), party), :pass(tourist, party, :me(who))])
    }
  }

  actions
}
