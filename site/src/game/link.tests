import ./challenge { can_be_clicked }
import ./days { Day }
import ./design { max_text_bytes }
import ./game { blank_tapes }
import ./samples { full_solution, small, small_win, won }

// A link that's well formed, whether or not it holds a day that can be won. It's here, and
// not among the samples, since it needs what's private to link.stet.
pub fn forge(day: Design, tapes: [Tape]) -> Text { seal(pack(day, tapes)) }

test "every day of the week comes through a link, with its solution" {
  day = each(Day.all)
  shared = won(Design.remix(day), full_solution(day))
  expect read_link(write(shared)) == shared
}

test "a title and a name come through as they were typed" (title: Text, name: Text) {
  var day = Design { ..small, title }
  day.level.tourists[0].name = name
  expect read_link(forge(day, small_win))?.design
    == if day.is_within_limits() { some(day) } else { none }
}

test "a link that has been sent goes on opening" {
  sent = "day=gt-iNq9Yq4RsLZxjEGR980lXZWRuZXNkYXloWCMNAAAAAAAOAAAAAAAAAAAAAAAAAAAAAAAAAAAAAAAA"
    + "AAAAD1gvEwAAGwEAAAACFAAAAAcACBYAAAANABwsAAA0BAAABS4AAAAsAAAzDQAAHRMAABpAQEBAQEBiY0VH"
    + "cmV0YQBDAAIEY0RIaXJvD0EBZmQABAAYPGQBBAAYPGQCBAAYPGQDBAAYPGQEBhgiCmQFBAAYPBuGarfR"
  expect read_link(sent) == won(Design.remix(:wednesday), full_solution(:wednesday))
}

test "every action that can be in a win has a code of one byte" {
  who = each(0..8)
  expect repertoire(who).size <= 256
  parties = [Holder.owner] + List.filled_by(8, other => Holder.me(other))
  var all: List<Action> = [:wait, :walk(:door)]
  for tourist in 0..8 {
    all.push(:walk(:tourist(tourist)))
    for window in Stamp.all {
      all.extend([
        :walk(:window(window)),
        :join(window),
        :step_up(window, none),
        :step_up(window, tourist),
      ])
    }

    for from in parties {
      all.append(parties.map(to => Action.pass(tourist, from, to)))
    }
  }

  for action in all {
    expect repertoire(who).has(action) == can_be_clicked(action, who)
  }
}

test "the longest link has under 2,000 characters" {
  var day = Design.remix(:sunday)

  // The longer a text is, the longer its size takes to write, by a step at 24 and at 256.
  for i, edit tourist in day.level.tourists {
    tourist = Tourist {
      name: "{i}".repeat(if i == 0 { 256 } else { 24 }),
      arrives: 59,
      wants: Stamp.all,
    }
  }

  day.title = "x".repeat(max_text_bytes - 256 - 7 * 24)
  day.level.windows = Stamp.all.map(window => Hours { window, takes: 20, opens: 59 })
  tapes = List.filled_by(8, who => Tape { actions: List.filled(60, :pass(7, :me(7), :me(who))) })
  expect "#{forge(day, tapes)}".size <= 2000
}

test "a link that's cut short, added to, or changed in any one character is refused" {
  link = write(won(small, small_win))
  expect read_link(link + each("A", "AAAA", ".")) is none
  for at in 0..link.size {
    expect read_link(link.first_bytes(at)) is none
    for other in ["A", "B", "_"] {
      changed = link.first_bytes(at) + other + link.bytes[at + 1..].utf8_lossy()
      expect changed == link or read_link(changed) is none
    }
  }
}

test "a well-formed link is refused if it breaks the limits, or doesn't win" {
  var day = small, tapes = small_win
  match each(0..9) {
    0 => day.level.windows[0].takes = 6
    1 => day.level.windows[5].takes = 21
    2 => day.level.windows.truncate(5)
    3 => day.level.tourists[0].wants = []
    4 => {
      day.level.tourists = []
      tapes = blank_tapes()
    }
    5 => tapes[1].record(0, :walk(:tourist(1)))
    6 => tapes[1].record(60, :walk(:tourist(0)))
    7 => tapes[1].record(0, :join(:exit))
    else => tapes.truncate(1)
  }

  expect read_link(forge(day, tapes)) is none
}

test "whatever a link holds, reading it doesn't panic" (body: Body, codes: List<u8>) {
  _ = read_link(seal(body))
  var near = pack(small, small_win)
  near.tapes[0] = codes
  expect read_link(seal(near)) is none
}
