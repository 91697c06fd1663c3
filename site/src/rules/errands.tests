import ./level { Hours, Tourist }

const day = Level {
  tourists: [
    Tourist { name: "Ada", arrives: 0, wants: [:photo, :passport] },
    Tourist { name: "Bruno", arrives: 20, wants: [:health] },
  ],
  windows: [Hours { window: :passport, opens: 30, last_entry: 10 }],
}

// Sends a self on each errand in turn, and returns the last.
fn send(edit tapes: List<Tape>, who: Int, errands: [Errand], from: Int = 0) -> Outing {
  var outing: Outing? = none
  for errand in errands {
    next = plan(day, tapes, who, outing?.ends else from, errand)
    tapes[who] = next.tape
    outing = next
  }

  outing else panic("there's at least one errand")
}

fn blank_tapes() -> List<Tape> { List.filled(3, Tape {}) }

test "you wait for a tourist who hasn't arrived yet" {
  outing = plan(day, blank_tapes(), 0, 0, :visit(1))
  expect (outing.starts, outing.acts, outing.ends) == (0, 20, 21)
  expect outing.deed == :pass(1, :owner, :me(0))
}

test "you take your turn behind an earlier self" {
  var tapes = blank_tapes()
  expect send(edit tapes, 0, [:queue(:photo)]).acts == 3
  expect send(edit tapes, 1, [:queue(:photo)]).acts == 7
}

test "one self holds a place, and another brings the papers and waits for them to be stamped" {
  var tapes = blank_tapes()
  expect send(edit tapes, 0, [:queue(:passport)]).deed == :step_up(:passport, none)
  expect send(edit tapes, 1, [:visit(0), :queue(:photo), :meet(0)]).acts == 15
  expect send(edit tapes, 1, [:meet(0)], from: 16).acts == 34
  expect send(edit tapes, 1, [:visit(0)], from: 35).ends == 38
  replay = Replay(day, tapes)
  expect replay.boards_at(day, 0) == 38 and replay.flags() == []
}

test "an errand that can't be done is refused with its reason" {
  var tapes = blank_tapes()
  expect send(edit tapes, 0, [:visit(0), :visit(1)], from: 20) fails Refusal.blocked(
    :pass(1, :owner, :me(0)),
    :hands_full(0, 0),
  )
  expect send(edit tapes, 0, [:visit(0), :queue(:visa)]) fails Refusal.blocked(
    :step_up(:visa, some(0)),
    :lacks(:passport),
  )
  expect send(edit tapes, 1, [:queue(:passport)], from: 7) fails Refusal.blocked(
    :join(:passport),
    :line_closed(:passport),
  )
  expect send(edit tapes, 0, [:visit(0), :meet(1)]) fails Refusal.no_handover(1)
  expect send(edit tapes, 1, [:queue(:photo)], from: 54) fails Refusal.out_of_time
  expect send(edit tapes, 1, [:queue(:photo)], from: 53).ends == 60
}

test "an errand that's given in mid-walk starts on arrival, and replaces what came after" {
  var tapes = blank_tapes()
  _ = send(edit tapes, 0, [:visit(0), :queue(:photo)])
  expect send(edit tapes, 0, [:queue(:health)], from: 5).starts == 8
  expect not tapes[0].actions.has(:join(:photo))
}

test "choosing the line that you're already in keeps your place" {
  var tapes = blank_tapes()
  first = send(edit tapes, 0, [:queue(:passport)])
  expect send(edit tapes, 0, [:queue(:passport)], from: 20).tape == first.tape
}

test "whatever is planned happens as planned, and leaves your past alone" (
  clicks: List<(u8, u8, u8)>,
) {
  var tapes = blank_tapes()
  choices: List<Errand> = [
    :visit(0), :visit(1), :meet(0), :meet(1), :meet(2), :queue(:photo), :queue(:passport),
  ]
  for (self_number, delay, choice) in clicks {
    you = Int(self_number % 3)
    from = (tapes[you].actions.size + Int(delay % 8) - 3).clamp(0, minute)
    outing = plan(day, tapes, you, from, choices[choice % choices.size]) catch _ { continue }
    for second in 0..from { expect outing.tape.at(second) == tapes[you].at(second) }
    tapes[you] = outing.tape
    expect tapes[you].at(outing.acts) == outing.deed and outing.ends <= minute
    expect not Replay(day, tapes).flags().any(flag => flag.who == you and flag.second >= from)
  }
}
