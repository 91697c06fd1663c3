import ./level { Hours, Tourist }
import ./person { Cause }

const quiet_day = Level {
  tourists: [
    Tourist { name: "Ada", arrives: 0, wants: [:photo] },
    Tourist { name: "Bruno", arrives: 20, wants: [:photo, :passport] },
  ],
  windows: [Hours { window: :visa, opens: 30, last_entry: 10 }],
}

fn flag_for(edit station: Station, who: Int, action: Action) -> Cause? {
  station.attempt(quiet_day, who, action)
  station.team[who].latest.flag
}

// Does each action in turn, and lets it finish.
fn carry_out(edit station: Station, who: Int, actions: [Action]) {
  for action in actions {
    expect flag_for(edit station, who, action) is none
    station.advance()
    while station.team[who].is_busy() { station.advance() }
  }
}

fn with_adas_papers() -> Station {
  var station = Station(quiet_day, 3)
  carry_out(edit station, 0, [:walk(:tourist(0)), :pass(0, :owner, :me(0))])
  station
}

test "a tourist boards once the stamped papers are handed back" {
  var station = with_adas_papers()
  carry_out(edit station, 0, [:walk(:window(:photo)), :join(:photo), :step_up(:photo, 0)])
  expect station.now == 13 and station.papers[0].stamps == [:photo]
  expect not station.is_aboard(quiet_day, 0)
  carry_out(edit station, 0, [:walk(:tourist(0)), :pass(0, :me(0), :owner)])
  expect station.is_aboard(quiet_day, 0)
  expect flag_for(edit station, 0, :pass(0, :owner, :me(0))) == :boarded
}

test "a window serves in order of arrival, and a tie goes to the earlier self" {
  var station = Station(quiet_day, 3)
  for who in 0..3 { carry_out(edit station, who, [:walk(:window(:photo))]) }
  carry_out(edit station, 2, [:join(:photo)])
  station.attempt(quiet_day, 1, :join(:photo))
  carry_out(edit station, 0, [:join(:photo)])
  expect station.line(:photo) == [2, 0, 1]
  expect flag_for(edit station, 2, :step_up(:photo, none)) is none
  expect flag_for(edit station, 1, :step_up(:photo, none)) == :behind(0)
  expect flag_for(edit station, 0, :step_up(:photo, none)) == :behind(2)
  expect station.line(:photo) == [2]
}

test "a clerk turns away papers that lack an earlier stamp, or already have this one" {
  var station = with_adas_papers()
  carry_out(edit station, 0, [:walk(:window(:passport)), :join(:passport)])
  named: Int? = each(some(0), none)
  expect flag_for(edit station, 0, :step_up(:passport, named)) == :lacks(:photo)
  for _ in 0..4 { station.advance() }
  expect station.papers[0].stamps == []
  carry_out(edit station, 0, [
    :walk(:window(:photo)), :join(:photo), :step_up(:photo, none), :join(:photo),
  ])
  expect flag_for(edit station, 0, :step_up(:photo, named)) == :already_has(:photo)
}

test "a line can be joined up to its last entry, and is served from when the window opens" {
  var station = Station(quiet_day, 2)
  expect flag_for(edit station, 0, :join(:visa)) == :not_at(:visa)
  for who in 0..2 { station.attempt(quiet_day, who, :walk(:window(:visa))) }
  expect flag_for(edit station, 0, :join(:visa)) == :busy
  while station.now < 10 { station.advance() }
  carry_out(edit station, 0, [:join(:visa)])
  expect flag_for(edit station, 1, :join(:visa)) == :line_closed(:visa)
  expect flag_for(edit station, 1, :step_up(:visa, none)) == :not_in_line(:visa)
  while station.now < 29 { station.advance() }
  expect obstacle(station, quiet_day, 0, :step_up(:visa, none)) == :not_open(:visa)
  station.advance()
  expect flag_for(edit station, 0, :step_up(:visa, none)) is none
}

test "papers only pass from their holder, to free hands that are within reach" {
  var station = with_adas_papers()
  expect flag_for(edit station, 0, :pass(0, :me(0), :me(1))) == :absent(:me(1))
  carry_out(edit station, 1, [:walk(:tourist(0))])
  expect flag_for(edit station, 1, :pass(0, :owner, :me(1))) == :held_by(:me(0))
  carry_out(edit station, 1, [:pass(0, :me(0), :me(1)), :walk(:tourist(1))])
  expect station.carried_by(0) is none and station.carried_by(1) == 0
  expect flag_for(edit station, 1, :pass(1, :owner, :me(1))) == :absent(:owner)
  while station.now < 20 { station.advance() }
  expect flag_for(edit station, 1, :pass(1, :owner, :me(1))) == :hands_full(1, 0)
}

test "a stray pass is flagged and moves no papers, whoever is standing by" {
  var station = with_adas_papers()
  for who in 1..3 { carry_out(edit station, who, [:walk(:tourist(0))]) }
  (who, is_giving) = each((0, true), (1, false))
  expect flag_for(edit station, who, :stray_pass(0, is_giving)) == :removed
  expect station.papers[0].holder == :me(0)
}

test "papers can't be taken off the counter, but can be caught as their holder sets off" {
  var station = with_adas_papers()
  carry_out(edit station, 1, [:walk(:window(:photo))])
  carry_out(edit station, 0, [:walk(:window(:photo)), :join(:photo)])
  station.attempt(quiet_day, 0, :step_up(:photo, 0))
  expect flag_for(edit station, 1, :pass(0, :me(0), :me(1))) == :at_counter(0)
  for _ in 0..4 { station.advance() }
  station.attempt(quiet_day, 0, :walk(:window(:exit)))
  expect obstacle(station, quiet_day, 1, :pass(0, :me(0), :me(1))) is none
  station.advance()
  expect flag_for(edit station, 1, :pass(0, :me(0), :me(1))) == :absent(:me(0))
}

test "a self can't step up for named papers that someone else holds" {
  var station = with_adas_papers()
  carry_out(edit station, 1, [:walk(:window(:photo)), :join(:photo)])
  (tourist, holder) = each((0, Holder.me(0)), (1, Holder.owner))
  expect flag_for(edit station, 1, :step_up(:photo, tourist)) == :held_by(holder)
  expect station.line(:photo) == []
}

test "a self that's walking or being served can't start anything else, and carries on" {
  var station = with_adas_papers()
  carry_out(edit station, 1, [:walk(:window(:photo))])
  carry_out(edit station, 0, [:walk(:window(:photo)), :join(:photo)])
  expect flag_for(edit station, 0, each(Action.walk(:window(:exit)), :step_up(:photo, 0))) is none
  station.advance()
  was = copy station.team[0]
  action = each(Action.walk(:door), :join(:photo), :step_up(:photo, 0), :pass(0, :me(0), :me(1)))
  expect flag_for(edit station, 0, action) == :busy
  expect station.team[0].activity == was.activity and station.team[0].place == was.place
}

test "nobody steps up in the second in which they join" {
  var station = Station(quiet_day, 1)
  carry_out(edit station, 0, [:walk(:window(:photo))])
  station.attempt(quiet_day, 0, :join(:photo))
  expect flag_for(edit station, 0, :step_up(:photo, none)) == :busy
}

test "a turn lasts its full time, and the stamp comes down as it ends" {
  var station = with_adas_papers()
  carry_out(edit station, 0, [:walk(:window(:photo)), :join(:photo)])
  station.attempt(quiet_day, 0, :step_up(:photo, 0))
  for _ in 0..4 {
    expect station.team[0].activity == :served(:photo, 8, 13) and station.papers[0].stamps == []
    station.advance()
  }

  expect station.team[0].activity == :standing and station.team[0].place == :window(:photo)
  expect station.papers[0].stamps == [:photo]
}
