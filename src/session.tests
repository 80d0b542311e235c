import ./samples { conveyor, plan_for, strait }

const small_plan = plan_for([0, 1], 2, last_day: 2)

// Takes every turn that has credit, and returns a word for each.
fn Session.work(edit self) -> Text {
  var words = List<Text>()
  while @take_turn() is some((call, update)) {
    words.push(match update {
      :positions(positions) => "{call}:p{positions.day}"
      :day(end) => "{call}:d{end.day}"
      :table(_) => "{call}:table"
    })
  }

  words.join(" ")
}

test "each credit pays for one day, and the table is free" {
  var session = Session.new(Frozen.of(conveyor(60, 96)))
  session.open(1, small_plan, 0)
  expect session.work() == ""

  session.grant(1, 2)
  expect session.work() == "1:p0 1:d0 1:p1 1:d1"

  session.grant(1, 1)
  expect session.work() == "1:p2 1:d2 1:table"

  session.grant(1, 1)
  expect session.work() == "" and session.calls.is_empty()
}

test "calls take turns by the batch, and one that's paused holds up no other" {
  var session = Session.new(Frozen.of(strait()))
  session.open(1, small_plan, 0)
  session.open(2, Plan { ..small_plan, particles_each: 1000 }, 1)
  session.open(3, small_plan, 1)
  expect session.work() == "2:p0 3:p0 2:p0 3:d0 2:p0 2:d0"
}

test "an open call's number can't be used again until it ends" {
  var session = Session.new(Frozen.of(strait()))
  session.open(1, small_plan, 3)
  expect session.open(1, Plan { ..small_plan, seed: 2 }, 0) fails :call_in_use

  _ = session.work()
  session.open(1, Plan { ..small_plan, seed: 2 }, 0)
}

test "a session has room for 64 calls and 200,000 particles, and canceling frees it" {
  var session = Session.new(Frozen.of(strait()))
  for call in 0..64 { session.open(call, small_plan, 0) }
  expect session.open(64, small_plan, 0) fails :too_many_calls

  for call in 0..64 { session.cancel(call) }
  for call in 0..2 {
    session.open(call, Plan { ..small_plan, particles_each: 50_000 }, 0)
  }

  expect session.open(2, Plan { ..small_plan, particles_each: 1 }, 0) fails :too_many_particles

  session.cancel(0)
  session.open(2, Plan { ..small_plan, particles_each: 1 }, 0)
}

type FewCalls = Int where 0 <= it <= 2
type Action = grant(FewCalls, FewCalls) | turn | open_another | cancel_another

test "a study's updates are the same however it's paced, and whatever runs beside it" (
  actions: List<Action>,
) {
  bay = Frozen.of(strait())
  var session = Session.new(bay), seen = List.filled(4, List<Update>())
  for call in 0..3 { session.open(call, Plan { ..small_plan, seed: call }, 0) }
  for action in actions {
    match action {
      :grant(call, credit) => session.grant(call, credit)
      :turn => if session.take_turn() is some((call, update)) { seen[call].push(update) }
      :open_another => if not session.calls.has(3) {
        session.open(3, Plan { ..small_plan, seed: 3 }, 2)
      }
      :cancel_another => session.cancel(3)
    }
  }

  for call in 0..3 { session.grant(call, 3) }
  while session.take_turn() is some((call, update)) { seen[call].push(update) }

  for call in 0..3 {
    var alone = Session.new(bay), expected = List<Update>()
    alone.open(0, Plan { ..small_plan, seed: call }, 3)
    while alone.take_turn() is some((_, update)) { expected.push(update) }
    expect seen[call] == expected and expected.last() is some(:table(_))
  }
}
