import ./flow { Direction }
import ./reader { counts_of }
import ./samples { conveyor, plan_for, strait }

data WholeDay { particles: List<Sighting>, counts: Counts }

fn run(take bay: Bay, plan: Plan) -> List<WholeDay> {
  var study = Study.new(Frozen.of(bay), plan), days = List<WholeDay>()
  while not study.is_over {
    var particles = List<Sighting>()
    while not study.is_day_done() { particles.append(study.move_batch().particles) }
    days.push(WholeDay { particles, counts: study.end_day().counts })
  }

  days
}

test "a study runs until no particle is drifting" {
  days = run(conveyor(31, 96), plan_for([0], 1500))
  expect days.size == 5
  expect days.all(day => day.particles.size == 1500)
  expect days[0].particles.all(((east, north, _)) => 0 <= east < 900 and 900 <= north < 1800)
  expect days[2].counts == Counts { drifting: 1500 }
  expect days[4].counts == Counts { settled: 1500 }
  expect days[4].particles.all(((east, _, state)) => 7200 <= east < 8100 and state is :settled)
}

test "a study stops at its last day, with particles still drifting" {
  last_day = each(0..=2)
  days = run(conveyor(31, 96), plan_for([0], 3, last_day: last_day))
  expect days.size == last_day + 1
  expect days[last_day].counts == Counts { drifting: 3 }
}

test "each day's counts are of the particles that it showed" (seed: Int, direction: Direction) {
  for day in run(strait(), plan_for([0, 1], 5, seed, direction: direction)) {
    expect day.counts == counts_of(day.particles)
  }
}

test "a particle's track depends on the seed, and not on what else is released" {
  alone = run(strait(), plan_for([1], 2))[1].particles
  expect run(strait(), plan_for([0, 1], 700))[1].particles[700..702] == alone
  expect run(strait(), plan_for([1], 2, seed: 2))[1].particles != alone
  expect alone[0] != alone[1]
}
