import json
import ./bay { Survey }
import ./samples { conveyor, turning_strait_file }

// Follows one particle until it has a fate.
fn follow(bay: Bay, direction: Direction, source: SiteId, seed: Int) -> Particle {
  course = Course { direction, start_seconds: 0 }
  var particle = Particle.new(bay, course, source, random.new(seed))
  while particle.fate is :drifting { particle.drift_for_a_day(bay, course) }

  particle
}

// From West, a particle gets to Near at 10 to 20 hours old, and leaves it 10 hours later. It gets
// to Far at 70 to 80 hours.
test "a particle settles at the first raft that it meets when it's old enough" (seed: Int) {
  expect follow(conveyor(0, 200), :forward, 0, seed).fate == :settled(0)
  expect follow(conveyor(31, 200), :forward, 0, seed).fate == :settled(1)
}

test "a particle can settle at the youngest age and at the oldest" {
  particle = follow(conveyor(20, 20), :forward, 0, each(0..20))
  expect particle.fate == :settled(0) and particle.age_ms == 20 * hour_ms
}

test "a particle expires at the oldest age, or goes to sea before then" (seed: Int) {
  too_old = follow(conveyor(31, 69), :forward, 0, seed)
  expect too_old.fate == :expired and too_old.age_ms == 69 * hour_ms

  gone = follow(conveyor(91, 200), :forward, 0, seed)
  expect gone.fate == :at_sea and gone.position.cell().column == 12
}

// Going back from Far, a particle leaves Middle by 30 hours, and gets to West at 70 to 80.
test "going backward, a particle stops at a bed that's the right age away" (seed: Int) {
  expect follow(conveyor(0, 200), :backward, 1, seed).fate == :settled(1)
  expect follow(conveyor(31, 200), :backward, 1, seed).fate == :settled(0)
  expect follow(conveyor(31, 69), :backward, 1, seed).fate == :expired
}

test "going backward retraces a changing tide" {
  bay = Bay.new(json.decode<Survey>(turning_strait_file()))
  start_seconds = each(0, 50_000, 200_000)
  forward = Course { direction: :forward, start_seconds }
  released = Particle.new(bay, forward, 1, random.new(1))
  var there = copy released
  there.drift_for_a_day(bay, forward)
  expect (there.position.x - released.position.x).abs() > units_per_cell / 10

  var back = Particle { ..there, age_ms: 0 }
  back.drift_for_a_day(bay, Course { direction: :backward, start_seconds: start_seconds + 86_400 })
  expect back.position == released.position
}
