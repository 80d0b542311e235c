import random
import ./client { links, ranking }
import ./flow { Direction }
import ./samples { conveyor }

// Releases one particle from each of the sources, and gives it ten days.
fn table_after(bay: Bay, direction: Direction, sources: [SiteId]) -> Table {
  course = Course { direction, start_seconds: 0 }
  var particles = List<Particle>()
  for at, source in sources {
    var particle = Particle.new(bay, course, source, random.new(at))
    for _ in 0..10 { particle.drift_for_a_day(bay, course) }
    particles.push(particle)
  }

  Table.of(bay, course, particles)
}

test "the strongest link and the best raft come first, and ties keep the bay's order" {
  uneven = table_after(conveyor(0, 200), :forward, [1, 0, 1])
  expect links(uneven) == ["Middle Far 2", "West Near 1"]
  expect ranking(uneven) == ["Far 2", "Near 1"]

  even = table_after(conveyor(0, 200), :forward, [1, 0])
  expect links(even) == ["West Near 1", "Middle Far 1"]
  expect ranking(even) == ["Near 1", "Far 1"]
}

test "a raft's score adds up all of its beds" {
  table = table_after(conveyor(0, 200, middle_column: 1), :forward, [0, 1, 0])
  expect links(table) == ["West Near 2", "Middle Near 1"]
  expect ranking(table) == ["Near 3", "Far 0"]
}

test "going backward, the links still name beds and rafts, and the beds are ranked" {
  table = table_after(conveyor(31, 200), :backward, [1, 1, 0])
  expect table.counts == Counts { settled: 2, at_sea: 1 }
  expect links(table) == ["West Far 2"]
  expect ranking(table) == ["West 2", "Middle 0"]
}

test "when nothing settles, there are no links" {
  table = table_after(conveyor(31, 40), :forward, [0])
  expect table.counts == Counts { expired: 1 }
  expect links(table) == [] and ranking(table) == ["Near 0", "Far 0"]
}
