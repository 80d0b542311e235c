import random

test "a raft catches its share of larvae, whatever another raft did with them" {
  percent = each(0, 1, 30, 99, 100)
  (first_name, second_name) = each(("a", "b"), ("ab", "ba"), ("a", "a\0"))
  first = Target { name: first_name, catch_percent: 50 }
  second = Target { name: second_name, catch_percent: percent }
  var rng = random.new(1)
  lucks = List.filled_by(40_000, _ => rng.next())
  was_caught = each(false, true)
  group = lucks.filter(luck => first.catches(luck) == was_caught)

  // Each count is within four standard deviations of its mean.
  expect (group.size - 20_000).abs() <= 400
  chance = F64(percent) / 100.0
  mean = F64(group.size) * chance
  caught = F64(group.count(luck => second.catches(luck)))
  expect (caught - mean).abs() <= 4.0 * (mean * (1.0 - chance)).sqrt()
}
