test "the first line of a coast is its north side, and there's no land off the chart" {
  chart = Chart.new(100, ["#..", "..#"])
  expect (chart.columns, chart.rows) == (3, 2)

  (column, row) = (each(-1..=3), each(-1..=2))
  expect chart.is_land(Cell { column, row }) == ((column, row) is (0, 1) | (2, 0))
}

expect Chart.new(100, []) fails :wrong_size
expect Chart.new(100, [""]) fails :wrong_size
expect Chart.new(100, ["..", "..."]) fails :ragged(1)
expect Chart.new(100, ["..", ".o"]) fails :unknown_mark(1)

// These helpers count in tenths of a cell.
const tenth = units_per_cell / 10

fn point(x: Int, y: Int) -> Point { Point { x: x * tenth, y: y * tenth } }

fn carried(coast: [Text], from: (Int, Int), by: (Int, Int)) -> (Int, Int) {
  shift = Shift { east: by.0 * tenth, north: by.1 * tenth }
  to = Chart.new(100, coast).carry(point(from.0, from.1), shift)
  (to.x / tenth, to.y / tenth)
}

test "open water carries a point the whole way, even off the chart" {
  expect carried(["..", ".."], (5, 5), (7, 9)) == (12, 14)
  expect carried(["..", ".."], (5, 5), (-7, 1)) == (-2, 6)
}

test "a point goes along a shore by the part of its shift that isn't blocked" {
  expect carried(["##", ".."], (5, 5), (2, 9)) == (7, 5)
  expect carried([".#", ".#"], (5, 5), (9, 2)) == (5, 7)
}

test "a point goes around a corner by the larger part of its shift" {
  expect carried([".#", ".."], (5, 5), (9, 7)) == (14, 5)
  expect carried([".#", ".."], (5, 5), (7, 9)) == (5, 14)
}

test "a point doesn't jump a spit, or slip through a diagonal one" {
  expect carried([".#."], (5, 5), (20, 0)) == (5, 5)
  expect carried(["#.", ".#"], (9, 9), (2, 2)) == (9, 9)
}

test "meters are rounded down" {
  chart = Chart.new(100, [".#"])
  expect chart.meters(Point { x: units_per_cell - 1, y: -1 }) == (99, -1)
}
