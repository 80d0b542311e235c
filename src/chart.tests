test "the first line of a coast is its north side, and there's no land off the chart" {
  chart = Chart.new(100, ["#..", "..#"])
  expect (chart.columns, chart.rows) == (3, 2)

  (column, row) = (each(-1..=3), each(-1..=2))
  expect chart.is_land(Cell { column, row }) == ((column, row) is (0, 1) | (2, 0))
}

expect Chart.new(100, []) fails :wrong_size
expect Chart.new(100, [""]) fails :wrong_size
expect Chart.new(100, ["..", "..."]) fails :ragged(1)
expect Chart.new(100, ["..", ".o"]) fails :unknown_mark(1)
