import ./chart { CellMeters, Point }

const day_ms = 86_400_000

type StepMs = Int where 500 <= it <= 600_000
type AgeMs = Int where 0 <= it <= 366 * day_ms

// Adds up the pushes of a particle's first steps, and returns the meters east and north.
fn blown(wind: Wind, cell_meters: CellMeters, step_ms: Int, steps: Int) -> (Int, Int) {
  chart = Chart.new(cell_meters, ["."])
  pushes = List.filled_by(steps, done => wind.push(chart, done * step_ms, step_ms))
  chart.meters(Point { x: pushes.sum(push => push.east), y: pushes.sum(push => push.north) })
}

test "a wind pushes at its speed, toward where it says" {
  expect blown(Wind { east: 40, north: -20 }, 1024, 600_000, 144) == (3456, -1728)
  expect blown(calm, 1000, 600_000, 144) == (0, 0)
}

// That's 1.89 units a step, and 86.4 meters a day.
test "the lightest wind isn't rounded away in the widest cells" {
  expect blown(Wind { east: 1, north: -1 }, 100_000, 180_000, 480) == (86, -87)
}

test "the strongest wind still pushes as far at the oldest age, in the narrowest cells" {
  expect Wind { east: 500, north: -500 }.push(Chart.new(1, ["."]), 366 * day_ms, 1000)
    == Shift { east: units_per_cell / 2, north: -units_per_cell / 2 }
}

test "no push goes beyond the wind's reach" (
  wind: Wind,
  cell_meters: CellMeters,
  age_ms: AgeMs,
  step_ms: StepMs,
) {
  chart = Chart.new(cell_meters, ["."])
  push = wind.push(chart, age_ms, step_ms)
  expect 0 <= wind.reach(chart, step_ms) - max(push.east.abs(), push.north.abs()) <= 1
}
