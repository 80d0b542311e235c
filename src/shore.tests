import random
import ./samples { still_tide }
import ./tide { Mixing, Tide }
import ./wind { DriftSpeed }

// In cells of 10 km, land is east of the middle cell, and only the north side is open.
const north_step: List<Text> = ["...", "..#", "###"]

// Starts a point at the middle cell's east edge, this far from its south edge, and returns how many
// meters north it goes in six hours.
fn slid(
  coast: [Text],
  wind: Wind,
  meters_north: Int = 100,
  direction: Direction = :forward,
  mixing: Mixing = 0.0,
  seed: Int = 0,
) -> Int {
  chart = Chart.new(10_000, coast)
  tide = Tide.new(chart, still_tide(coast, mixing))
  flow = tide.flow(chart, wind)
  start = Point {
    x: 2 * units_per_cell - 1,
    y: units_per_cell + meters_north * units_per_cell / 10_000,
  }

  var at = start, rng = random.new(seed)
  for age_ms in 0..6 * 3_600_000 by flow.step_ms {
    water = tide.shift(chart, flow, at, direction.sign * age_ms, age_ms, direction, edit rng)
    at = chart.carry(at, with_slide(chart, flow, direction, at, age_ms, water))
  }

  chart.meters(at).1 - chart.meters(start).1
}

test "a larva slides at the speed of the blocked part, whatever the smaller part is" {
  expect slid(north_step, Wind { east: 100, north: each(-100, -30, 0, 30, 100) }) == 2160
  expect slid(north_step, Wind { east: 5 }) == 108
}

// The mixing spreads held larvae over about 1000 / speed meters, and only those within a step's
// reach of the land are blocked. These percents are from a separate model of that.
test "with mixing, larvae slide for as long as they're beside the land" {
  (east, percent) = each((10, 57), (20, 73), (100, 100))
  wind = Wind { east: DriftSpeed(east) }
  meters = List.filled_by(4000, seed => slid(north_step, wind, 2000, mixing: 1.0, seed: seed))
  expect (meters.sum() * 1000 / (4000 * 216 * east) - percent).abs() <= 5
}

test "with both sides open, a larva takes the nearer" {
  island: List<Text> = ["...", "..#", "..."]
  expect slid(island, Wind { east: 100 }, 5001) == 2160
  expect slid(island, Wind { east: 100 }, 4999) == -2159  // Meters are rounded down.
}

test "a side is closed unless its cell and the one ahead are both water on the chart" {
  coast: List<Text> = each([".#.", "..#", "###"], ["..#", "..#", "###"], ["..#", "###"])
  expect slid(coast, Wind { east: 100 }) == 0
}

test "a trace doesn't slide" {
  expect slid(north_step, Wind { east: each(-100, 100) }, direction: :backward) == 0
}
