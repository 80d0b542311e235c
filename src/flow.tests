import ./bay { Survey }
import ./random_bays { is_water, random_survey }
import ./step { to_units }
import ./tide { frame_of, open_water, steady, survey_of }

// Follows a point from a time for a while, and returns its meters east and north.
pub fn follow(
  chart: Chart,
  tide: Tide,
  from: (Int, Int),
  start: Int,
  seconds: Int,
  direction: Direction = :forward,
  seed: Int = 0,
  wind: Wind = calm,
) -> (Int, Int) {
  var at = Point { x: to_units(chart, from.0 * 1_000_000), y: to_units(chart, from.1 * 1_000_000) }
  var rng = random.new(seed)
  flow = Flow.new(chart, tide, wind)
  for step in 0..seconds * 1000 / flow.step_ms {
    age_ms = step * flow.step_ms
    now_ms = start * 1000 + direction.sign * age_ms
    at = chart.carry(at, flow.shift(chart, tide, at, now_ms, age_ms, direction, edit rng))
  }

  chart.meters(at)
}

pub fn is_within(meters: Int, a: (Int, Int), b: (Int, Int)) -> Bool {
  (a.0 - b.0).abs() <= meters and (a.1 - b.1).abs() <= meters
}

test "a wind's drift is added to the current, and a trace goes back against both" {
  // The wind takes the step from 600 seconds to 450.
  chart = open_water(1000, 10)
  tide = Tide.new(chart, survey_of([frame_of(10, (_, _) => (500, -250))]))
  wind = Wind { east: 500, north: 100 }
  expect is_within(1, follow(chart, tide, (5000, 5000), 0, 3600, wind: wind), (8600, 4460))
  expect is_within(1, follow(chart, tide, (5000, 5000), 0, 3600, :backward, 0, wind), (1400, 5540))
}

test "the strongest wind is added to the fastest current that the narrowest cells can have" {
  chart = open_water(1, 2)
  (tide, wind) = (Tide.new(chart, survey_of(steady(500))), Wind { east: -500, north: 500 })
  expect tide.calm_step.ms_in_wind(chart, wind) == 500
  expect follow(chart, tide, (1, 1), 0, 100, wind: wind) == (-49, 101)
}

test "a wind is at full strength beside the shore" {
  chart = Chart.new(1000, ["##", ".."])
  tide = Tide.new(chart, survey_of(steady(0)))
  wind = Wind { east: 250, north: 250 }
  expect is_within(1, follow(chart, tide, (100, 990), 0, 3600, wind: wind), (1000, 990))
}

test "a point stays on its circle in an eddy" {
  // This turns by 0.0001 radians a second, so by 8.64 in a day.
  chart = open_water(1000, 11)
  tide = Tide.new(chart, survey_of([frame_of(11, (x, y) => (100 * (5 - y), 100 * (x - 5)))]))
  expect is_within(20, follow(chart, tide, (8500, 5500), 0, 86_400), (3377, 7620))
}

test "mixing spreads points as its diffusivity says" {
  chart = open_water(1000, 10)
  tide = Tide.new(chart, survey_of([frame_of(10, (_, _) => (0, 0))], mixing: 2.0))
  ends = List.filled_by(2000, seed => follow(chart, tide, (5000, 5000), 0, 3600, seed: seed))

  // The variance should be 2Kt, which is 14,400 m², along each axis.
  expect 13_000 < ends.sum(end => (end.0 - 5000).pow(2)) / 2000 < 15_800
  expect 13_000 < ends.sum(end => (end.1 - 5000).pow(2)) / 2000 < 15_800
  expect is_within(10, (ends.sum(end => end.0) / 2000, ends.sum(end => end.1) / 2000), (5000, 5000))
}

test "mixing is as strong in a wind that shortens the step" {
  chart = open_water(200, 2)
  (tide, wind) = (Tide.new(chart, survey_of(steady(0), mixing: 2.0)), Wind { east: 500 })
  expect (tide.calm_step.ms_in_wind(chart, calm), tide.calm_step.ms_in_wind(chart, wind))
    == (600_000, 200_000)

  ends = List.filled_by(2000, seed => follow(chart, tide, (0, 0), 0, 3600, seed: seed, wind: wind))
  expect 13_000 < ends.sum(end => (end.0 - 1800).pow(2)) / 2000 < 15_800
  expect 13_000 < ends.sum(end => end.1.pow(2)) / 2000 < 15_800
}

// A plain model of the current with the wind's drift, in cells a second. Each frame and each cell's
// center has a weight that falls evenly from 1 to 0, over one frame's time or one cell's width.
fn plain_current(survey: Survey, wind: Wind, x: F64, y: F64, seconds: F64) -> (F64, F64) {
  (columns, rows) = (survey.coast[0].size, survey.coast.size)
  frames = survey.tide.frames
  turns = seconds / F64(survey.tide.frame_seconds * frames.size)
  phase = (turns - turns.floor()) * F64(frames.size)
  var east = F64(wind.east), north = F64(wind.north)
  for frame in 0..=frames.size {
    for row in 0..rows {
      for column in 0..columns {
        if not is_water(survey.coast, (column, row)) { continue }
        weight = nearness(phase, frame) * nearness((x - 0.5).clamp(0.0, F64(columns - 1)), column)
          * nearness((y - 0.5).clamp(0.0, F64(rows - 1)), row)
        east += weight * F64(frames[frame % frames.size].east[rows - 1 - row][column])
        north += weight * F64(frames[frame % frames.size].north[rows - 1 - row][column])
      }
    }
  }

  (east / F64(survey.cell_meters * 1000), north / F64(survey.cell_meters * 1000))
}

// The mean of that between two times, which are cut in two at any frame between them.
fn plain_mean(survey: Survey, wind: Wind, x: F64, y: F64, a: F64, b: F64) -> (F64, F64) {
  (from, to, apart) = (min(a, b), max(a, b), F64(survey.tide.frame_seconds))
  cut = max((to / apart).floor() * apart, from)
  early = plain_current(survey, wind, x, y, (from + cut) / 2.0)
  late = plain_current(survey, wind, x, y, (cut + to) / 2.0)
  share = (cut - from) / (to - from)
  (share * early.0 + (1.0 - share) * late.0, share * early.1 + (1.0 - share) * late.1)
}

fn nearness(place: F64, to: Int) -> F64 { max(1.0 - (place - F64(to)).abs(), 0.0) }

test "a step matches a plain model, anywhere in any bay, at any time and in any wind" (
  seed: Int,
  direction: Direction,
  any_wind: Wind,
) {
  var survey = random_survey(seed), rng = random.stream(seed, 1)
  survey.tide.mixing_m2_per_s = 0.0
  chart = Chart.new(survey.cell_meters, survey.coast)
  tide = Tide.new(chart, survey.tide)
  wind = each(calm, any_wind)
  flow = Flow.new(chart, tide, wind)
  (cell, step) = (F64(units_per_cell), F64(direction.sign * flow.step_ms) / 1000.0)
  for _ in 0..20 {
    from = Point {
      x: rng.below(chart.columns * units_per_cell),
      y: rng.below(chart.rows * units_per_cell),
    }

    seconds = rng.between(-100_000_000, 100_000_000)
    (x, y) = (F64(from.x) / cell, F64(from.y) / cell)
    first = plain_current(survey, wind, x, y, F64(seconds))
    (halfway_x, halfway_y) = (x + first.0 * step / 2.0, y + first.1 * step / 2.0)
    (east, north) = if tide.is_averaged {
      plain_mean(survey, wind, halfway_x, halfway_y, F64(seconds), F64(seconds) + step)
    } else {
      plain_current(survey, wind, halfway_x, halfway_y, F64(seconds) + step / 2.0)
    }

    // The server rounds to whole units, which are millionths of a cell, at about ten points.
    age_ms = rng.below(10_000) * flow.step_ms
    shift = flow.shift(chart, tide, from, seconds * 1000, age_ms, direction, edit rng)
    expect (F64(shift.east) - east * step * cell).abs() < 10.0
    expect (F64(shift.north) - north * step * cell).abs() < 10.0
  }
}
