fn open_water(cell_meters: Int, size: Size) -> Chart {
  Chart.new(cell_meters, List.filled(size, ".".repeat(size)))
}

// Builds a frame from the speeds east and north at each column and row.
fn frame_of(size: Size, speeds: fn(Int, Int) -> (Int, Int)) -> FrameSurvey {
  FrameSurvey {
    east: List.filled_by(
      size,
      line => List.filled_by(size, x => Speed(speeds(x, size - 1 - line).0)),
    ),
    north: List.filled_by(
      size,
      line => List.filled_by(size, x => Speed(speeds(x, size - 1 - line).1)),
    ),
  }
}

fn survey_of(
  take frames: List<FrameSurvey>,
  mixing: Mixing = 0.0,
  frame_seconds: Int = 3600,
) -> TideSurvey {
  TideSurvey { frame_seconds, frames, mixing_m2_per_s: mixing }
}

fn steady(speed: Int) -> List<FrameSurvey> { [frame_of(2, (_, _) => (0, speed))] }

// Follows a point from a time for a while, and returns its meters east and north.
fn follow(
  chart: Chart,
  tide: Tide,
  from: (Int, Int),
  start: Int,
  seconds: Int,
  direction: Direction = :forward,
  seed: Int = 0,
) -> (Int, Int) {
  var at = Point { x: to_units(chart, from.0 * 1000), y: to_units(chart, from.1 * 1000) }
  var rng = random.new(seed)
  for step in 0..seconds / tide.step_seconds {
    now = start + direction.sign * step * tide.step_seconds
    at = chart.carry(at, tide.shift(chart, at, now, direction, edit rng))
  }

  chart.meters(at)
}

fn is_within(meters: Int, a: (Int, Int), b: (Int, Int)) -> Bool {
  (a.0 - b.0).abs() <= meters and (a.1 - b.1).abs() <= meters
}

test "the step is the longest that goes at most half a cell, and skips no frame" {
  chart = open_water(100, 2)
  expect Tide.new(chart, survey_of(steady(0))).step_seconds == 600
  expect Tide.new(chart, survey_of(steady(-500))).step_seconds == 100
  expect Tide.new(chart, survey_of(steady(501))).step_seconds == 90
  expect Tide.new(chart, survey_of(steady(0), mixing: 10.0)).step_seconds == 40
  expect Tide.new(chart, survey_of(steady(0), frame_seconds: 7)).step_seconds == 6
}

test "a tide that doesn't suit its chart is refused" {
  expect Tide.new(open_water(1, 2), survey_of(steady(501))) fails :too_fast
  expect Tide.new(open_water(100, 2), survey_of([])) fails :no_frames
  expect Tide.new(open_water(100, 3), survey_of(steady(1))) fails :wrong_shape(0)
}

test "a current that's given on land is ignored" {
  chart = Chart.new(100, ["##", ".."])
  tide = Tide.new(chart, survey_of([frame_of(2, (_, row) => (row * 20_000, 0))]))
  expect follow(chart, tide, (50, 75), 0, 3600) == (50, 75)
}

test "a steady current carries a point at its speed, and back again" {
  chart = open_water(1000, 10)
  tide = Tide.new(chart, survey_of([frame_of(10, (_, _) => (500, -250))]))
  expect is_within(1, follow(chart, tide, (5000, 5000), 0, 3600), (6800, 4100))
  expect is_within(1, follow(chart, tide, (5000, 5000), 0, 3600, :backward), (3200, 5900))
}

test "the current changes evenly between frames, and repeats both ways" {
  chart = open_water(1000, 10)
  tide = Tide.new(chart, survey_of([0, 600, -600].map(east => frame_of(10, (_, _) => (east, 0)))))
  cycle = each(-2, 0, 5000) * 3 * 3600
  expect is_within(1, follow(chart, tide, (5000, 500), cycle, 3600), (6080, 500))
  expect is_within(1, follow(chart, tide, (5000, 500), cycle + 7200, 3600), (3920, 500))
  expect is_within(1, follow(chart, tide, (5000, 500), cycle, 3600, :backward), (6080, 500))
}

test "a point stays on its circle in an eddy" {
  // This turns by 0.0001 radians a second, so by 8.64 in a day.
  chart = open_water(1000, 11)
  tide = Tide.new(chart, survey_of([frame_of(11, (x, y) => (100 * (5 - y), 100 * (x - 5)))]))
  expect is_within(20, follow(chart, tide, (8500, 5500), 0, 86_400), (3377, 7620))
}

test "mixing spreads points as its diffusivity says" {
  chart = open_water(1000, 10)
  tide = Tide.new(chart, survey_of([frame_of(10, (_, _) => (0, 0))], mixing: 2.0))
  ends = List.filled_by(2000, seed => follow(chart, tide, (5000, 5000), 0, 3600, seed: seed))

  // The variance should be 2Kt, which is 14,400 m², along each axis.
  expect 13_000 < ends.sum(end => (end.0 - 5000).pow(2)) / 2000 < 15_800
  expect 13_000 < ends.sum(end => (end.1 - 5000).pow(2)) / 2000 < 15_800
  expect is_within(10, (ends.sum(end => end.0) / 2000, ends.sum(end => end.1) / 2000), (5000, 5000))
}
