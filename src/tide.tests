import ./chart { CellMeters }
import ./flow { follow, is_within }
import ./samples { open_coast }
import ./tide_survey { FrameSurvey, Mixing }

pub fn open_water(cell_meters: Int, size: Size) -> Chart {
  Chart.new(cell_meters, open_coast(size, size))
}

// Builds a frame from the speeds east and north at each column and row.
pub fn frame_of(size: Size, speeds: fn(Int, Int) -> (Int, Int)) -> FrameSurvey {
  FrameSurvey {
    east: List.filled_by(
      size,
      line => List.filled_by(size, x => Speed(speeds(x, size - 1 - line).0)),
    ),
    north: List.filled_by(
      size,
      line => List.filled_by(size, x => Speed(speeds(x, size - 1 - line).1)),
    ),
  }
}

pub fn survey_of(
  take frames: List<FrameSurvey>,
  mixing: Mixing = 0.0,
  frame_seconds: Int = 3600,
) -> TideSurvey {
  TideSurvey { frame_seconds, frames, mixing_m2_per_s: mixing }
}

pub fn steady(speed: Int) -> List<FrameSurvey> { [frame_of(2, (_, _) => (0, speed))] }

// The same tide, with steps that take the halfway current even if that creeps.
pub fn unaveraged(tide: Tide) -> Tide { Tide { ..tide, is_averaged: false } }

test "a tide that doesn't suit its chart is refused" {
  expect Tide.new(open_water(1, 2), survey_of(steady(501))) fails :too_fast
  expect Tide.new(open_water(100, 2), survey_of([])) fails :no_frames
  expect Tide.new(open_water(100, 3), survey_of(steady(1))) fails :wrong_shape(0)
}

test "a current that's given on land is ignored" {
  chart = Chart.new(100, ["##", ".."])
  tide = Tide.new(chart, survey_of([frame_of(2, (_, row) => (row * 20_000, 0))]))
  expect follow(chart, tide, (50, 75), 0, 3600) == (50, 75)
}

test "a steady current carries a point at its speed, and back again" {
  chart = open_water(1000, 10)
  tide = Tide.new(chart, survey_of([frame_of(10, (_, _) => (500, -250))]))
  expect is_within(1, follow(chart, tide, (5000, 5000), 0, 3600), (6800, 4100))
  expect is_within(1, follow(chart, tide, (5000, 5000), 0, 3600, :backward), (3200, 5900))
}

test "frames so close that a slow current would be rounded away are refused" {
  chart = open_water(10_000, 2)
  expect Tide.new(chart, survey_of(steady(9), frame_seconds: each(1..=9))) fails :too_frequent

  // That's 778 meters a day, and a file's speeds are good to 86.
  tide = Tide.new(chart, survey_of(steady(9), frame_seconds: 10))
  expect is_within(86, follow(chart, tide, (5000, 5000), 0, 86_400), (5000, 5778))
}

test "frames 100 seconds apart suit cells of any width" (cell_meters: CellMeters) {
  _ = Tide.new(open_water(cell_meters, 2), survey_of(steady(1), frame_seconds: 100))
}

test "the current changes evenly between frames, and repeats both ways" {
  chart = open_water(1000, 10)
  tide = Tide.new(chart, survey_of([0, 600, -600].map(east => frame_of(10, (_, _) => (east, 0)))))
  cycle = each(-2, 0, 5000) * 3 * 3600
  expect is_within(1, follow(chart, tide, (5000, 500), cycle, 3600), (6080, 500))
  expect is_within(1, follow(chart, tide, (5000, 500), cycle + 7200, 3600), (3920, 500))
  expect is_within(1, follow(chart, tide, (5000, 500), cycle, 3600, :backward), (6080, 500))
}
