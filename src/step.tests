import ./tide { Tide, open_water, steady, survey_of }

test "the step is the longest that goes at most half a cell, and skips no frame" {
  chart = open_water(100, 2)
  expect Tide.new(chart, survey_of(steady(0))).calm_step.ms == 600_000
  expect Tide.new(chart, survey_of(steady(-500))).calm_step.ms == 100_000
  expect Tide.new(chart, survey_of(steady(501))).calm_step.ms == 90_000
  expect Tide.new(chart, survey_of(steady(0), mixing: 10.0)).calm_step.ms == 40_000
  expect Tide.new(chart, survey_of(steady(0), frame_seconds: 7)).calm_step.ms == 6000
}

test "a wind shortens the step only if it and the current would go over half a cell" {
  chart = open_water(100, 2)
  step = Tide.new(chart, survey_of(steady(400))).calm_step
  expect step.ms_in_wind(chart, calm) == 120_000
  expect step.ms_in_wind(chart, Wind { east: 16, north: -16 }) == 120_000
  expect step.ms_in_wind(chart, Wind { north: 17 }) == 100_000
  expect step.ms_in_wind(chart, Wind { east: -500 }) == 50_000
}
