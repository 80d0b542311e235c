// How the water moves in one step of a study: by the tide, by the study's wind, and by the mixing
// of eddies that are too small for the currents to show.
import random { Rng }
import ./chart { Chart, Point, Shift, units_per_cell }
import ./step { StepMs, half_cell }
import ./tide { Tide }
import ./wind { Wind, calm, units_at }

// Which way time runs.
pub table Direction | sign: Int {
  forward           | 1
  backward          | -1
}

// A tide's steps in one study's wind, which may be shorter than its calm one.
pub type Flow {
  pub readonly wind: Wind,
  pub readonly step_ms: StepMs,
  pub readonly mixing_reach: Int,
}

pub fn Flow.new(chart: Chart, tide: Tide, wind: Wind) -> Flow {
  claim result.wind == wind and result.step_ms == tide.calm_step.ms_in_wind(chart, wind)
  claim result.suits(chart, tide)
  claim if wind == calm { result.mixing_reach == tide.calm_step.mixing_reach }

  calm_step = tide.calm_step
  step_ms = calm_step.ms_in_wind(chart, wind)

  // The mixing's variance goes with the time, so its reach goes with the square root of that.
  mixing_reach = calm_step.scale(calm_step.mixing_reach * calm_step.mixing_reach, step_ms).isqrt()
  Flow { wind, step_ms, mixing_reach }
}

// In the flow's step, neither the current with the wind nor the mixing goes over half a cell.
pub spec fn Flow.suits(self, chart: Chart, tide: Tide) -> Bool {
  tide.calm_step.is_short_enough(chart, @wind, @step_ms)
    and @step_ms <= tide.calm_step.ms
    and 0 <= @mixing_reach <= half_cell
    and (@wind != calm or @step_ms == tide.calm_step.ms)
}

// Returns how far the water carries a particle of this age in the step that begins `now_ms` after
// the first frame. It uses the current halfway through the step, since the one at the start would
// fling particles out of every eddy.
pub fn Flow.shift(
  self,
  chart: Chart,
  tide: Tide,
  from: Point,
  now_ms: Int,
  age_ms: Int,
  direction: Direction,
  edit rng: Rng,
) -> Shift {
  proved require @suits(chart, tide)
  claim result.is_within(units_per_cell)
  claim @leaves_room_to_slide(chart, age_ms, direction, result, units_per_cell)

  // Apart from the mixing, it goes by the current and the wind, or back against them.
  claim every steady: Shift {
    east = @units_in_step(chart, tide, steady.east, @wind.east, age_ms)
    north = @units_in_step(chart, tide, steady.north, @wind.north, age_ms)
    if tide.is_steady(steady) {
      (result.east - direction.sign * east).abs() <= @mixing_reach
        and (result.north - direction.sign * north).abs() <= @mixing_reach
    }
  }

  sign = direction.sign
  at_start = @with_wind(chart, tide, age_ms, tide.current(chart, from, now_ms))
  halfway = Point { x: from.x + sign * at_start.east / 2, y: from.y + sign * at_start.north / 2 }
  current = if tide.is_averaged {
    tide.mean_current(chart, halfway, min(now_ms, now_ms + sign * @step_ms), @step_ms)
  } else {
    tide.current(chart, halfway, now_ms + sign * @step_ms / 2)
  }

  water = @with_wind(chart, tide, age_ms, current)
  Shift {
    east: sign * water.east + rng.between(-@mixing_reach, @mixing_reach),
    north: sign * water.north + rng.between(-@mixing_reach, @mixing_reach),
  }
}

// Returns how far a current and the wind go together, in the step that begins at this age.
inline fn Flow.with_wind(self, chart: Chart, tide: Tide, age_ms: Int, current: Shift) -> Shift {
  proved require @suits(chart, tide) and current.is_within(tide.calm_step.current_reach)
  claim result.is_within(half_cell)
  claim @leaves_room_to_slide(chart, age_ms, :forward, result, half_cell)
  claim result.east == @units_in_step(chart, tide, current.east, @wind.east, age_ms)
  claim result.north == @units_in_step(chart, tide, current.north, @wind.north, age_ms)

  // A calm has the tide's own step and no push, so this only saves time.
  if @wind == calm { return current }

  push = @wind.push(chart, age_ms, @step_ms)
  east = tide.calm_step.scale(current.east, @step_ms)
  north = tide.calm_step.scale(current.north, @step_ms)
  prove east.abs() <= tide.calm_step.scale(tide.calm_step.current_reach, @step_ms)
  prove north.abs() <= tide.calm_step.scale(tide.calm_step.current_reach, @step_ms)
  Shift { east: east + push.east, north: north + push.north }
}

// How far a steady current and the wind go along one axis, in the step that begins at this age.
pub spec fn Flow.units_in_step(
  self,
  chart: Chart,
  tide: Tide,
  current: Int,
  drift: Int,
  age_ms: Int,
) -> Int {
  current * @step_ms / tide.calm_step.ms
    + units_at(chart, drift, age_ms + @step_ms)
    - units_at(chart, drift, age_ms)
}

// This exists for `shore`, whose slide turns the wind's push sideways, and has to keep the step
// within one cell. It says that the shift would stay within this many units, whichever way its push
// were turned.
pub spec fn Flow.leaves_room_to_slide(
  self,
  chart: Chart,
  age_ms: Int,
  direction: Direction,
  shift: Shift,
  units: Int,
) -> Bool {
  room = units - @wind.reach(chart, @step_ms)
  east = units_at(chart, @wind.east, age_ms + @step_ms) - units_at(chart, @wind.east, age_ms)
  north = units_at(chart, @wind.north, age_ms + @step_ms) - units_at(chart, @wind.north, age_ms)
  (shift.east - direction.sign * east).abs() <= room
    and (shift.north - direction.sign * north).abs() <= room
}
