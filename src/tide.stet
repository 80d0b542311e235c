// How the water moves: the supplied currents, a study's wind, and the mixing by eddies that are too
// small for the currents to show.
import random { Rng }
import ./blend { blend, mix, sample, whole }
import ./chart { Cell, Chart, Point, Shift, units_per_cell }
import ./creep { could_creep }
import ./step { CalmStep, StepMs, half_cell, to_units }
import ./tide_survey { BadTide, FrameSeconds, Speed, TideSurvey, check_frames, fastest }
import ./wind { Wind, calm, units_at }

pub table Direction | sign: Int {
  forward           | 1
  backward          | -1
}

// A frame holds how far each cell's current goes in the calm step. In a tide that `is_averaged`, a
// step takes the current's mean and not its halfway value.
pub type Tide {
  pub readonly calm_step: CalmStep,
  pub readonly is_averaged: Bool,
  frame_seconds: FrameSeconds,
  frames: List<List<Shift>>,
} where not frames.is_empty()
  claim every frame in @frames {
    every shift in frame { shift.is_within(@calm_step.current_reach) }
  }

  // No step skips a frame.
  claim @calm_step.ms <= @frame_seconds * 1000

// A tide's steps in one study's wind, which may be shorter than its own.
pub type Flow {
  pub readonly wind: Wind,
  pub readonly step_ms: StepMs,
  pub readonly mixing_reach: Int,
}

// In every frame, each cell of water has the survey's current.
pub spec fn Tide.is_from(self, chart: Chart, survey: TideSurvey) -> Bool {
  @frames.size == survey.frames.size and every at, frame in survey.frames {
    every line in 0..chart.rows {
      every column in 0..chart.columns {
        shift = @frames[at][line * chart.columns + column]
        chart.is_land(Cell { column, row: chart.rows - 1 - line })
          or (is_at_speed(chart, shift.east, @calm_step.ms, frame.east[line][column])
            and is_at_speed(chart, shift.north, @calm_step.ms, frame.north[line][column]))
      }
    }
  }
}

// Going this many units in a step is within 1 mm/s of the speed, which is as fine as a survey is.
spec fn is_at_speed(chart: Chart, units: Int, step_ms: Int, speed: Int) -> Bool {
  (speed - 1) * step_ms * units_per_cell < units * chart.cell_meters * 1_000_000
    and units * chart.cell_meters * 1_000_000 < (speed + 1) * step_ms * units_per_cell
}

pub fn Tide.new(chart: Chart, survey: TideSurvey) -> Tide fails BadTide {
  claim if succeeds { result.is_from(chart, survey) }

  speeds = check_frames(chart, survey.frames)
  top_speed = fastest(speeds)
  calm_step = CalmStep.new(chart, survey, top_speed)
  frames = speeds.map(frame => frame.map(((east, north)) => Shift {
    east: to_units(chart, east * calm_step.ms),
    north: to_units(chart, north * calm_step.ms),
  }))

  prove every speed: Speed {
    units = speed * calm_step.ms * units_per_cell / (chart.cell_meters * 1_000_000)
    if speed.abs() <= top_speed { units.abs() <= calm_step.current_reach }
  }

  is_averaged = could_creep(chart, speeds, survey.frame_seconds, top_speed, calm_step)
  Tide { calm_step, is_averaged, frame_seconds: survey.frame_seconds, frames }
}

// In the flow's step, neither the current with the wind nor the mixing goes over half a cell.
pub spec fn Tide.suits(self, chart: Chart, flow: Flow) -> Bool {
  @calm_step.is_short_enough(chart, flow.wind, flow.step_ms)
    and flow.step_ms <= @calm_step.ms
    and 0 <= flow.mixing_reach <= half_cell
    and (flow.wind != calm or flow.step_ms == @calm_step.ms)
}

// The shift would stay within this many units if its wind's push were turned any other way.
pub spec fn Flow.has_room_for_any_push(
  self,
  chart: Chart,
  age_ms: Int,
  direction: Direction,
  shift: Shift,
  units: Int,
) -> Bool {
  room = units - @wind.reach(chart, @step_ms)
  east = units_at(chart, @wind.east, age_ms + @step_ms) - units_at(chart, @wind.east, age_ms)
  north = units_at(chart, @wind.north, age_ms + @step_ms) - units_at(chart, @wind.north, age_ms)
  (shift.east - direction.sign * east).abs() <= room
    and (shift.north - direction.sign * north).abs() <= room
}

pub fn Tide.flow(self, chart: Chart, wind: Wind) -> Flow {
  claim result.wind == wind
    and result.step_ms == @calm_step.ms_in_wind(chart, wind)
    and @suits(chart, result)
  claim if wind == calm { result.mixing_reach == @calm_step.mixing_reach }

  step_ms = @calm_step.ms_in_wind(chart, wind)

  // The mixing's variance goes with the time, so its reach goes with the square root of that.
  mixing_reach =
    @calm_step.scale(@calm_step.mixing_reach * @calm_step.mixing_reach, step_ms).isqrt()
  Flow { wind, step_ms, mixing_reach }
}

// Every cell has the same current in every frame, which goes this far in the tide's own step.
pub spec fn Tide.is_steady(self, current: Shift) -> Bool {
  every frame in @frames {
    every shift in frame { shift == current }
  }
}

// How far a steady current and the wind go along one axis, in the step that begins at this age.
pub spec fn Tide.units_in_step(
  self,
  chart: Chart,
  flow: Flow,
  current: Int,
  drift: Int,
  age_ms: Int,
) -> Int {
  current * flow.step_ms / @calm_step.ms
    + units_at(chart, drift, age_ms + flow.step_ms)
    - units_at(chart, drift, age_ms)
}

// Returns how far the water carries a particle of this age in the step that begins `now_ms` after
// the first frame. It uses the current halfway through the step, since the one at the start would
// fling particles out of every eddy.
pub fn Tide.shift(
  self,
  chart: Chart,
  flow: Flow,
  from: Point,
  now_ms: Int,
  age_ms: Int,
  direction: Direction,
  edit rng: Rng,
) -> Shift {
  proved require @suits(chart, flow)
  claim result.is_within(units_per_cell)
  claim flow.has_room_for_any_push(chart, age_ms, direction, result, units_per_cell)

  // Apart from the mixing, it goes by the current and the wind, or back against them.
  claim every steady: Shift {
    east = @units_in_step(chart, flow, steady.east, flow.wind.east, age_ms)
    north = @units_in_step(chart, flow, steady.north, flow.wind.north, age_ms)
    if @is_steady(steady) {
      (result.east - direction.sign * east).abs() <= flow.mixing_reach
        and (result.north - direction.sign * north).abs() <= flow.mixing_reach
    }
  }

  sign = direction.sign
  at_start = @with_wind(chart, flow, age_ms, @current(chart, from, now_ms))
  halfway = Point { x: from.x + sign * at_start.east / 2, y: from.y + sign * at_start.north / 2 }
  current = if @is_averaged {
    @mean_current(chart, halfway, min(now_ms, now_ms + sign * flow.step_ms), flow.step_ms)
  } else {
    @current(chart, halfway, now_ms + sign * flow.step_ms / 2)
  }

  water = @with_wind(chart, flow, age_ms, current)
  Shift {
    east: sign * water.east + rng.between(-flow.mixing_reach, flow.mixing_reach),
    north: sign * water.north + rng.between(-flow.mixing_reach, flow.mixing_reach),
  }
}

// Returns how far a current and the wind go together, in the step that begins at this age.
inline fn Tide.with_wind(self, chart: Chart, flow: Flow, age_ms: Int, current: Shift) -> Shift {
  proved require @suits(chart, flow) and current.is_within(@calm_step.current_reach)
  claim result.is_within(half_cell)
  claim flow.has_room_for_any_push(chart, age_ms, :forward, result, half_cell)
  claim result.east == @units_in_step(chart, flow, current.east, flow.wind.east, age_ms)
  claim result.north == @units_in_step(chart, flow, current.north, flow.wind.north, age_ms)

  // A calm has the tide's own step and no push, so this only saves time.
  if flow.wind == calm { return current }

  push = flow.wind.push(chart, age_ms, flow.step_ms)
  prove @calm_step.scale(current.east, flow.step_ms).abs()
    <= @calm_step.scale(@calm_step.current_reach, flow.step_ms)
  prove @calm_step.scale(current.north, flow.step_ms).abs()
    <= @calm_step.scale(@calm_step.current_reach, flow.step_ms)
  Shift {
    east: @calm_step.scale(current.east, flow.step_ms) + push.east,
    north: @calm_step.scale(current.north, flow.step_ms) + push.north,
  }
}

// Blends the two frames around a time. The tide repeats both ways, so the time may be negative.
fn Tide.current(self, chart: Chart, at: Point, milliseconds: Int) -> Shift {
  claim result.is_within(@calm_step.current_reach)
  claim every steady: Shift {
    if @is_steady(steady) { result == steady }
  }

  frame_milliseconds = @frame_seconds * 1000
  earlier = milliseconds.floor_div(frame_milliseconds).floor_mod(@frames.size)
  later = if earlier + 1 == @frames.size { 0 } else { earlier + 1 }
  lateness = milliseconds.floor_mod(frame_milliseconds) * whole / frame_milliseconds
  blend(sample(chart, @frames[earlier], at), sample(chart, @frames[later], at), lateness)
}

// Returns the mean of the blended frames over the step that begins at a time. A step is no longer
// than the time between frames, so it has a share of three at most.
fn Tide.mean_current(self, chart: Chart, at: Point, from_ms: Int, step_ms: StepMs) -> Shift {
  proved require step_ms <= @frame_seconds * 1000
  claim result.is_within(@calm_step.current_reach)
  claim every steady: Shift {
    if @is_steady(steady) { result == steady }
  }

  frame_ms = @frame_seconds * 1000
  number = from_ms.floor_div(frame_ms)
  first = sample(chart, @frames[number.floor_mod(@frames.size)], at)
  middle = sample(chart, @frames[(number + 1).floor_mod(@frames.size)], at)
  last = sample(chart, @frames[(number + 2).floor_mod(@frames.size)], at)

  // The first frame counts only before the middle one's time, and the last only after it. Each has
  // the weight that it has halfway through that part of the step, times the part's share.
  until_middle = frame_ms - from_ms.floor_mod(frame_ms)
  before = min(until_middle, step_ms)
  after = step_ms - before
  first_weight = (2 * until_middle - before) * whole / (2 * frame_ms) * before / step_ms
  last_weight = after * whole / (2 * frame_ms) * after / step_ms
  Shift {
    east: mix(first.east, middle.east, last.east, first_weight, last_weight),
    north: mix(first.north, middle.north, last.north, first_weight, last_weight),
  }
}
