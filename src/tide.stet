// How the water moves: the supplied currents, a study's wind, and the mixing by eddies that are too
// small for the currents to show.
import random { Rng }
import ./blend { blend, mix, sample, whole }
import ./chart { Cell, Chart, Point, Shift, units_per_cell }
import ./creep { could_creep }
import ./tide_survey { BadTide, FrameSeconds, Mixing, Speed, TideSurvey, check_frames, fastest }
import ./wind { Wind, calm, strongest, units_at }

const max_step_seconds = 600
const min_step_ms = 500
const half_cell = units_per_cell / 2

// A step divides an hour, so every day and every settling age ends exactly on one.
pub type StepSeconds = Int where 1 <= it <= max_step_seconds and 3600 % it == 0
pub type StepMs = Int where min_step_ms <= it <= max_step_seconds * 1000 and 3_600_000 % it == 0

pub table Direction | sign: Int {
  forward           | 1
  backward          | -1
}

// A frame holds how far each cell's current goes in one step, and none goes beyond `current_reach`.
// In a tide that `is_averaged`, a step takes the current's mean and not its halfway value.
pub type Tide {
  pub readonly step_seconds: StepSeconds,
  frame_seconds: FrameSeconds,
  frames: List<List<Shift>>,
  current_reach: Int,
  mixing_reach: Int,
  pub readonly is_averaged: Bool = false,
} where not frames.is_empty()
  // In one step, neither the current nor the mixing goes over half a cell.
  claim every frame in @frames {
    every shift in frame { shift.is_within(@current_reach) }
  }

  claim 0 <= @current_reach <= half_cell and 0 <= @mixing_reach <= half_cell

  // No step skips a frame.
  claim @step_seconds <= @frame_seconds

// A tide's steps in one study's wind, which may be shorter than its own.
pub type Flow {
  pub readonly wind: Wind,
  pub readonly step_ms: StepMs,
  pub readonly mixing_reach: Int,
}

// In every frame, each cell of water has the survey's current.
pub spec fn Tide.is_from(self, chart: Chart, survey: TideSurvey) -> Bool {
  @frames.size == survey.frames.size and every at, frame in survey.frames {
    every line in 0..chart.rows {
      every column in 0..chart.columns {
        shift = @frames[at][line * chart.columns + column]
        chart.is_land(Cell { column, row: chart.rows - 1 - line })
          or (is_at_speed(chart, shift.east, @step_seconds, frame.east[line][column])
            and is_at_speed(chart, shift.north, @step_seconds, frame.north[line][column]))
      }
    }
  }
}

// Going this many units in a step is within 1 mm/s of the speed, which is as fine as a survey is.
spec fn is_at_speed(chart: Chart, units: Int, step: Int, speed: Int) -> Bool {
  (speed - 1) * step * units_per_cell < units * chart.cell_meters * 1000
    and units * chart.cell_meters * 1000 < (speed + 1) * step * units_per_cell
}

pub fn Tide.new(chart: Chart, survey: TideSurvey) -> Tide fails BadTide {
  claim if succeeds { result.is_from(chart, survey) }

  speeds = check_frames(chart, survey.frames)
  top_speed = fastest(speeds)
  step_seconds = longest_step(chart, survey, top_speed) else fail BadTide.too_fast

  // Even 1 mm/s has to go somewhere in a step.
  if to_units(chart, step_seconds) == 0 { fail BadTide.too_frequent }

  frames = speeds.map(frame => frame.map(((east, north)) => Shift {
    east: to_units(chart, east * step_seconds),
    north: to_units(chart, north * step_seconds),
  }))

  current_reach = to_units(chart, top_speed * step_seconds)
  prove every speed: Speed {
    if speed.abs() <= top_speed {
      (speed * step_seconds * units_per_cell / (chart.cell_meters * 1000)).abs() <= current_reach
    }
  }

  mixing_reach = to_units(chart, mixing_millimeters(survey.mixing_m2_per_s, step_seconds))
  frame_seconds = survey.frame_seconds
  var tide = Tide { step_seconds, frame_seconds, frames, current_reach, mixing_reach }
  tide.is_averaged = could_creep(chart, speeds, frame_seconds, top_speed, tide.whole_steps(chart))
  tide
}

// The steps that winds can give, longest first. One of half a second is left out, since no frame
// falls inside it.
fn Tide.whole_steps(self, chart: Chart) -> List<StepSeconds> {
  var steps = List<StepSeconds>()
  for seconds in reverse @step_ms(chart, strongest).ceil_div(1000)..=@step_seconds {
    if StepSeconds.of(seconds) is some(step) { steps.push(step) }
  }

  steps
}

// In one step, neither the current nor the mixing may go over half a cell. So a particle can't skip
// a raft's cell. Nor may a step skip a frame.
fn longest_step(chart: Chart, survey: TideSurvey, top_speed: Int) -> StepSeconds? {
  claim if result is some(step) {
    step <= survey.frame_seconds
      and top_speed * step <= chart.cell_meters * 500
      and mixing_millimeters(survey.mixing_m2_per_s, step) <= chart.cell_meters * 500
  }

  half_cell_millimeters = chart.cell_meters * 500
  for seconds in reverse 1..=min(survey.frame_seconds, max_step_seconds) {
    step = StepSeconds.of(seconds) else continue
    farthest = max(top_speed * step, mixing_millimeters(survey.mixing_m2_per_s, step))
    if farthest <= half_cell_millimeters { return step }
  }

  none
}

// A diffusivity K adds 2Kt to the variance along each axis, and an even spread from -a to a has a
// variance of a²/3. This returns the a that matches.
fn mixing_millimeters(mixing: Mixing, step: StepSeconds) -> Size {
  (1000.0 * (6.0 * mixing * F64(step)).sqrt()).round().to_int() else panic("mixing is bounded")
}

fn to_units(chart: Chart, millimeters: Int) -> Int {
  claim if millimeters.abs() <= chart.cell_meters * 500 { result.abs() <= half_cell }

  millimeters * units_per_cell / (chart.cell_meters * 1000)
}

// In the flow's step, neither the current with the wind nor the mixing goes over half a cell.
pub spec fn Tide.suits(self, chart: Chart, flow: Flow) -> Bool {
  @is_short_enough(chart, flow.wind, flow.step_ms)
    and flow.step_ms <= @step_seconds * 1000
    and 0 <= flow.mixing_reach <= half_cell
    and (flow.wind != calm or flow.step_ms == @step_seconds * 1000)
}

// The shift would stay within this many units if its wind's push were turned any other way.
pub spec fn Flow.has_room_for_any_push(
  self,
  chart: Chart,
  age_ms: Int,
  direction: Direction,
  shift: Shift,
  units: Int,
) -> Bool {
  room = units - @wind.reach(chart, @step_ms)
  east = units_at(chart, @wind.east, age_ms + @step_ms) - units_at(chart, @wind.east, age_ms)
  north = units_at(chart, @wind.north, age_ms + @step_ms) - units_at(chart, @wind.north, age_ms)
  (shift.east - direction.sign * east).abs() <= room
    and (shift.north - direction.sign * north).abs() <= room
}

pub fn Tide.flow(self, chart: Chart, wind: Wind) -> Flow {
  claim result.wind == wind and result.step_ms == @step_ms(chart, wind) and @suits(chart, result)
  claim if wind == calm { result.mixing_reach == @mixing_reach }

  step_ms = @step_ms(chart, wind)

  // The mixing's variance goes with the time, so its reach goes with the square root of that.
  mixing_reach = @scale(@mixing_reach * @mixing_reach, step_ms).isqrt()
  Flow { wind, step_ms, mixing_reach }
}

// Returns the longest step, up to the tide's own, in which the current and the wind together go at
// most half a cell. Neither goes over that in a second, so half a second is always short enough.
pub fn Tide.step_ms(self, chart: Chart, wind: Wind) -> StepMs {
  claim result <= @step_seconds * 1000 and @is_short_enough(chart, wind, result)
  claim if wind == calm { result == @step_seconds * 1000 }

  for seconds in reverse 1..=@step_seconds {
    step_ms = StepMs.of(seconds * 1000) else continue
    if @is_short_enough(chart, wind, step_ms) { return step_ms }
  }

  min_step_ms
}

fn Tide.is_short_enough(self, chart: Chart, wind: Wind, step_ms: StepMs) -> Bool {
  @scale(@current_reach, step_ms) + wind.reach(chart, step_ms) <= half_cell
}

// Scales an amount for the tide's own step to one of this length.
fn Tide.scale(self, amount: Int, step_ms: StepMs) -> Int {
  own_ms = @step_seconds * 1000
  if step_ms == own_ms { amount } else { amount * step_ms / own_ms }
}

// Every cell has the same current in every frame, which goes this far in the tide's own step.
pub spec fn Tide.is_steady(self, current: Shift) -> Bool {
  every frame in @frames {
    every shift in frame { shift == current }
  }
}

// How far a steady current and the wind go along one axis, in the step that begins at this age.
pub spec fn Tide.units_in_step(
  self,
  chart: Chart,
  flow: Flow,
  current: Int,
  drift: Int,
  age_ms: Int,
) -> Int {
  current * flow.step_ms / (@step_seconds * 1000)
    + units_at(chart, drift, age_ms + flow.step_ms)
    - units_at(chart, drift, age_ms)
}

// Returns how far the water carries a particle of this age in the step that begins `now_ms` after
// the first frame. It uses the current halfway through the step, since the one at the start would
// fling particles out of every eddy.
pub fn Tide.shift(
  self,
  chart: Chart,
  flow: Flow,
  from: Point,
  now_ms: Int,
  age_ms: Int,
  direction: Direction,
  edit rng: Rng,
) -> Shift {
  proved require @suits(chart, flow)
  claim result.is_within(units_per_cell)
  claim flow.has_room_for_any_push(chart, age_ms, direction, result, units_per_cell)

  // Apart from the mixing, it goes by the current and the wind, or back against them.
  claim every steady: Shift {
    east = @units_in_step(chart, flow, steady.east, flow.wind.east, age_ms)
    north = @units_in_step(chart, flow, steady.north, flow.wind.north, age_ms)
    if @is_steady(steady) {
      (result.east - direction.sign * east).abs() <= flow.mixing_reach
        and (result.north - direction.sign * north).abs() <= flow.mixing_reach
    }
  }

  sign = direction.sign
  at_start = @with_wind(chart, flow, age_ms, @current(chart, from, now_ms))
  halfway = Point { x: from.x + sign * at_start.east / 2, y: from.y + sign * at_start.north / 2 }
  current = if @is_averaged {
    @mean_current(chart, halfway, min(now_ms, now_ms + sign * flow.step_ms), flow.step_ms)
  } else {
    @current(chart, halfway, now_ms + sign * flow.step_ms / 2)
  }

  water = @with_wind(chart, flow, age_ms, current)
  Shift {
    east: sign * water.east + rng.between(-flow.mixing_reach, flow.mixing_reach),
    north: sign * water.north + rng.between(-flow.mixing_reach, flow.mixing_reach),
  }
}

// Returns how far a current and the wind go together, in the step that begins at this age.
inline fn Tide.with_wind(self, chart: Chart, flow: Flow, age_ms: Int, current: Shift) -> Shift {
  proved require @suits(chart, flow) and current.is_within(@current_reach)
  claim result.is_within(half_cell)
  claim flow.has_room_for_any_push(chart, age_ms, :forward, result, half_cell)
  claim result.east == @units_in_step(chart, flow, current.east, flow.wind.east, age_ms)
  claim result.north == @units_in_step(chart, flow, current.north, flow.wind.north, age_ms)

  // A calm has the tide's own step and no push, so this only saves time.
  if flow.wind == calm { return current }

  push = flow.wind.push(chart, age_ms, flow.step_ms)
  prove @scale(current.east, flow.step_ms).abs() <= @scale(@current_reach, flow.step_ms)
  prove @scale(current.north, flow.step_ms).abs() <= @scale(@current_reach, flow.step_ms)
  Shift {
    east: @scale(current.east, flow.step_ms) + push.east,
    north: @scale(current.north, flow.step_ms) + push.north,
  }
}

// Blends the two frames around a time. The tide repeats both ways, so the time may be negative.
fn Tide.current(self, chart: Chart, at: Point, milliseconds: Int) -> Shift {
  claim result.is_within(@current_reach)
  claim every steady: Shift {
    if @is_steady(steady) { result == steady }
  }

  frame_milliseconds = @frame_seconds * 1000
  earlier = milliseconds.floor_div(frame_milliseconds).floor_mod(@frames.size)
  later = if earlier + 1 == @frames.size { 0 } else { earlier + 1 }
  lateness = milliseconds.floor_mod(frame_milliseconds) * whole / frame_milliseconds
  blend(sample(chart, @frames[earlier], at), sample(chart, @frames[later], at), lateness)
}

// Returns the mean of the blended frames over the step that begins at a time. A step is no longer
// than the time between frames, so it has a share of three at most.
fn Tide.mean_current(self, chart: Chart, at: Point, from_ms: Int, step_ms: StepMs) -> Shift {
  proved require step_ms <= @frame_seconds * 1000
  claim result.is_within(@current_reach)
  claim every steady: Shift {
    if @is_steady(steady) { result == steady }
  }

  frame_ms = @frame_seconds * 1000
  number = from_ms.floor_div(frame_ms)
  first = sample(chart, @frames[number.floor_mod(@frames.size)], at)
  middle = sample(chart, @frames[(number + 1).floor_mod(@frames.size)], at)
  last = sample(chart, @frames[(number + 2).floor_mod(@frames.size)], at)

  // The first frame counts only before the middle one's time, and the last only after it. Each has
  // the weight that it has halfway through that part of the step, times the part's share.
  until_middle = frame_ms - from_ms.floor_mod(frame_ms)
  before = min(until_middle, step_ms)
  after = step_ms - before
  first_weight = (2 * until_middle - before) * whole / (2 * frame_ms) * before / step_ms
  last_weight = after * whole / (2 * frame_ms) * after / step_ms
  Shift {
    east: mix(first.east, middle.east, last.east, first_weight, last_weight),
    north: mix(first.north, middle.north, last.north, first_weight, last_weight),
  }
}
