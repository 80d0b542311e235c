// The bay's currents, at any place and time.
import ./blend { blend, mix, sample, whole }
import ./chart { Cell, Chart, Point, Shift, units_per_cell }
import ./creep { could_creep }
import ./step { CalmStep, StepMs, to_units }
import ./tide_survey { BadTide, FrameSeconds, Speed, TideSurvey, check_frames, fastest }

// A frame holds how far each cell's current goes in the calm step. In a tide that `is_averaged`, a
// step takes the current's mean and not its halfway value.
pub type Tide {
  pub readonly calm_step: CalmStep,
  pub readonly is_averaged: Bool,
  frame_seconds: FrameSeconds,
  frames: List<List<Shift>>,
} where not frames.is_empty()
  claim every frame in @frames {
    every shift in frame { shift.is_within(@calm_step.current_reach) }
  }

  // No step skips a frame.
  claim @calm_step.ms <= @frame_seconds * 1000

// In every frame, each cell of water has the survey's current.
pub spec fn Tide.is_from(self, chart: Chart, survey: TideSurvey) -> Bool {
  @frames.size == survey.frames.size and every at, frame in survey.frames {
    every line in 0..chart.rows {
      every column in 0..chart.columns {
        shift = @frames[at][line * chart.columns + column]
        chart.is_land(Cell { column, row: chart.rows - 1 - line })
          or (is_at_speed(chart, shift.east, @calm_step.ms, frame.east[line][column])
            and is_at_speed(chart, shift.north, @calm_step.ms, frame.north[line][column]))
      }
    }
  }
}

// Going this many units in a step is within 1 mm/s of the speed, which is as fine as a survey is.
spec fn is_at_speed(chart: Chart, units: Int, step_ms: Int, speed: Int) -> Bool {
  (speed - 1) * step_ms * units_per_cell < units * chart.cell_meters * 1_000_000
    and units * chart.cell_meters * 1_000_000 < (speed + 1) * step_ms * units_per_cell
}

pub fn Tide.new(chart: Chart, survey: TideSurvey) -> Tide fails BadTide {
  claim if succeeds { result.is_from(chart, survey) }

  speeds = check_frames(chart, survey.frames)
  top_speed = fastest(speeds)
  calm_step = CalmStep.new(chart, survey, top_speed)
  frames = speeds.map(frame => frame.map(((east, north)) => Shift {
    east: to_units(chart, east * calm_step.ms),
    north: to_units(chart, north * calm_step.ms),
  }))

  prove every speed: Speed {
    units = speed * calm_step.ms * units_per_cell / (chart.cell_meters * 1_000_000)
    if speed.abs() <= top_speed { units.abs() <= calm_step.current_reach }
  }

  is_averaged = could_creep(chart, speeds, survey.frame_seconds, top_speed, calm_step)
  Tide { calm_step, is_averaged, frame_seconds: survey.frame_seconds, frames }
}

// Every cell has the same current in every frame, which goes this far in the calm step.
pub spec fn Tide.is_steady(self, current: Shift) -> Bool {
  every frame in @frames {
    every shift in frame { shift == current }
  }
}

// Blends the two frames around a time. The tide repeats both ways, so the time may be negative.
pub fn Tide.current(self, chart: Chart, at: Point, milliseconds: Int) -> Shift {
  claim result.is_within(@calm_step.current_reach)
  claim every steady: Shift {
    if @is_steady(steady) { result == steady }
  }

  frame_milliseconds = @frame_seconds * 1000
  earlier = milliseconds.floor_div(frame_milliseconds).floor_mod(@frames.size)
  later = if earlier + 1 == @frames.size { 0 } else { earlier + 1 }
  lateness = milliseconds.floor_mod(frame_milliseconds) * whole / frame_milliseconds
  blend(sample(chart, @frames[earlier], at), sample(chart, @frames[later], at), lateness)
}

// Returns the mean of the blended frames over the step that begins at a time. A step is no longer
// than the time between frames, so it has a share of three at most.
pub fn Tide.mean_current(self, chart: Chart, at: Point, from_ms: Int, step_ms: StepMs) -> Shift {
  proved require step_ms <= @calm_step.ms
  claim result.is_within(@calm_step.current_reach)
  claim every steady: Shift {
    if @is_steady(steady) { result == steady }
  }

  frame_ms = @frame_seconds * 1000
  number = from_ms.floor_div(frame_ms)
  first = sample(chart, @frames[number.floor_mod(@frames.size)], at)
  middle = sample(chart, @frames[(number + 1).floor_mod(@frames.size)], at)
  last = sample(chart, @frames[(number + 2).floor_mod(@frames.size)], at)

  // The first frame counts only before the middle one's time, and the last only after it. Each has
  // the weight that it has halfway through that part of the step, times the part's share.
  until_middle = frame_ms - from_ms.floor_mod(frame_ms)
  before = min(until_middle, step_ms)
  after = step_ms - before
  first_weight = (2 * until_middle - before) * whole / (2 * frame_ms) * before / step_ms
  last_weight = after * whole / (2 * frame_ms) * after / step_ms
  Shift {
    east: mix(first.east, middle.east, last.east, first_weight, last_weight),
    north: mix(first.north, middle.north, last.north, first_weight, last_weight),
  }
}
