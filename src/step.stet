// How long a step is. A bay has one for a calm, and a study's wind may need a shorter one.
import ./chart { Chart, units_per_cell }
import ./tide_survey { BadTide, Mixing, TideSurvey }
import ./wind { Wind, calm }

pub const max_step_ms = 600_000
const min_step_ms = 500

// Nothing may go farther than this in one step, so a particle can't skip a raft's cell.
pub const half_cell = units_per_cell / 2

// A step divides an hour, so every day and every settling age ends exactly on one.
pub type StepMs = Int where min_step_ms <= it <= max_step_ms and 3_600_000 % it == 0

// A bay's step when there's no wind, with the most units that its current and its mixing go in one.
pub type CalmStep {
  pub readonly ms: StepMs,
  pub readonly current_reach: Int,
  pub readonly mixing_reach: Int,
}
  // It's a whole number of seconds.
  claim @ms % 1000 == 0

  // In one step, neither the current nor the mixing goes over half a cell.
  claim 0 <= @current_reach <= half_cell and 0 <= @mixing_reach <= half_cell

pub fn CalmStep.new(chart: Chart, survey: TideSurvey, top_speed: Size) -> CalmStep fails BadTide {
  claim if succeeds {
    result.ms <= survey.frame_seconds * 1000
      and result.current_reach == to_units(chart, top_speed * result.ms)
      and to_units(chart, result.ms) > 0
  }

  ms = longest_step(chart, survey, top_speed) else fail BadTide.too_fast

  // Even 1 mm/s has to go somewhere in a step.
  if to_units(chart, ms) == 0 { fail BadTide.too_frequent }

  CalmStep {
    ms,
    current_reach: to_units(chart, top_speed * ms),
    mixing_reach: to_units(chart, mixing_micrometers(survey.mixing_m2_per_s, ms)),
  }
}

// Returns the most whole seconds that skip no frame, and in which neither the current nor the
// mixing goes over half a cell.
fn longest_step(chart: Chart, survey: TideSurvey, top_speed: Int) -> StepMs? {
  claim if result is some(ms) {
    ms % 1000 == 0
      and ms <= survey.frame_seconds * 1000
      and top_speed * ms <= chart.cell_meters * 500_000
      and mixing_micrometers(survey.mixing_m2_per_s, ms) <= chart.cell_meters * 500_000
  }

  half_cell_micrometers = chart.cell_meters * 500_000
  for seconds in reverse 1..=min(survey.frame_seconds, max_step_ms / 1000) {
    ms = StepMs.of(seconds * 1000) else continue
    farthest = max(top_speed * ms, mixing_micrometers(survey.mixing_m2_per_s, ms))
    if farthest <= half_cell_micrometers { return ms }
  }

  none
}

// A diffusivity K adds 2Kt to the variance along each axis, and an even spread from -a to a has a
// variance of a²/3. This returns the a that matches, to the nearest millimeter.
fn mixing_micrometers(mixing: Mixing, step_ms: StepMs) -> Size {
  meters = (6.0 * mixing * (F64(step_ms) / 1000.0)).sqrt()
  1000 * ((1000.0 * meters).round().to_int() else panic("mixing is bounded"))
}

// A speed in mm/s times a step in milliseconds is a distance in micrometers.
pub fn to_units(chart: Chart, micrometers: Int) -> Int {
  claim if micrometers.abs() <= chart.cell_meters * 500_000 { result.abs() <= half_cell }

  micrometers * units_per_cell / (chart.cell_meters * 1_000_000)
}

// Returns the longest step, up to this one, in which the current and the wind together go at most
// half a cell. Neither goes over that in a second, so half a second is always short enough.
pub fn CalmStep.ms_in_wind(self, chart: Chart, wind: Wind) -> StepMs {
  claim result <= @ms and @is_short_enough(chart, wind, result)
  claim if wind == calm { result == @ms }

  for seconds in reverse 1..=@ms / 1000 {
    step_ms = StepMs.of(seconds * 1000) else continue
    if @is_short_enough(chart, wind, step_ms) { return step_ms }
  }

  min_step_ms
}

pub fn CalmStep.is_short_enough(self, chart: Chart, wind: Wind, step_ms: StepMs) -> Bool {
  @scale(@current_reach, step_ms) + wind.reach(chart, step_ms) <= half_cell
}

// Scales an amount for this step to one of another length.
pub fn CalmStep.scale(self, amount: Int, step_ms: StepMs) -> Int {
  if step_ms == @ms { amount } else { amount * step_ms / @ms }
}
