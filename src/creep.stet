// Finds the tides that would creep if each step took the current at its halfway time.
//
// That's exact while the current changes evenly, so only a step with a frame inside it can miss.
// Say that the frames are F seconds apart, and that this one is d seconds from the step's nearer
// end. The step then misses by bend * d² / 2F, where the bend is the frame's speed, twice over,
// taken from those of its two neighbors. Misses mostly cancel, unless steps and frames keep time.
import ./chart { Chart, units_per_cell }
import ./step { CalmStep, StepMs, max_step_ms }
import ./tide_survey { FrameSeconds, Speed }
import ./wind { strongest }

// A step's length in this module, which counts in seconds as frames do.
type Seconds = Int where 1 <= it <= max_step_ms / 1000

const day = 86_400

// A particle may be out by 2 mm/s, less what's lost in showing it in whole meters.
const max_daily_millimeters = 2 * day - 1100

// This takes a few seconds. A tide that needs more to clear it is taken to be one that could creep,
// which only makes its studies a little slower.
const max_work = 1 << 30

// Whether a day of steps could go wrong by over 2 mm/s in any cell, from any start and in any
// wind.
pub fn could_creep(
  chart: Chart,
  frames: [List<(Speed, Speed)>],
  frame_seconds: FrameSeconds,
  top_speed: Int,
  calm_step: CalmStep,
) -> Bool {
  steps = steps_in_winds(chart, calm_step)
  allowed = max_daily_millimeters - daily_rounding(chart, top_speed, steps[0])
  var tried = Set<List<Int>>(), work = 0
  for cell in 0..frames[0].size {
    for bends in [bends_of(frames, at => at[cell].0), bends_of(frames, at => at[cell].1)] {
      is_steady = bends.all(bend => bend == 0)
      if is_steady or miss_if_none_cancel(bends, frame_seconds, steps[0]) <= allowed { continue }
      if not tried.add(bends) { continue }

      for step in steps {
        if miss_if_none_cancel(bends, frame_seconds, step) <= allowed { break }
        work += work_of(bends, frame_seconds, step)
        if work > max_work or worst_miss(bends, frame_seconds, step) > allowed { return true }
      }
    }
  }

  false
}

// The steps that winds can give, beginning with the calm one. One of half a second is left out,
// since no frame falls inside it.
fn steps_in_winds(chart: Chart, calm_step: CalmStep) -> List<Seconds> {
  shortest_ms = calm_step.ms_in_wind(chart, strongest)
  var steps = List<Seconds>()
  for seconds in reverse shortest_ms.ceil_div(1000)..=calm_step.ms / 1000 {
    if StepMs.of(seconds * 1000) is not none { steps.push(seconds) }
  }

  steps
}

// The most millimeters that rounding takes in a day. A step loses under a unit as its frames are
// stored, and another as they're blended. The blend's weight and a wind's shorter step lose a few
// millionths of the fastest that the current and a wind can go.
fn daily_rounding(chart: Chart, top_speed: Int, step: Seconds) -> Int {
  by_units = 2 * chart.cell_meters * 1000 * (day / step)
  by_speed = 6 * (top_speed + strongest.east) * day
  (by_units + by_speed).ceil_div(units_per_cell)
}

fn bends_of(frames: [List<(Speed, Speed)>], speed: fn([(Speed, Speed)]) -> Int) -> List<Int> {
  List.filled_by(frames.size, at => {
    (before, after) = ((at - 1).floor_mod(frames.size), (at + 1) % frames.size)
    speed(frames[before]) - 2 * speed(frames[at]) + speed(frames[after])
  })
}

// A quick limit on a day's miss in millimeters, which clears nearly every real tide. The bends of a
// whole cycle add up to 0, so those of one sign are half of their sizes.
fn miss_if_none_cancel(bends: [Int], frame_seconds: FrameSeconds, step: Seconds) -> Int {
  frames = day.ceil_div(frame_seconds)
  by_cycles = frames.ceil_div(bends.size) * bends.sum(bend => bend.abs()) / 2
  by_frames = frames * (bends.map(bend => bend.abs()).max() else panic("a tide has frames"))
  (min(by_cycles, by_frames) * step * step).ceil_div(8 * frame_seconds)
}

// Returns the most millimeters that a day's steps miss by, from any start. One day is enough, since
// a study's later days, and a trace's, are the first days of other starts.
fn worst_miss(bends: [Int], frame_seconds: FrameSeconds, step: Seconds) -> Int {
  cycle = bends.size * frame_seconds
  spacing = start_spacing(frame_seconds)
  var worst = 0
  for offset in 0..step by spacing.gcd(step) {
    // These add up the misses before each frame, for steps that begin at this offset.
    var totals: List<Int> = [0]
    for frame in 0..(cycle + day).ceil_div(frame_seconds) {
      into_step = (frame * frame_seconds - offset).floor_mod(step)
      from_end = min(into_step, step - into_step)
      totals.push(totals[frame] + bends[frame % bends.size] * from_end * from_end)
    }

    for start in offset..cycle by step {
      if start % spacing != 0 { continue }
      miss = totals[(start + day).ceil_div(frame_seconds)] - totals[start.ceil_div(frame_seconds)]
      worst = max(worst, miss.abs())
    }
  }

  worst.ceil_div(2 * frame_seconds)
}

// About how many times `worst_miss` goes around its inner loops.
fn work_of(bends: [Int], frame_seconds: FrameSeconds, step: Seconds) -> Int {
  cycle = bends.size * frame_seconds
  step / start_spacing(frame_seconds).gcd(step) * ((cycle + day) / frame_seconds + cycle / step)
}

// Starts are whole minutes from a frame, so they're multiples of this many seconds. Any frame
// counts, so that the answer doesn't depend on which one the file lists first.
fn start_spacing(frame_seconds: FrameSeconds) -> Int { frame_seconds.gcd(60) }
