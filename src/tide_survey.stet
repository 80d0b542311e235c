// The tide as the bay's file has it, and the check that its frames fit the chart.
import json { Json }
import ./chart { Cell, Chart }

// In millimeters a second. The fastest tidal race on Earth runs at about half of the limit.
pub type Speed = Int where -20_000 <= it <= 20_000

pub type FrameSeconds = Int where 1 <= it <= 366 * 86_400
pub type Mixing = F64 where 0.0 <= it <= 10_000.0

// The current at the center of each cell at one time, in grids that are laid out like the coast.
pub data FrameSurvey is Json { east: List<List<Speed>>, north: List<List<Speed>> }

// The frames are evenly spaced in time, and after the last one they start again.
pub data TideSurvey is Json {
  frame_seconds: FrameSeconds,
  frames: List<FrameSurvey>,
  mixing_m2_per_s: Mixing,
}

pub type BadTide = no_frames | wrong_shape(frame: Int) | too_fast | too_frequent

pub BadTide is Shown {
  fn text(self) -> LogLine {
    match self {
      :no_frames => "tide.frames can't be empty"
      :wrong_shape(frame) => "tide.frames[{frame}] must have grids of the same shape as the coast"
      :too_fast => "the currents and the mixing can't go over half a cell in one second"
      :too_frequent => "tide.frame_seconds is too short for cells this wide"
    }
  }
}

// Refuses frames that don't fit the chart, and otherwise returns the speeds of each one's cells.
pub fn check_frames(chart: Chart, frames: [FrameSurvey]) -> List<List<(Speed, Speed)>>
    fails BadTide {
  claim if succeeds {
    not result.is_empty() and result.size == frames.size and every at, frame in frames {
      fits(chart, frame.east)
        and fits(chart, frame.north)
        and are_speeds_of(result[at], chart, frame, chart.rows)
    }
  }

  if frames.is_empty() { fail BadTide.no_frames }
  var speeds = List<List<(Speed, Speed)>>()
  for at, frame in frames {
    invariant every done in 0..at {
      fits(chart, frames[done].east)
        and fits(chart, frames[done].north)
        and are_speeds_of(speeds[done], chart, frames[done], chart.rows)
    }

    speeds.push(speeds_in_water(chart, frame) else fail BadTide.wrong_shape(at))
  }

  speeds
}

// Returns each cell's speeds east and north, which are 0 on land whatever the frame says. Returns
// none if the frame doesn't fit the chart.
fn speeds_in_water(chart: Chart, frame: FrameSurvey) -> List<(Speed, Speed)>? {
  claim if result is some(speeds) {
    fits(chart, frame.east)
      and fits(chart, frame.north)
      and are_speeds_of(speeds, chart, frame, chart.rows)
  }

  if not (fits(chart, frame.east) and fits(chart, frame.north)) { return none }
  var speeds = List<(Speed, Speed)>()
  for line in 0..chart.rows {
    invariant are_speeds_of(speeds, chart, frame, line)

    for column in 0..chart.columns {
      is_land = chart.is_land(Cell { column, row: chart.rows - 1 - line })
      speeds.push(
        if is_land { (0, 0) } else { (frame.east[line][column], frame.north[line][column]) }
      )
    }
  }

  speeds
}

// These are the speeds of the frame's first lines.
spec fn are_speeds_of(
  speeds: [(Speed, Speed)],
  chart: Chart,
  frame: FrameSurvey,
  lines: Int,
) -> Bool {
  speeds.size == lines * chart.columns and every line in 0..lines {
    every column in 0..chart.columns {
      line * chart.columns + column < speeds.size
        and (chart.is_land(Cell { column, row: chart.rows - 1 - line })
          or speeds[line * chart.columns + column]
            == (frame.east[line][column], frame.north[line][column]))
    }
  }
}

fn fits(chart: Chart, grid: [List<Speed>]) -> Bool {
  grid.size == chart.rows and grid.all(line => line.size == chart.columns)
}

pub fn fastest(frames: [List<(Speed, Speed)>]) -> Size {
  claim every frame in frames {
    every speeds in frame { speeds.0.abs() <= result and speeds.1.abs() <= result }
  }

  var speed = 0
  for frame in frames {
    for (east, north) in frame { speed = max(speed, max(east.abs(), north.abs())) }
  }

  speed
}
