// A steady wind, which pushes all of the water alike.
import json { Json }
import ./chart { Chart, Shift, units_per_cell }

// In millimeters a second.
pub type DriftSpeed = Int where -500 <= it <= 500

// How fast the wind pushes the water toward the east and the north.
pub data Wind is Json { east: DriftSpeed = 0, north: DriftSpeed = 0 }

pub const calm = Wind {}
pub const strongest = Wind { east: 500, north: 500 }

// The whole units that something goes in this time, at this many millimeters a second.
pub spec fn units_at(chart: Chart, speed: Int, milliseconds: Int) -> Int {
  speed * milliseconds * units_per_cell / (chart.cell_meters * 1000 * 1000)
}

// Returns how far the wind pushes a particle in the step that begins at this age. Each step takes
// up what the ones before it rounded away, which in wide cells can be nearly half of a light wind.
pub fn Wind.push(self, chart: Chart, age_ms: Int, step_ms: Int) -> Shift {
  proved require step_ms >= 0
  claim result.is_within(@reach(chart, step_ms))
  claim result.east == units_at(chart, @east, age_ms + step_ms) - units_at(chart, @east, age_ms)
  claim result.north == units_at(chart, @north, age_ms + step_ms) - units_at(chart, @north, age_ms)

  Shift {
    east: distance(chart, @east, age_ms + step_ms) - distance(chart, @east, age_ms),
    north: distance(chart, @north, age_ms + step_ms) - distance(chart, @north, age_ms),
  }
}

// Returns the farthest that any step of this length pushes a particle along either axis.
pub fn Wind.reach(self, chart: Chart, step_ms: Int) -> Int {
  micrometers = max(@east.abs(), @north.abs()) * step_ms
  (micrometers * units_per_cell).ceil_div(chart.cell_meters * 1_000_000)
}

// In units. The fraction is reduced by 64, since a year of the strongest wind would overflow.
fn distance(chart: Chart, speed: DriftSpeed, milliseconds: Int) -> Int {
  claim result == units_at(chart, speed, milliseconds)

  speed * milliseconds * (units_per_cell / 64) / (chart.cell_meters * (1_000_000 / 64))
}
