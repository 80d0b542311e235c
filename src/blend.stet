// Weighted means of currents, between cells or between frames.
import ./chart { Cell, Chart, Point, Shift, units_per_cell }

// Weights are whole numbers, out of this many. It's one cell, so that `weight_across_cell` needn't
// scale anything.
pub const whole = units_per_cell

// A weight of 0 gives all of `a`, and one of `whole` gives all of `b`.
pub fn blend(a: Shift, b: Shift, weight: Int) -> Shift {
  proved require 0 <= weight <= whole
  claim min(a.east, b.east) <= result.east <= max(a.east, b.east)
  claim min(a.north, b.north) <= result.north <= max(a.north, b.north)

  Shift {
    east: a.east + (b.east - a.east) * weight / whole,
    north: a.north + (b.north - a.north) * weight / whole,
  }
}

// Blends three amounts, of which the middle one has the weight that's left. This rounds just once,
// and to the nearest unit, since a unit in a step can be as much as 1 mm/s.
pub fn mix(first: Int, middle: Int, last: Int, first_weight: Int, last_weight: Int) -> Int {
  proved require first_weight >= 0 and last_weight >= 0 and first_weight + last_weight <= whole
  claim min(first, min(middle, last)) <= result <= max(first, max(middle, last))

  change = (first - middle) * first_weight + (last - middle) * last_weight
  middle + (change + whole / 2).floor_div(whole)
}

// Blends the four cells whose centers are around a point. The cells at the chart's edge also stand
// for the sea beyond them. It's inline so that the frames of one step share the search for those
// cells.
pub inline fn sample(chart: Chart, frame: [Shift], at: Point) -> Shift {
  claim every reach: Int {
    if (every shift in frame { shift.is_within(reach) }) { result.is_within(reach) }
  }

  claim every steady: Shift {
    if (every shift in frame { shift == steady }) { result == steady }
  }

  offset = Point { x: at.x - units_per_cell / 2, y: at.y - units_per_cell / 2 }
  Cell { column, row } = offset.cell()
  (west, east) = (column.clamp(0, chart.columns - 1), (column + 1).clamp(0, chart.columns - 1))
  south = chart.index_of(Cell { column: 0, row: row.clamp(0, chart.rows - 1) })
  north = chart.index_of(Cell { column: 0, row: (row + 1).clamp(0, chart.rows - 1) })
  eastness = weight_across_cell(offset.x)
  blend(
    blend(frame[south + west], frame[south + east], eastness),
    blend(frame[north + west], frame[north + east], eastness),
    weight_across_cell(offset.y),
  )
}

// How far across its cell a coordinate is, as a weight.
fn weight_across_cell(units: Int) -> Int {
  claim result * units_per_cell == units.floor_mod(units_per_cell) * whole

  units.floor_mod(units_per_cell)
}
