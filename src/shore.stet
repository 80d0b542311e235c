// How a wind slides larvae around the steps that a chart makes of a slanting shore.
import ./chart { Cell, Chart, Point, Shift, units_per_cell }
import ./flow { Direction, Flow }
import ./wind { Wind, calm }

table Heading | east: Int | north: Int {
  eastward    | 1         | 0
  westward    | -1        | 0
  northward   | 0         | 1
  southward   | 0         | -1
}

// Returns a step's shift, with any slide along the shore. It's for `Chart.carry` to keep the larva
// off the land.
//
// Only the larger part of the drift makes a slide, which takes the place of the smaller part. If
// they were added, the two parts of a diagonal wind would cancel, and hold larvae at every island.
pub fn with_slide(
  chart: Chart,
  flow: Flow,
  direction: Direction,
  from: Point,
  age_ms: Int,
  shift: Shift,
) -> Shift {
  proved require shift.is_within(units_per_cell)
  proved require flow.leaves_room_to_slide(chart, age_ms, direction, shift, units_per_cell)
  claim result.is_within(units_per_cell)

  // Only a larva in a release with a wind slides, and only beside land.
  claim if flow.wind == calm or direction is :backward { result == shift }
  claim result == shift or is_beside_land(chart, from.cell())

  if flow.wind == calm or direction is :backward { return shift }

  // The mixing keeps throwing a held larva back from the shore, so one that's within its reach is
  // blocked too. Otherwise a light wind would slide it in only a few of its steps.
  ahead = Heading.of(flow.wind)
  is_blocked = ahead.part_of(shift) + flow.mixing_reach >= ahead.units_to_next_cell(from)
    and chart.is_land(ahead.next(from.cell()))
  if not is_blocked { return shift }

  side = open_side(chart, from, ahead) else return shift
  push = flow.wind.push(chart, age_ms, flow.step_ms)
  extra = ahead.part_of(push) - side.part_of(push)
  Shift { east: shift.east + side.east * extra, north: shift.north + side.north * extra }
}

spec fn is_beside_land(chart: Chart, cell: Cell) -> Bool {
  any land: Cell {
    chart.is_land(land) and (land.column - cell.column).abs() + (land.row - cell.row).abs() == 1
  }
}

// Returns the nearer of the sides that are open.
fn open_side(chart: Chart, from: Point, ahead: Heading) -> Heading? {
  claim if result is some(side) { side == ahead.sides().0 or side == ahead.sides().1 }

  (one, other) = ahead.sides()
  is_one_nearer = one.units_to_next_cell(from) < other.units_to_next_cell(from)
  for side in if is_one_nearer { [one, other] } else { [other, one] } {
    beside = side.next(from.cell())
    if chart.is_water(beside) and chart.is_water(ahead.next(beside)) { return side }
  }

  none
}

// The way that the larger part of a wind's drift goes, or its east part if they're equal.
fn Heading.of(wind: Wind) -> Heading {
  if wind.east.abs() >= wind.north.abs() {
    if wind.east > 0 { :eastward } else { :westward }
  } else {
    if wind.north > 0 { :northward } else { :southward }
  }
}

fn Heading.sides(self) -> (Heading, Heading) {
  match self {
    :eastward | :westward => (:northward, :southward)
    :northward | :southward => (:eastward, :westward)
  }
}

fn Heading.next(self, cell: Cell) -> Cell {
  Cell { column: cell.column + @east, row: cell.row + @north }
}

fn Heading.part_of(self, shift: Shift) -> Int { @east * shift.east + @north * shift.north }

fn Heading.units_to_next_cell(self, from: Point) -> Int {
  match self {
    :eastward => units_per_cell - from.x.floor_mod(units_per_cell)
    :westward => from.x.floor_mod(units_per_cell) + 1
    :northward => units_per_cell - from.y.floor_mod(units_per_cell)
    :southward => from.y.floor_mod(units_per_cell) + 1
  }
}
