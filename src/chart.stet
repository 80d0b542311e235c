// The coastline, as a grid of square cells that are each land or water. Beyond its edges is the
// open sea.

pub type CellMeters = Int where 1 <= it <= 100_000
pub type CellCount = Int where 1 <= it <= 100_000

// Columns count from the west edge, and rows from the south edge. A cell may be off the chart.
pub data Cell { column: Int, row: Int }

// Positions are whole numbers of units, so that a study comes out the same on every machine.
pub const units_per_cell = 1 << 20

// A place, in units east and north of the chart's south-west corner.
pub data Point { x: Int, y: Int }

// How far something is carried, in units.
pub data Shift { east: Int, north: Int }

pub spec fn Shift.is_within(self, units: Int) -> Bool {
  -units <= @east <= units and -units <= @north <= units
}

pub fn Point.cell(self) -> Cell {
  Cell { column: @x.floor_div(units_per_cell), row: @y.floor_div(units_per_cell) }
}

pub type Chart {
  pub readonly cell_meters: CellMeters,
  pub readonly columns: CellCount,
  pub readonly rows: CellCount,
  land: List<Bool>,
} where land.size == columns * rows

pub type BadCoast = wrong_size | ragged(line: Int) | unknown_mark(line: Int)

pub BadCoast is Shown {
  fn text(self) -> LogLine {
    match self {
      :wrong_size => "coast must have 1 to 100000 lines of 1 to 100000 cells"
      :ragged(line) => "coast[{line}] must be as long as the first line"
      :unknown_mark(line) => "coast[{line}] must have only # for land and . for water"
    }
  }
}

// The chart has land just where the coast has a #.
pub spec fn Chart.is_drawn_by(self, coast: [Text]) -> Bool {
  coast.size == @rows and every line, marks in coast {
    marks.size == @columns and every column in 0..@columns {
      @is_land(Cell { column, row: @rows - 1 - line }) == (marks[column] == '#')
    }
  }
}

// Reads a coast that's drawn like a map, with its northernmost line first.
pub fn Chart.new(cell_meters: CellMeters, coast: [Text]) -> Chart fails BadCoast {
  claim if succeeds {
    result.cell_meters == cell_meters and result.is_drawn_by(coast)
  }

  rows = CellCount.of(coast.size) else fail BadCoast.wrong_size
  columns = CellCount.of(coast[0].size) else fail BadCoast.wrong_size
  var land = List<Bool>()
  for at, line in coast {
    invariant land.size == at * columns
    invariant every done in 0..at {
      coast[done].size == columns and every column in 0..columns {
        done * columns + column < land.size
          and land[done * columns + column] == (coast[done][column] == '#')
      }
    }

    if line.size != columns { fail BadCoast.ragged(at) }
    for mark in line.bytes {
      if mark is not '#' | '.' { fail BadCoast.unknown_mark(at) }
      land.push(mark == '#')
    }
  }

  Chart { cell_meters, columns, rows, land }
}

pub fn Chart.has(self, cell: Cell) -> Bool { 0 <= cell.column < @columns and 0 <= cell.row < @rows }

// Returns a cell's place in any grid that's laid out like the coast, line by line from the north.
pub fn Chart.index_of(self, cell: Cell) -> Int {
  require @has(cell)
  claim 0 <= result < @columns * @rows

  (@rows - 1 - cell.row) * @columns + cell.column
}

pub fn Chart.is_land(self, cell: Cell) -> Bool { @has(cell) and @land[@index_of(cell)] }

pub fn Chart.is_water(self, cell: Cell) -> Bool { @has(cell) and not @is_land(cell) }

// Returns the cell that's this many meters from the chart's south-west corner.
pub fn Chart.cell_at_meters(self, east: Int, north: Int) -> Cell {
  Cell { column: east.floor_div(@cell_meters), row: north.floor_div(@cell_meters) }
}

// Returns a point's meters east and north. They're rounded down, since rounding up could show a
// particle that's beside the shore as being on it.
pub fn Chart.meters(self, point: Point) -> (Int, Int) {
  claim @cell_at_meters(result.0, result.1) == point.cell()

  (
    (point.x * @cell_meters).floor_div(units_per_cell),
    (point.y * @cell_meters).floor_div(units_per_cell),
  )
}

// There's no land anywhere in the rectangle that has these opposite corners. So there's none on the
// straight line between them, and that line can't slip between two cells of land that touch only at
// their corners.
pub spec fn Chart.no_land_between(self, a: Point, b: Point) -> Bool {
  every p: Point {
    if min(a.x, b.x) <= p.x <= max(a.x, b.x) and min(a.y, b.y) <= p.y <= max(a.y, b.y) {
      not @is_land(p.cell())
    }
  }
}

// A move that crosses no land, and is too short to skip a cell.
pub spec fn Chart.is_one_move(self, from: Point, to: Point) -> Bool {
  @no_land_between(from, to)
    and -units_per_cell <= to.x - from.x <= units_per_cell
    and -units_per_cell <= to.y - from.y <= units_per_cell
}

// Returns where a shift carries something that floats. If land is in the way, it goes by just one
// part of the shift, the larger if it can, or else it stays where it is.
pub fn Chart.carry(self, from: Point, shift: Shift) -> Point {
  claim if not @is_land(from.cell()) { @no_land_between(from, result) }
  claim result.x == from.x or result.x == from.x + shift.east
  claim result.y == from.y or result.y == from.y + shift.north

  // Only land holds anything back.
  claim every to: Point {
    if to.x == from.x + shift.east and to.y == from.y + shift.north and @no_land_between(from, to) {
      result == to
    }
  }

  to = Point { x: from.x + shift.east, y: from.y + shift.north }
  if @is_clear(from, to) { return to }

  eastward = Point { x: to.x, y: from.y }
  northward = Point { x: from.x, y: to.y }
  (first, second) = if shift.east.abs() >= shift.north.abs() {
    (eastward, northward)
  } else {
    (northward, eastward)
  }

  if @is_clear(from, first) { first } else if @is_clear(from, second) { second } else { from }
}

fn Chart.is_clear(self, a: Point, b: Point) -> Bool {
  claim result == @no_land_between(a, b)

  low = Point { x: min(a.x, b.x), y: min(a.y, b.y) }.cell()
  high = Point { x: max(a.x, b.x), y: max(a.y, b.y) }.cell()
  for row in low.row..high.row + 1 {
    invariant every c: Cell {
      if low.row <= c.row < row and low.column <= c.column <= high.column { not @is_land(c) }
    }

    for column in low.column..high.column + 1 {
      invariant every c: Cell {
        if c.row == row and low.column <= c.column < column { not @is_land(c) }
      }

      if @is_land(Cell { column, row }) {
        spec ashore = Point {
          x: max(column * units_per_cell, min(a.x, b.x)),
          y: max(row * units_per_cell, min(a.y, b.y)),
        }

        prove @is_land(ashore.cell())
        return false
      }
    }
  }

  true
}
