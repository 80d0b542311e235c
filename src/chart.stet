// The coastline, as a grid of square cells that are each land or water. Beyond its edges is the
// open sea.

pub type CellMeters = Int where 1 <= it <= 100_000
pub type CellCount = Int where 1 <= it <= 100_000

// Columns count from the west edge, and rows from the south edge. A cell may be off the chart.
pub data Cell { column: Int, row: Int }

pub type Chart {
  pub readonly cell_meters: CellMeters,
  pub readonly columns: CellCount,
  pub readonly rows: CellCount,
  land: List<Bool>,
} where land.size == columns * rows

pub type BadCoast = wrong_size | ragged(line: Int) | unknown_mark(line: Int)

pub BadCoast is Shown {
  fn text(self) -> LogLine {
    match self {
      :wrong_size => "coast must have 1 to 100000 lines of 1 to 100000 cells"
      :ragged(line) => "coast[{line}] must be as long as the first line"
      :unknown_mark(line) => "coast[{line}] must have only # for land and . for water"
    }
  }
}

// Reads a coast that's drawn like a map, with its northernmost line first.
pub fn Chart.new(cell_meters: CellMeters, coast: [Text]) -> Chart fails BadCoast {
  rows = CellCount.of(coast.size) else fail BadCoast.wrong_size
  columns = CellCount.of(coast[0].size) else fail BadCoast.wrong_size
  var land = List<Bool>()
  for at, line in coast {
    if line.size != columns { fail BadCoast.ragged(at) }
    for mark in line.bytes {
      if mark is not '#' | '.' { fail BadCoast.unknown_mark(at) }
      land.push(mark == '#')
    }
  }

  Chart { cell_meters, columns, rows, land }
}

pub fn Chart.has(self, cell: Cell) -> Bool { 0 <= cell.column < @columns and 0 <= cell.row < @rows }

// Returns a cell's place in any grid that's laid out like the coast, line by line from the north.
pub fn Chart.index_of(self, cell: Cell) -> Int {
  require @has(cell)
  claim 0 <= result < @columns * @rows

  (@rows - 1 - cell.row) * @columns + cell.column
}

pub fn Chart.is_land(self, cell: Cell) -> Bool { @has(cell) and @land[@index_of(cell)] }

pub fn Chart.is_water(self, cell: Cell) -> Bool { @has(cell) and not @is_land(cell) }

// Returns the cell that's this many meters from the chart's south-west corner.
pub fn Chart.cell_at_meters(self, east: Int, north: Int) -> Cell {
  Cell { column: east.floor_div(@cell_meters), row: north.floor_div(@cell_meters) }
}
