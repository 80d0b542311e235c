// The rafts that one release brings, in place of the bay's. A connection can hold many layouts, so
// one takes only as much memory as its request, however large the chart or the bay's rafts are.
import json { Json }
import siphash
import ./bay { Bay }
import ./chart { Cell }
import ./sites { Name, SiteId }

const max_rafts = 100

pub type Percent = Int where 0 <= it <= 100

// A raft as a request has it. Without `at`, it's the bay's raft of that name, where that lies.
pub data Entry is Json { name: Name, at: List<(Int, Int)>? = none, catch_percent: Percent = 100 }

pub data Raft { name: Name, catch_percent: Percent }

// Whether this raft takes a larva that has reached it. The answer is the same on every visit, so a
// larva has only one chance.
pub fn Raft.catches(self, luck: u64) -> Bool { roll(luck, @name) < @catch_percent }

// Returns a larva's draw at a raft. It goes by the raft's name, so it stays the same however the
// rest of the layout is changed, and says nothing about the draw at any other raft.
fn roll(luck: u64, name: Str) -> Int {
  claim 0 <= result < 100

  Int(siphash.siphash13([0; 16], luck, name.bytes) % 100)
}

// A raft's id is its position in the layout. `by_cell` has those that were given points, and
// `by_bay_id` has those that lie where the bay has them.
pub type Layout {
  pub readonly rafts: List<Raft>,
  ids: Map<Text, SiteId>,
  by_cell: Map<Cell, SiteId>,
  by_bay_id: Map<SiteId, SiteId>,
}
  // A name finds its own raft, so no two rafts have the same one.
  claim every id, raft in @rafts { @ids.get(raft.name) == id }
  claim every name, id in @ids { id < @rafts.size and @rafts[id].name == name }

pub type BadLayout =
  | wrong_count
  | repeated_name(Text)
  | unknown_raft(Text)
  | no_points(Text)
  | not_in_water(Text)
  | shared_cell(Text, Text)

pub BadLayout is Shown {
  fn text(self) -> Text {
    match self {
      :wrong_count => "a layout must have 1 to {max_rafts} rafts"
      :repeated_name(name) => "{name} is listed twice"
      :unknown_raft(name) => "there's no raft named {name}, so it needs points in at"
      :no_points(name) => "{name} needs at least one point"
      :not_in_water(name) => "{name} has a point that's on land or off the chart"
      :shared_cell(first, second) => "{first} and {second} are in the same cell"
    }
  }
}

pub fn Layout.new(bay: Bay, entries: [Entry]) -> Layout fails BadLayout {
  if not 1 <= entries.size <= max_rafts { fail BadLayout.wrong_count }
  ids = number(entries)
  by_bay_id = find_in_bay(bay, entries)
  by_cell = moor(bay, entries, by_bay_id)
  rafts = entries.map(entry => Raft { name: entry.name, catch_percent: entry.catch_percent })
  Layout { rafts, ids, by_cell, by_bay_id }
}

fn number(entries: [Entry]) -> Map<Text, SiteId> fails BadLayout {
  var ids = Map<Text, SiteId>()
  for id, entry in entries {
    if ids.has(entry.name) { fail BadLayout.repeated_name(entry.name) }
    ids[entry.name] = id
  }

  ids
}

// Finds the rafts that have no points.
fn find_in_bay(bay: Bay, entries: [Entry]) -> Map<SiteId, SiteId> fails BadLayout {
  var by_bay_id = Map<SiteId, SiteId>()
  for id, entry in entries {
    if entry.at is not none { continue }
    bay_id = bay.rafts.find(entry.name) else fail BadLayout.unknown_raft(entry.name)
    by_bay_id[bay_id] = id
  }

  by_bay_id
}

// Gives the rafts that have points their cells, which no other raft may cover.
fn moor(bay: Bay, entries: [Entry], by_bay_id: Map<SiteId, SiteId>) -> Map<Cell, SiteId>
    fails BadLayout {
  var by_cell = Map<Cell, SiteId>()
  for id, entry in entries {
    points = entry.at else continue
    if points.is_empty() { fail BadLayout.no_points(entry.name) }
    for (east, north) in points {
      cell = bay.chart.cell_at_meters(east, north)
      if not bay.chart.is_water(cell) { fail BadLayout.not_in_water(entry.name) }
      if owner(bay, by_cell, by_bay_id, cell) is some(other) and other != id {
        fail BadLayout.shared_cell(entries[other].name, entry.name)
      }

      by_cell[cell] = id
    }
  }

  by_cell
}

fn owner(
  bay: Bay,
  by_cell: Map<Cell, SiteId>,
  by_bay_id: Map<SiteId, SiteId>,
  cell: Cell,
) -> SiteId? {
  by_cell.get(cell) else by_bay_id.get(try bay.rafts.covering(bay.chart, cell))
}

pub fn Layout.find(self, name: Str) -> SiteId? { @ids.get(name) }

// Returns the raft that covers a cell of the bay that this layout was made for.
pub fn Layout.covering(self, bay: Bay, cell: Cell) -> SiteId? {
  owner(bay, @by_cell, @by_bay_id, cell)
}
