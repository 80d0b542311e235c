// The rafts that one release brings, in place of the bay's. A connection can hold many layouts, so
// one takes only as much memory as its request, however large the chart or the bay's rafts are.
import json { Json }
import ./bay { Bay }
import ./chart { Cell }
import ./sites { BadSite, Name, SiteId }
import ./targets { Percent, Target, Targets }

const max_rafts = 100

// A raft as a request has it. Without `at`, it's the bay's raft of that name, where that lies.
pub data Entry is Json { name: Name, at: List<(Int, Int)>? = none, catch_percent: Percent = 100 }

spec fn Entry.covers(self, bay: Bay, cell: Cell) -> Bool {
  if @at is some(points) {
    any point in points { bay.chart.cell_at_meters(point.0, point.1) == cell }
  } else {
    bay.rafts.find(@name) is some(id) and bay.rafts.all[id].cells.has(cell)
  }
}

// It's one of the bay's rafts, or else it has points, and they're all in the water.
spec fn Entry.is_afloat(self, bay: Bay) -> Bool {
  points = @at else return bay.rafts.find(@name) is not none
  not points.is_empty() and every point in points {
    bay.chart.is_water(bay.chart.cell_at_meters(point.0, point.1))
  }
}

// There are 1 to 100 rafts, all afloat, and no two have the same name or share a cell.
pub spec fn is_layout(bay: Bay, entries: [Entry]) -> Bool {
  1 <= entries.size <= 100
    and are_named_apart(entries)
    and (every entry in entries { entry.is_afloat(bay) })
    and lie_apart(bay, entries)
}

spec fn are_named_apart(entries: [Entry]) -> Bool {
  every id, entry in entries {
    every earlier in 0..id { entries[earlier].name != entry.name }
  }
}

spec fn lie_apart(bay: Bay, entries: [Entry]) -> Bool {
  every id, entry in entries {
    every other_id, other in entries {
      every cell: Cell {
        id == other_id or not (entry.covers(bay, cell) and other.covers(bay, cell))
      }
    }
  }
}

// A raft's id is its position in the layout. `by_cell` has those that were given points, and
// `by_bay_id` has those that lie where the bay has them.
pub type Layout {
  pub readonly rafts: Targets,
  by_cell: Map<Cell, SiteId>,
  by_bay_id: Map<SiteId, SiteId>,
}
  claim @rafts.all.size <= max_rafts
  claim every _, id in @by_cell { id < @rafts.all.size }
  claim every _, id in @by_bay_id { id < @rafts.all.size }

pub type BadLayout = wrong_count | unknown_raft(Text) | bad_site(BadSite)

pub BadLayout is Shown {
  fn text(self) -> Text {
    match self {
      :wrong_count => "a layout must have 1 to {max_rafts} rafts"
      :unknown_raft(name) => "there's no raft named {name}, so it needs points in at"
      :bad_site(why) => why.unquoted_text()
    }
  }
}

// The rafts have the request's order, names and percents, and each covers just its own cells.
pub spec fn Layout.is_from(self, bay: Bay, entries: [Entry]) -> Bool {
  are_listed(@rafts, entries) and every id, entry in entries {
    every cell: Cell { (@covering(bay, cell) == id) == entry.covers(bay, cell) }
  }
}

spec fn are_listed(rafts: Targets, entries: [Entry]) -> Bool {
  rafts.all.size == entries.size and every id, entry in entries {
    rafts.all[id].name == entry.name and rafts.all[id].catch_percent == entry.catch_percent
  }
}

pub fn Layout.new(bay: Bay, entries: [Entry]) -> Layout fails BadLayout {
  claim succeeds == is_layout(bay, entries)
  claim if succeeds { result.is_from(bay, entries) }

  if not 1 <= entries.size <= max_rafts { fail BadLayout.wrong_count }
  rafts = check_and_index_names(entries)
  by_bay_id = check_and_index_bay_rafts(bay, entries)
  by_cell = check_and_index_cells(bay, entries, by_bay_id)
  Layout { rafts, by_cell, by_bay_id }
}

// Refuses a name that's repeated, and otherwise returns the rafts, which can be found by name.
fn check_and_index_names(entries: [Entry]) -> Targets fails BadLayout {
  require entries.size <= max_rafts
  claim succeeds == are_named_apart(entries)
  claim if succeeds { are_listed(result, entries) }

  var rafts = Targets.new()
  for id, entry in entries {
    invariant are_listed(rafts, entries[..id])

    raft = Target { name: entry.name, catch_percent: entry.catch_percent }
    if not rafts.add(raft) { fail BadLayout.bad_site(:repeated_name(entry.name)) }
  }

  rafts
}

// This has the first `count` entries that have no points, and nothing else.
spec fn are_found(bay: Bay, entries: [Entry], count: Int, by_bay_id: Map<SiteId, SiteId>) -> Bool {
  (every id, entry in entries {
    if id < count and entry.at is none {
      bay.rafts.find(entry.name) is some(bay_id) and by_bay_id.get(bay_id) == id
    }
  })
    and every bay_id, id in by_bay_id {
      id < min(count, entries.size)
        and entries[id].at is none
        and bay.rafts.find(entries[id].name) == bay_id
    }
}

// Refuses a raft with no points that the bay doesn't have. Otherwise returns the layout's id for
// each such raft, by its id in the bay.
fn check_and_index_bay_rafts(bay: Bay, entries: [Entry]) -> Map<SiteId, SiteId> fails BadLayout {
  require entries.size <= max_rafts
  proved require are_named_apart(entries)
  claim if succeeds { are_found(bay, entries, entries.size, result) }
  claim if fails {
    any entry in entries { not entry.is_afloat(bay) }
  }

  var by_bay_id = Map<SiteId, SiteId>()
  for id, entry in entries {
    invariant are_found(bay, entries, id, by_bay_id)

    if entry.at is not none { continue }
    bay_id = bay.rafts.find(entry.name) else fail BadLayout.unknown_raft(entry.name)
    by_bay_id[bay_id] = id
  }

  by_bay_id
}

// The first `count` entries, and all that have no points, are afloat and own their cells.
spec fn are_moored(
  bay: Bay,
  entries: [Entry],
  count: Int,
  by_cell: Map<Cell, SiteId>,
  by_bay_id: Map<SiteId, SiteId>,
) -> Bool {
  (every id, entry in entries {
    if id < count or entry.at is none {
      entry.is_afloat(bay) and every cell: Cell {
        if entry.covers(bay, cell) { owner(bay, by_cell, by_bay_id, cell) == id }
      }
    }
  }) and every cell, id in by_cell { id < entries.size and entries[id].covers(bay, cell) }
}

// Refuses a raft whose points are missing, out of the water or in another raft's cell. Otherwise
// returns the id of the raft in each cell that has a point.
fn check_and_index_cells(
  bay: Bay,
  entries: [Entry],
  by_bay_id: Map<SiteId, SiteId>,
) -> Map<Cell, SiteId> fails BadLayout {
  require entries.size <= max_rafts
  proved require are_found(bay, entries, entries.size, by_bay_id)
  claim if succeeds { are_moored(bay, entries, entries.size, result, by_bay_id) }
  claim if fails { not is_layout(bay, entries) }

  var by_cell = Map<Cell, SiteId>()
  for id, entry in entries {
    invariant are_moored(bay, entries, id, by_cell, by_bay_id)

    points = entry.at else continue
    if points.is_empty() { fail BadLayout.bad_site(:no_points(entry.name)) }
    for done, (east, north) in points {
      invariant are_moored(bay, entries, id, by_cell, by_bay_id)
      invariant every point in points[..done] {
        moored = bay.chart.cell_at_meters(point.0, point.1)
        bay.chart.is_water(moored) and by_cell.get(moored) == id
      }

      cell = bay.chart.cell_at_meters(east, north)
      if not bay.chart.is_water(cell) { fail BadLayout.bad_site(:not_in_water(entry.name)) }
      if owner(bay, by_cell, by_bay_id, cell) is some(other) and other != id {
        fail BadLayout.bad_site(:shared_cell(entries[other].name, entry.name))
      }

      by_cell[cell] = id
    }
  }

  by_cell
}

fn owner(
  bay: Bay,
  by_cell: Map<Cell, SiteId>,
  by_bay_id: Map<SiteId, SiteId>,
  cell: Cell,
) -> SiteId? {
  by_cell.get(cell) else by_bay_id.get(try bay.rafts.covering(bay.chart, cell))
}

// Returns the raft that covers a cell of the bay that this layout was made for.
pub fn Layout.covering(self, bay: Bay, cell: Cell) -> SiteId? {
  if bay.chart.has(cell) { owner(bay, @by_cell, @by_bay_id, cell) } else { none }
}
