// The named places of one kind: either the spawning beds or the rafts.
import json { Json }
import ./chart { Cell, Chart }
import ./targets { Target, Targets }

pub const max_sites = 10_000

pub type Name = Text where 1 <= it.size <= 64
pub type SiteId = Int where 0 <= it < max_sites

// A site as the bay's file has it. It covers each cell that holds one of its points, which are in
// meters east and north of the chart's south-west corner.
pub data SiteSurvey is Json { name: Name, at: List<(Int, Int)> }

pub data Site { name: Name, cells: List<Cell> } where not cells.is_empty()

// `as_targets` has the same sites as `all`, for a study whose particles can settle on them.
pub type Sites {
  pub readonly all: List<Site>,
  pub readonly as_targets: Targets,
  by_cell: List<SiteId?>,
}
  claim @as_targets.all.size == @all.size

  // Each keeps its name as a target, and catches every particle that reaches it.
  claim every id, site in @all {
    @as_targets.all[id].name == site.name and @as_targets.all[id].catch_percent == 100
  }

// What can be wrong with one site, in the bay's file or in a layout.
pub type BadSite =
  | repeated_name(Text)
  | no_points(Text)
  | not_in_water(Text)
  | shared_cell(Text, Text)

// This is for the log, which puts quotation marks around some names.
pub BadSite is Shown {
  fn text(self) -> LogLine {
    match self {
      :repeated_name(name) | :no_points(name) | :not_in_water(name) => "{name} {@complaint()}"
      :shared_cell(first, second) => "{first} and {second} {@complaint()}"
    }
  }
}

// This is for a client, which gets each name just as it sent it.
pub fn BadSite.unquoted_text(self) -> Text {
  match self {
    :repeated_name(name) | :no_points(name) | :not_in_water(name) => "{name} {@complaint()}"
    :shared_cell(first, second) => "{first} and {second} {@complaint()}"
  }
}

table BadSite.complaint(self) -> LogLine {
  :repeated_name(_)  => "is listed twice"
  :no_points(_)      => "needs at least one point"
  :not_in_water(_)   => "has a point that's on land or off the chart"
  :shared_cell(_, _) => "are in the same cell"
}

pub type BadSites = wrong_count | bad_site(BadSite)

pub BadSites is Shown {
  fn text(self) -> LogLine {
    match self {
      :wrong_count => "there must be 1 to {max_sites} beds, and 1 to {max_sites} rafts"
      :bad_site(why) => why.text()
    }
  }
}

// These sites were made for a chart of this size, and are all in its water. Each covers its own
// cells, and no others.
pub spec fn Sites.fit(self, chart: Chart) -> Bool {
  @by_cell.size == chart.columns * chart.rows and are_indexed(chart, @all, @by_cell)
}

spec fn are_indexed(chart: Chart, all: [Site], by_cell: [SiteId?]) -> Bool {
  require by_cell.size == chart.columns * chart.rows

  (every id, site in all {
    every cell in site.cells { chart.is_water(cell) and by_cell[chart.index_of(cell)] == id }
  })
    and every cell: Cell {
      if chart.has(cell) and by_cell[chart.index_of(cell)] is some(id) {
        id < all.size and all[id].cells.has(cell)
      }
    }
}

// The sites have the file's order and names, and each has the cells that hold its points.
pub spec fn Sites.are_from(self, chart: Chart, surveys: [SiteSurvey]) -> Bool {
  @all.size == surveys.size and every id, site in @all { site.is_from(chart, surveys[id]) }
}

spec fn Site.is_from(self, chart: Chart, survey: SiteSurvey) -> Bool {
  cells = survey.at.map(point => chart.cell_at_meters(point.0, point.1))
  @name == survey.name and every cell: Cell { @cells.has(cell) == cells.has(cell) }
}

pub fn Sites.new(chart: Chart, surveys: [SiteSurvey]) -> Sites fails BadSites {
  claim if succeeds { result.fit(chart) and result.are_from(chart, surveys) }

  if not 1 <= surveys.size <= max_sites { fail BadSites.wrong_count }
  var all = List<Site>(), as_targets = Targets.new()
  var by_cell = List<SiteId?>.filled(chart.columns * chart.rows, none)
  for id, survey in surveys {
    target = Target { name: survey.name, catch_percent: 100 }
    if not as_targets.add(target) { fail BadSites.bad_site(:repeated_name(survey.name)) }

    site = locate(chart, survey)
    spec before = by_cell
    for done, cell in site.cells {
      // The site's cells so far were free and are now its own, and no other cell has changed.
      invariant every other: Cell {
        if chart.has(other) {
          at = chart.index_of(other)
          if site.cells[..done].has(other) {
            before[at] is none and by_cell[at] == id
          } else {
            by_cell[at] == before[at]
          }
        }
      }

      edit owner = by_cell[chart.index_of(cell)]
      if owner is some(other) {
        fail BadSites.bad_site(:shared_cell(all[other].name, site.name))
      }

      owner = id
    }

    all.push(site)
  }

  Sites { all, as_targets, by_cell }
}

fn locate(chart: Chart, survey: SiteSurvey) -> Site fails BadSites {
  claim if succeeds { result.is_from(chart, survey) }
  claim if succeeds {
    every cell in result.cells { chart.is_water(cell) }
  }

  var cells = Set<Cell>()
  spec wanted = survey.at.map(point => chart.cell_at_meters(point.0, point.1))
  for done, (east, north) in survey.at {
    invariant every cell: Cell { cells.has(cell) == wanted[..done].has(cell) }

    cell = chart.cell_at_meters(east, north)
    if not chart.is_water(cell) { fail BadSites.bad_site(:not_in_water(survey.name)) }
    cells.add(cell)
  }

  if cells.is_empty() { fail BadSites.bad_site(:no_points(survey.name)) }
  Site { name: survey.name, cells: cells.keys() }
}

pub fn Sites.names(self) -> List<Text> { @all.map(site => site.name) }

pub fn Sites.find(self, name: Str) -> SiteId? {
  claim if result is some(id) { id < @all.size and @all[id].name == name }
  claim every id, site in @all {
    if site.name == name { result == id }
  }

  @as_targets.find(name)
}

// Returns the site that covers a cell of the chart that these sites were made with.
pub fn Sites.covering(self, chart: Chart, cell: Cell) -> SiteId? {
  if chart.has(cell) { @by_cell[chart.index_of(cell)] } else { none }
}
