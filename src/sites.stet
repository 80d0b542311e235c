// The named places of one kind: either the spawning beds or the rafts.
import json { Json }
import ./chart { Cell, Chart }

pub const max_sites = 10_000

pub type Name = Text where 1 <= it.size <= 64
pub type SiteId = Int where 0 <= it < max_sites

// A site as the bay's file has it. It covers each cell that holds one of its points, which are in
// meters east and north of the chart's south-west corner.
pub data SiteSurvey is Json { name: Name, at: List<(Int, Int)> }

pub data Site { name: Name, cells: List<Cell> } where not cells.is_empty()

pub type Sites { pub readonly all: List<Site>, ids: Map<Text, SiteId>, by_cell: List<SiteId?> }

pub type BadSites =
  | wrong_count
  | repeated_name(Text)
  | no_points(Text)
  | not_in_water(Text)
  | shared_cell(Text, Text)

pub BadSites is Shown {
  fn text(self) -> LogLine {
    match self {
      :wrong_count => "there must be 1 to {max_sites} beds, and 1 to {max_sites} rafts"
      :repeated_name(name) => "{name} is listed twice"
      :no_points(name) => "{name} needs at least one point"
      :not_in_water(name) => "{name} has a point that's on land or off the chart"
      :shared_cell(first, second) => "{first} and {second} are in the same cell"
    }
  }
}

// These sites were made for a chart of this size, and are all in its water.
pub spec fn Sites.fit(self, chart: Chart) -> Bool {
  @by_cell.size == chart.columns * chart.rows and every site in @all {
    every cell in site.cells { chart.is_water(cell) }
  }
}

pub fn Sites.new(chart: Chart, surveys: [SiteSurvey]) -> Sites fails BadSites {
  claim if succeeds { result.fit(chart) }

  if not 1 <= surveys.size <= max_sites { fail BadSites.wrong_count }
  var all = List<Site>(), ids = Map<Text, SiteId>()
  var by_cell = List<SiteId?>.filled(chart.columns * chart.rows, none)
  for id, survey in surveys {
    if ids.has(survey.name) { fail BadSites.repeated_name(survey.name) }
    ids[survey.name] = id

    site = locate(chart, survey)
    for cell in site.cells {
      edit owner = by_cell[chart.index_of(cell)]
      if owner is some(other) { fail BadSites.shared_cell(all[other].name, site.name) }
      owner = id
    }

    all.push(site)
  }

  Sites { all, ids, by_cell }
}

fn locate(chart: Chart, survey: SiteSurvey) -> Site fails BadSites {
  claim if succeeds {
    every cell in result.cells { chart.is_water(cell) }
  }

  var cells = Set<Cell>()
  for (east, north) in survey.at {
    cell = chart.cell_at_meters(east, north)
    if not chart.is_water(cell) { fail BadSites.not_in_water(survey.name) }
    cells.add(cell)
  }

  if cells.is_empty() { fail BadSites.no_points(survey.name) }
  Site { name: survey.name, cells: cells.keys() }
}

pub fn Sites.names(self) -> List<Text> { @all.map(site => site.name) }

pub fn Sites.find(self, name: Str) -> SiteId? { @ids.get(name) }

// Returns the site that covers a cell of the chart that these sites were made with.
pub fn Sites.covering(self, chart: Chart, cell: Cell) -> SiteId? {
  if chart.has(cell) { @by_cell[chart.index_of(cell)] } else { none }
}
