// Bays of many shapes for the tests of several modules, and what a reader of a bay's file can work
// out from it without the server's code.
import random { Rng }
import ./bay { SettlingAges, Survey }
import ./layout { Entry }
import ./sites { SiteSurvey }
import ./targets { Percent }
import ./tide_survey { FrameSurvey, Speed, TideSurvey }
import ./wind { DriftSpeed, Wind }

// A cell's column from the west, and its row from the south.
pub type Square = (Int, Int)

// A bay of 1 to 8 cells each way, with a different current in every cell and frame. It has up to 4
// beds and 4 rafts, of up to 4 cells each, and a raft may be over a bed.
pub fn random_survey(seed: Int) -> Survey {
  var rng = random.new(seed)
  (columns, rows) = (rng.between(1, 8), rng.between(1, 8))
  cell_meters = pick(edit rng, [997, 5000, 33_333, 100_000])
  coast = random_coast(edit rng, columns, rows)

  // The water goes at most about 1, 2, 10 or 80 cells a day.
  top_speed = min(cell_meters / pick(edit rng, [80, 40, 8, 1]), 20_000)
  frames = List.filled_by(rng.between(1, 4), _ => FrameSurvey {
    east: random_speeds(edit rng, columns, rows, top_speed),
    north: random_speeds(edit rng, columns, rows, top_speed),
  })

  youngest = pick(edit rng, [0, 24, rng.below(50)])
  oldest = max(youngest + pick(edit rng, [0, 24, rng.below(30)]), 1)
  Survey {
    cell_meters,
    coast,
    tide: TideSurvey {
      frame_seconds: pick(edit rng, [250, 5000, 22_357, 200_000]),
      frames,
      mixing_m2_per_s: F64(min(cell_meters * pick(edit rng, [0, 1, 10]) / 100, 10_000)),
    },
    settling_age_hours: SettlingAges { from: youngest, until: oldest },
    beds: random_sites(edit rng, "bed", coast, cell_meters),
    rafts: random_sites(edit rng, "raft", coast, cell_meters),
  }
}

fn pick(edit rng: Rng, choices: [Int]) -> Int { choices[rng.below(choices.size)] }

// At least one cell is water.
fn random_coast(edit rng: Rng, columns: Int, rows: Int) -> List<Text> {
  land_percent = pick(edit rng, [0, 25, 50])
  water = (rng.below(columns), rng.below(rows))
  List.filled_by(rows, line => {
    marks = List.filled_by(columns, column => {
      if (column, line) != water and rng.below(100) < land_percent { "#" } else { "." }
    })

    marks.join("")
  })
}

fn random_speeds(edit rng: Rng, columns: Int, rows: Int, top: Int) -> List<List<Speed>> {
  List.filled_by(rows, _ => List.filled_by(columns, _ => Speed(rng.between(-top, top))))
}

fn random_sites(edit rng: Rng, kind: Str, coast: [Text], cell_meters: Int) -> List<SiteSurvey> {
  var free = List<Square>(), sites = List<SiteSurvey>()
  for row in 0..coast.size {
    for column in 0..coast[0].size {
      if is_water(coast, (column, row)) { free.push((column, row)) }
    }
  }

  rng.shuffle(edit free)
  for number in 0..rng.between(1, 4) {
    if free.is_empty() { break }
    squares = free.split_off(max(free.size - rng.between(1, 4), 0))
    at = squares.map(((column, row)) => {
      (column * cell_meters + rng.below(cell_meters), row * cell_meters + rng.below(cell_meters))
    })

    // The names aren't in alphabetical order.
    sites.push(SiteSurvey { name: "{kind} {9 - number}", at })
  }

  sites
}

// Some of the bay's rafts where they lie, and others, old or new, in any cells that those leave
// free.
pub fn random_layout(survey: Survey, seed: Int) -> List<Entry> {
  var rng = random.stream(seed, 2)
  kept = rng.sample(survey.rafts, rng.between(0, survey.rafts.size))
  var entries = kept.map(raft => Entry { name: raft.name })
  for site in random_sites(edit rng, "raft", survey.coast, survey.cell_meters) {
    at = site.at.filter(((x, y)) => site_in(survey, kept, square_at(survey, x, y)) is none)
    is_new = rng.chance(0.5) or kept.any(raft => raft.name == site.name)
    name = if is_new { "new {site.name}" } else { "{site.name}" }
    if not at.is_empty() { entries.push(Entry { name, at }) }
  }

  for edit entry in entries {
    entry.catch_percent = Percent(pick(edit rng, [0, 100, 50, rng.below(101)]))
  }

  rng.shuffle(edit entries)
  entries
}

// This pushes the water at most about 1 or 40 cells a day, or else is up to the strongest.
pub fn random_wind(survey: Survey, seed: Int) -> Wind {
  var rng = random.stream(seed, 3)
  top = min(pick(edit rng, [survey.cell_meters / 80, survey.cell_meters / 2]), 500)
  Wind { east: DriftSpeed(rng.between(-top, top)), north: DriftSpeed(rng.between(-top, top)) }
}

// The bay's file, edited to have a layout's rafts in place of its own.
pub fn edited(survey: Survey, entries: [Entry]) -> Survey {
  rafts = entries.map(entry => {
    at = entry.at else survey.rafts.first_where(raft => raft.name == entry.name)?.at
    SiteSurvey { name: entry.name, at: at else panic("the bay has no such raft") }
  })

  Survey { ..survey, rafts }
}

pub fn is_on_chart(coast: [Text], square: Square) -> Bool {
  0 <= square.0 < coast[0].size and 0 <= square.1 < coast.size
}

pub fn is_water(coast: [Text], square: Square) -> Bool {
  is_on_chart(coast, square) and coast[coast.size - 1 - square.1][square.0] == '.'
}

pub fn square_at(survey: Survey, east: Int, north: Int) -> Square {
  (east.floor_div(survey.cell_meters), north.floor_div(survey.cell_meters))
}

// Returns the position in the file of the site that has a point in this cell.
pub fn site_in(survey: Survey, sites: [SiteSurvey], square: Square) -> Int? {
  sites.find_where(site => site.at.any(((east, north)) => square_at(survey, east, north) == square))
}

// The water that can be reached without crossing land or cutting a corner of it, and the cells of
// the sea that are beside that water.
pub fn reachable(coast: [Text], from: Square) -> Set<Square> {
  var found = Set.of([from]), waiting: List<Square> = [from]
  while waiting.pop() is some((x, y)) {
    for next in [(x + 1, y), (x - 1, y), (x, y + 1), (x, y - 1)] {
      if is_water(coast, next) and found.add(next) { waiting.push(next) }
    }

    for east in -1..=1 {
      for north in -1..=1 {
        if not is_on_chart(coast, (x + east, y + north)) { found.add((x + east, y + north)) }
      }
    }
  }

  found
}
