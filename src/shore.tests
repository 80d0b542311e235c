import json
import random
import server/scenarios
import ./bay { AgeHours, SettlingAges, Survey }
import ./client { catches, catching, daily_counts, in_wind, ranking, send, table_of, with_rafts }
import ./counts { Counts }
import ./main { with_server }
import ./random_bays { is_on_chart, is_water, random_survey, square_at }
import ./reader { release_in }
import ./samples { draw_coast, example_file, still_shore, still_tide }
import ./tide { Tide }
import ./tide_survey { Mixing }
import ./wind { DriftSpeed }

// In cells of 10 km, land is east of the middle cell, and only the north side is open.
const north_step: List<Text> = ["...", "..#", "###"]

// Starts a point at the middle cell's east edge, this far from its south edge, and returns how many
// meters north it goes in six hours.
fn slid(
  coast: [Text],
  wind: Wind,
  meters_north: Int = 100,
  direction: Direction = :forward,
  mixing: Mixing = 0.0,
  seed: Int = 0,
) -> Int {
  chart = Chart.new(10_000, coast)
  tide = Tide.new(chart, still_tide(coast, mixing))
  flow = Flow.new(chart, tide, wind)
  start = Point {
    x: 2 * units_per_cell - 1,
    y: units_per_cell + meters_north * units_per_cell / 10_000,
  }

  var at = start, rng = random.new(seed)
  for age_ms in 0..6 * 3_600_000 by flow.step_ms {
    water = flow.shift(chart, tide, at, direction.sign * age_ms, age_ms, direction, edit rng)
    at = chart.carry(at, with_slide(chart, flow, direction, at, age_ms, water))
  }

  chart.meters(at).1 - chart.meters(start).1
}

test "a larva slides at the speed of the blocked part, whatever the smaller part is" {
  expect slid(north_step, Wind { east: 100, north: each(-100, -30, 0, 30, 100) }) == 2160
  expect slid(north_step, Wind { east: 5 }) == 108
}

// The mixing spreads held larvae over about 1000 / speed meters, and only those within a step's
// reach of the land are blocked. These percents are from a separate model of that.
test "with mixing, larvae slide for as long as they're beside the land" {
  (east, percent) = each((10, 57), (20, 73), (100, 100))
  wind = Wind { east: DriftSpeed(east) }
  meters = List.filled_by(4000, seed => slid(north_step, wind, 2000, mixing: 1.0, seed: seed))
  expect (meters.sum() * 1000 / (4000 * 216 * east) - percent).abs() <= 5
}

test "with both sides open, a larva takes the nearer" {
  island: List<Text> = ["...", "..#", "..."]
  expect slid(island, Wind { east: 100 }, 5001) == 2160
  expect slid(island, Wind { east: 100 }, 4999) == -2159  // Meters are rounded down.
}

test "a side is closed unless its cell and the one ahead are both water on the chart" {
  coast: List<Text> = each([".#.", "..#", "###"], ["..#", "..#", "###"], ["..#", "###"])
  expect slid(coast, Wind { east: 100 }) == 0
}

test "a trace doesn't slide" {
  expect slid(north_step, Wind { east: each(-100, 100) }, direction: :backward) == 0
}

// Whole releases along a shore, as a reader sees them.

// A way to turn a bay of still water, and its wind with it. East is mirrored for west first, and
// then east and north are exchanged.
data Turn { mirrors: Bool = false, exchanges: Bool = false }

fn Turn.survey(self, survey: Survey) -> Survey {
  var turned = copy survey
  (columns, rows) = (survey.coast[0].size, survey.coast.size)
  (across, up) = if @exchanges { (rows, columns) } else { (columns, rows) }
  turned.coast = draw_coast(across, up, (x, y) => {
    (column, row) = if @exchanges { (y, x) } else { (x, y) }
    not is_water(survey.coast, (if @mirrors { columns - 1 - column } else { column }, row))
  })

  turned.tide = still_tide(turned.coast, survey.tide.mixing_m2_per_s)
  width = columns * survey.cell_meters
  turned.beds[0].at = survey.beds[0].at.map(((x, y)) => @pair(x, width - 1 - x, y))
  turned.rafts[0].at = survey.rafts[0].at.map(((x, y)) => @pair(x, width - 1 - x, y))
  turned
}

fn Turn.wind(self, wind: Wind) -> Wind {
  (east, north) = @pair(wind.east, -wind.east, wind.north)
  Wind { east: DriftSpeed(east), north: DriftSpeed(north) }
}

fn Turn.pair(self, east: Int, mirrored: Int, north: Int) -> (Int, Int) {
  x = if @mirrors { mirrored } else { east }
  if @exchanges { (north, x) } else { (x, north) }
}

test "a wind carries larvae along a slanting shore" {
  survey =
    still_shore((750, 750), (10_750, 3250), each(1.0, 0.0), (column, row) => row <= column / 4)
  turn = Turn { mirrors: each(false, true), exchanges: each(false, true) }
  expect release_in(turn.survey(survey), turn.wind(Wind { east: 100 })).table.counts.settled >= 950
}

test "a wind carries larvae along a diagonal line of land, and never through it" {
  survey = still_shore((750, 750), (7250, 7250), each(1.0, 0.0), (column, row) => row == column - 1)
  watched = release_in(survey, Wind { east: 100 })
  expect watched.table.counts.settled >= 950
  expect watched.days.all(day => day.all(((east, north, _)) => north / 500 >= east / 500))
}

test "a wind carries larvae along a straight shore" {
  survey = still_shore((750, 750), (11_250, 750), each(1.0, 0.0), (_, row) => row == 0)
  expect release_in(survey, Wind { east: 97, north: -24 }).table.counts.settled == 1000
}

test "a wind holds larvae against a wall that faces it" {
  survey = still_shore((750, 5250), (7250, 5250), each(1.0, 0.0), (column, _) => column == 10)
  last_day = release_in(survey, Wind { east: 100 }).last_day()
  expect last_day.all(((east, _, state)) => east / 500 == 9 and state is :expired)
}

type Rise = Int where 0 <= it <= 12
type Strength = Int where 10 <= it <= 500

test "a wind takes every larva past a straight shore that's within 45 degrees of its larger part" (
  rise: Rise,
  turn: Turn,
  along: Strength,
  any_across: DriftSpeed,
) {
  // The shore rises by up to 12 rows in 12 columns, and then runs level to the chart's edge.
  var survey = still_shore((750, 1250), (250, 9750), 0.0, (column, row) => {
    row * 12 <= min(column, 12) * rise
  })

  // That's time to go 40 cells along and 12 across, with a twentieth to spare.
  hours = AgeHours((52 * 525_000).ceil_div(along * 3600))
  survey.settling_age_hours = SettlingAges { from: hours, until: hours }
  wind = turn.wind(Wind { east: along, north: DriftSpeed(any_across % along) })
  expect release_in(turn.survey(survey), wind, 5).table.counts == Counts { at_sea: 5 }
}

// A plain model of the rule at a shore, for a larva in still water whose wind blows along one axis.
// Returns where it is after this many meters of drift, which it takes ten at a time.
fn plain_blown(survey: Survey, from: (Int, Int), toward: (Int, Int), meters: Int) -> (Int, Int) {
  var x = from.0, y = from.1
  for _ in 0..meters / 10 {
    (column, row) = square_at(survey, x, y)
    if not is_on_chart(survey.coast, (column, row)) { break }

    next = square_at(survey, x + 10 * toward.0, y + 10 * toward.1)
    across = (if toward.0 == 0 { x } else { y }) % survey.cell_meters
    nearer = if 2 * across < survey.cell_meters { -1 } else { 1 }
    sides = [nearer, -nearer].map(sign => (sign * toward.1.abs(), sign * toward.0.abs()))
    way = if is_on_chart(survey.coast, next) and not is_water(survey.coast, next) {
      sides.first_where(((east, north)) => {
        is_water(survey.coast, (column + east, row + north))
          and is_water(survey.coast, (next.0 + east, next.1 + north))
      }) else (0, 0)
    } else {
      toward
    }

    x += 10 * way.0
    y += 10 * way.1
  }

  (x, y)
}

test "on any coast, a wind takes larvae where a plain model does" (seed: Int) {
  var survey = random_survey(seed)
  for edit site in survey.beds { site.at = rescaled(site.at, survey.cell_meters) }
  for edit site in survey.rafts { site.at = rescaled(site.at, survey.cell_meters) }
  survey.cell_meters = 10_000
  survey.tide = still_tide(survey.coast, 0.0)
  survey.settling_age_hours = SettlingAges { from: 96, until: 96 }

  toward = each((1, 0), (-1, 0), (0, 1), (0, -1))
  wind = Wind { east: DriftSpeed(100 * toward.0), north: DriftSpeed(100 * toward.1) }
  days = release_in(survey, wind, 8).days
  for day, particles in days {
    for at, (east, north, _) in particles {
      // The server's steps are of 60 meters, and it can be out by one at each turn.
      expected = plain_blown(survey, (days[0][at].0, days[0][at].1), toward, day * 8640)
      expect max((east - expected.0).abs(), (north - expected.1).abs()) <= 300
    }
  }
}

// Returns points in the same columns and rows, for cells of 10 km.
fn rescaled(points: [(Int, Int)], cell_meters: Int) -> List<(Int, Int)> {
  points.map(((x, y)) => (x / cell_meters * 10_000, y / cell_meters * 10_000))
}

// A slide that only canceled the other part of a diagonal wind would hold larvae here for good.
test "no wind holds larvae at an island" (along: Strength, any_across: DriftSpeed, turn: Turn) {
  size = each(1, 2)
  var survey = still_shore((2250, 2250), (250, 9750), 0.0, (column, row) => {
    5 <= column < 5 + size and 5 <= row < 5 + size
  })

  survey.beds[0].at = [(2250, 2250), (2250, 2750), (2750, 2250)]
  hours = AgeHours((40 * 500_000).ceil_div(along * 3600))
  survey.settling_age_hours = SettlingAges { from: hours, until: hours }
  north = DriftSpeed(each(along, along - 1, any_across % along))
  wind = turn.wind(Wind { east: along, north })
  expect release_in(turn.survey(survey), wind, 20).table.counts == Counts { at_sea: 20 }
}

// Shores in requests to the server.

test "a trace in a wind doesn't slide along the example's shores" with scenarios {
  with_server(example_file, () => {
    fields = `"seed":1,"raft":"Seal","particles":1000,"credit":99`
    expect ranking(table_of(send("a", [in_wind(`{"east":-5}`, fields, "trace")])))
      == ["Long Sand 269", "North Cove 187", "Church Rocks 143"]
  })
}

test "larvae that slide along a shore reach a layout's raft, and go on to sea" with scenarios {
  survey = still_shore((750, 750), (10_750, 3250), 0.0, (column, row) => row <= column / 4)
  with_server(json.encode(survey), () => {
    fields = `"seed":1,"particles_per_bed":1000,"credit":99,"wind_drift":{"east":100}`
    lines = send("a", [with_rafts([catching("Far", 0)], fields)])
    expect catches(table_of(lines)) == ["Far 0/1000"]
    expect daily_counts(lines).size == 4 and table_of(lines).counts == Counts { at_sea: 1000 }
  })
}
