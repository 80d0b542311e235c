// These tests check the rules from a reader's side, in generated bays. They look only at what's
// streamed, and work out what's right from the survey.
import ./bay { Bay, SettlingAges, Survey, max_days }
import ./counts { Counts }
import ./particle { Course }
import ./sites { SiteSurvey }
import ./study { Plan, Sighting }
import ./tide { Direction, FrameSurvey, TideSurvey }

const side = 5
const particles_each = 4

type Column = Int where 0 <= it < side
type Hours = Int where 1 <= it <= 50
type Current = Int where -20_000 <= it <= 20_000

// A bay of 5 by 5 cells. The first and last columns of its middle row are beds, and the ones beside
// them are rafts. Those four cells are always water.
data Sketch {
  land: List<(Column, Column)>,
  is_coarse: Bool,
  currents: [(Current, Current); 3],
  mixing: u8,
  ages: (Hours, Hours),
}

const site_names: List<Text> = ["west bed", "west raft", "", "east raft", "east bed"]

fn Sketch.cell_meters(self) -> Int {
  if @is_coarse { 100_000 } else { 5000 }
}

fn Sketch.site_in(self, cell: (Int, Int)) -> Str? {
  if cell.1 == 2 and cell.0 is 0 | 1 | 3 | 4 { site_names[cell.0] } else { none }
}

fn Sketch.is_land(self, cell: (Int, Int)) -> Bool {
  @site_in(cell) is none and @land.any(((column, row)) => cell.0 == column and cell.1 == row)
}

fn Sketch.cell_of(self, shown: Sighting) -> (Int, Int) {
  (shown.0.floor_div(@cell_meters()), shown.1.floor_div(@cell_meters()))
}

fn is_on_chart(cell: (Int, Int)) -> Bool { 0 <= cell.0 < side and 0 <= cell.1 < side }

// The cells that can be reached without crossing land or cutting a corner of it, and without coming
// back from the sea.
fn Sketch.reachable(self, from: (Int, Int)) -> Set<(Int, Int)> {
  var found = Set.of([from]), waiting: List<(Int, Int)> = [from]
  while waiting.pop() is some((x, y)) {
    for next in [(x + 1, y), (x - 1, y), (x, y + 1), (x, y - 1)] {
      if is_on_chart(next) and not @is_land(next) and found.add(next) { waiting.push(next) }
    }
  }

  found
}

fn Sketch.site(self, column: Column) -> SiteSurvey {
  SiteSurvey { name: site_names[column], at: [(column * @cell_meters(), 2 * @cell_meters())] }
}

fn Sketch.survey(self) -> Survey {
  frames = @currents.map(((east, north)) => FrameSurvey {
    east: List.filled(side, List.filled(side, east)),
    north: List.filled(side, List.filled(side, north)),
  })

  Survey {
    cell_meters: @cell_meters(),
    coast: List.filled_by(side, line => {
      List.filled_by(side, x => if @is_land((x, side - 1 - line)) { "#" } else { "." }).join("")
    }),
    tide: TideSurvey { frame_seconds: 5000, frames, mixing_m2_per_s: 10.0 * F64(@mixing) },
    settling_age_hours: SettlingAges { from: min(@ages.0, @ages.1), until: max(@ages.0, @ages.1) },
    beds: [@site(0), @site(4)],
    rafts: [@site(1), @site(3)],
  }
}

// Returns each day's particles, and the table.
fn watch(survey: Survey, direction: Direction, seed: Int) -> (List<List<Sighting>>, Table) {
  course = Course { direction, start_seconds: 0 }
  plan = Plan { course, seed, sources: [0, 1], particles_each, last_day: max_days }
  var stream = Stream.new(Study.new(Frozen.of(Bay.new(survey)), plan), max_days + 1)
  var days = List<List<Sighting>>(), today = List<Sighting>()
  loop {
    match stream.advance() {
      :positions(positions) => today.append(positions.particles)
      :day(_) => days.push(replace(edit today, []))
      :table(table) => return (days, table)
    }
  }
}

fn check_tracks(sketch: Sketch, days: [List<Sighting>]) {
  for at, released in days[0] {
    reachable = sketch.reachable(sketch.cell_of(released))
    for day in 1..days.size {
      (before, now) = (days[day - 1][at], days[day][at])
      cell = sketch.cell_of(now)
      expect if now.2 is :at_sea { not is_on_chart(cell) } else { reachable.has(cell) }
      expect before.2 is :drifting or now == before
      expect now.2 is not :settled or day * 24 >= min(sketch.ages.0, sketch.ages.1)
      expect now.2 is not :expired or day * 24 >= max(sketch.ages.0, sketch.ages.1)
    }
  }
}

fn check_table(sketch: Sketch, first: [Sighting], last: [Sighting], table: Table) {
  expect table.counts == Counts {
    settled: last.count(shown => shown.2 is :settled),
    expired: last.count(shown => shown.2 is :expired),
    at_sea: last.count(shown => shown.2 is :at_sea),
  }

  var links = Map<(Text, Text), Int>(), scores = Map<Text, Int>()
  for at, shown in last {
    if shown.2 is not :settled { continue }
    source = sketch.site_in(sketch.cell_of(first[at])) else panic("released away from any site")
    target = sketch.site_in(sketch.cell_of(shown)) else panic("settled away from any site")
    links.increment(if source.ends_with("bed") { (source, target) } else { (target, source) })
    scores.increment(target)
  }

  expect Map.of(table.links, link => ((link.bed, link.raft), link.particles)) == links
  expect table.ranking.all(score => score.particles == (scores.get(score.name) else 0))
}

test "particles keep to the water that they can reach, and the table is of those shown" (
  sketch: Sketch,
  direction: Direction,
  seed: Int,
) {
  (days, table) = watch(sketch.survey(), direction, seed)
  expect days.all(day => day.size == 2 * particles_each)
  check_tracks(sketch, days)
  check_table(sketch, days[0], days[days.size - 1], table)
}

test "the fastest tide doesn't get a particle through a diagonal wall" {
  // The wall around the west bed and raft has cells that touch only at their corners.
  sketch = Sketch {
    land: [(0, 1), (0, 3), (1, 0), (1, 4), (2, 1), (2, 3), (2, 2)],
    is_coarse: each(false, true),
    currents: [(20_000, 20_000), (20_000, -20_000), (20_000, 0)],
    mixing: 255,
    ages: (49, 50),
  }

  (days, table) = watch(sketch.survey(), :forward, each(0..10))
  check_tracks(sketch, days)
  check_table(sketch, days[0], days[days.size - 1], table)
  expect table.links.any(link => link.bed == "west bed")
}
