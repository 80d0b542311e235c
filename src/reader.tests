// A checker of studies from a reader's side, and the tests that run it in generated bays. It looks
// only at what's streamed, and works out what's right from the survey.
import random
import ./bay { Bay, Survey, max_days }
import ./connections { Link, Score, Table }
import ./counts { Counts }
import ./course { Course }
import ./flow { Direction }
import ./random_bays { is_on_chart, random_survey, random_wind, reachable, site_in, square_at }
import ./samples { EvenBay, draw_coast, plan_for, site_at }
import ./sites { SiteId, SiteSurvey }
import ./stream { Stream }
import ./study { ParticleCount, Plan, Sighting }
import ./wind { Wind, calm }

// Each day's particles, and the table.
pub data Watched { days: List<List<Sighting>>, table: Table }

pub fn Watched.last_day(self) -> [Sighting] { @days[@days.size - 1] }

pub fn Watched.score(self, name: Str) -> Score {
  @table.ranking.first_where(score => score.name == name) else panic("{name} isn't ranked")
}

pub fn watch(survey: Survey, plan: Plan) -> Watched {
  var stream = Stream.new(Frozen.of(Bay.new(survey)), plan, max_days + 1)
  var days = List<List<Sighting>>(), today = List<Sighting>()
  loop {
    match stream.advance() {
      :positions(positions) => {
        expect (positions.day, positions.first) == (days.size, today.size)
        today.append(positions.particles)
      }
      :day(end) => {
        expect end.day == days.size and end.counts == counts_of(today)
        expect today.size == plan.sources.size * plan.particles_each
        days.push(replace(edit today, []))
      }
      :table(table) => return Watched { days, table }
    }
  }
}

pub fn counts_of(day: [Sighting]) -> Counts {
  Counts {
    drifting: day.count(shown => shown.2 is :drifting),
    settled: day.count(shown => shown.2 is :settled),
    expired: day.count(shown => shown.2 is :expired),
    at_sea: day.count(shown => shown.2 is :at_sea),
  }
}

fn sources_and_targets(survey: Survey, plan: Plan) -> (List<SiteSurvey>, List<SiteSurvey>) {
  match plan.course.direction {
    :forward => (survey.beds, survey.rafts)
    :backward => (survey.rafts, survey.beds)
  }
}

pub fn check_tracks(survey: Survey, plan: Plan, days: [List<Sighting>]) {
  (sources, _) = sources_and_targets(survey, plan)
  ages = survey.settling_age_hours
  for at, released in days[0] {
    start = square_at(survey, released.0, released.1)
    expect site_in(survey, sources, start) == plan.sources[at / plan.particles_each]
    expect released.2 is :drifting

    within_reach = reachable(survey.coast, start)
    for day in 1..days.size {
      (before, now) = (days[day - 1][at], days[day][at])
      square = square_at(survey, now.0, now.1)
      expect within_reach.has(square)
      expect (now.2 is :at_sea) == not is_on_chart(survey.coast, square)
      expect before.2 is :drifting or now == before
      expect now.2 is not :settled or day * 24 >= ages.from
      expect now.2 is not :expired or day * 24 >= ages.until
      expect now.2 is not :drifting or day * 24 < ages.until
    }
  }

  // A study ends on its last day, or on the first with nothing drifting.
  for day, particles in days {
    is_last = day == plan.last_day or counts_of(particles).drifting == 0
    expect is_last == (day == days.size - 1)
  }
}

// With a layout, `reached` is what the ranking should have for each raft.
pub fn check_table(
  survey: Survey,
  plan: Plan,
  last_day: [Sighting],
  table: Table,
  reached: [Int] = [],
) {
  (sources, targets) = sources_and_targets(survey, plan)
  var journeys = List<(Int, Int)>()
  for at, shown in last_day {
    if shown.2 is not :settled { continue }
    target = site_in(survey, targets, square_at(survey, shown.0, shown.1))
      else panic("settled away from any site")
    journeys.push((plan.sources[at / plan.particles_each], target))
  }

  is_trace = plan.course.direction is :backward
  var links = List<Link>()
  for from, source in sources {
    for to, target in targets {
      particles = journeys.count(journey => journey == (from, to))
      (bed, raft) = if is_trace { (target, source) } else { (source, target) }
      if particles > 0 {
        links.push(Link { bed: bed.name, raft: raft.name, particles })
      }
    }
  }

  scores = List.filled_by(targets.size, to => {
    particles = journeys.count(journey => journey.1 == to)
    Score { name: targets[to].name, particles, reached: reached.get(to) }
  })

  expect table.counts == counts_of(last_day)
  expect table.links == links.sorted_by(link => -link.particles)
  expect table.ranking == scores.sorted_by(score => (-score.particles, -(score.reached else 0)))
}

pub fn watch_and_check(survey: Survey, plan: Plan) -> Watched {
  watched = watch(survey, plan)
  check_tracks(survey, plan, watched.days)
  check_table(survey, plan, watched.days[watched.days.size - 1], watched.table)
  watched
}

// Releases larvae from the first bed, with seed 1.
pub fn release_in(survey: Survey, wind: Wind, particles_each: ParticleCount = 1000) -> Watched {
  watch_and_check(survey, plan_for([0], particles_each, wind: wind))
}

// Releases up to 12 particles from each of some sources, in any order and at any minute.
pub fn random_plan(survey: Survey, direction: Direction, seed: Int, wind: Wind = calm) -> Plan {
  var rng = random.stream(seed, 1)
  site_count = if direction is :forward { survey.beds.size } else { survey.rafts.size }
  var sources = List.filled_by(site_count, id => SiteId(id))
  rng.shuffle(edit sources)
  sources.truncate(rng.between(1, site_count))
  Plan {
    course: Course { direction, start_seconds: 60 * rng.between(0, 1_000_000_000), wind },
    seed,
    sources,
    particles_each: rng.between(1, 12),
    last_day: if rng.chance(0.25) { rng.below(3) } else { max_days },
  }
}

test "the rules hold in a bay of any shape, with any currents, wind and start" (
  seed: Int,
  direction: Direction,
) {
  survey = random_survey(seed)
  wind = each(calm, random_wind(survey, seed))
  _ = watch_and_check(survey, random_plan(survey, direction, seed, wind))
}

// The test above would show little if nearly every particle went straight out to sea.
test "the random bays give every fate, and tables with many links" {
  direction = each(Direction.all)
  tables = List.filled_by(60, seed => {
    survey = random_survey(seed)
    watch_and_check(survey, random_plan(survey, direction, seed)).table
  })

  expect tables.count(table => table.counts.drifting > 0) >= 5
  expect tables.count(table => table.counts.settled > 0) >= 20
  expect tables.count(table => table.counts.expired > 0) >= 20
  expect tables.count(table => table.counts.at_sea > 0) >= 20
  expect tables.count(table => table.links.size >= 3) >= 5
}

test "the rules hold when a day takes several batches" {
  seed = each(0..4)
  survey = random_survey(seed)
  plan = random_plan(survey, each(Direction.all), seed)
  _ = watch_and_check(survey, Plan { ..plan, particles_each: 1500 / plan.sources.size })
}

test "starting some frames later is like starting with a later frame" (
  seed: Int,
  direction: Direction,
  frames_later: u8,
) {
  survey = random_survey(seed)
  plan = random_plan(survey, direction, seed)
  var later = copy plan, turned = copy survey
  later.course.start_seconds += Int(frames_later) * survey.tide.frame_seconds
  frames = survey.tide.frames
  turned.tide.frames = List.filled_by(frames.size, at => frames[(at + frames_later) % frames.size])
  expect watch(survey, later) == watch(turned, plan)
}

const side = 5

type Column = Int where 0 <= it < side
type Hours = Int where 1 <= it <= 50
type Current = Int where -20_000 <= it <= 20_000

// A bay of 5 by 5 cells, whose current is the same everywhere, and so drives particles against the
// shore. The first and last columns of its middle row are beds, and the ones beside them are rafts.
// Those four cells are always water.
data Sketch {
  land: List<(Column, Column)>,
  is_coarse: Bool,
  currents: [(Current, Current); 3],
  mixing: u8,
  ages: (Hours, Hours),
}

const site_names: List<Text> = ["west bed", "west raft", "", "east raft", "east bed"]

fn Sketch.cell_meters(self) -> Int {
  if @is_coarse { 100_000 } else { 5000 }
}

fn Sketch.is_land(self, cell: (Int, Int)) -> Bool {
  cell is not (0 | 1 | 3 | 4, 2)
    and @land.any(((column, row)) => cell.0 == column and cell.1 == row)
}

fn Sketch.site(self, column: Column) -> SiteSurvey {
  site_at(site_names[column], (column * @cell_meters(), 2 * @cell_meters()))
}

fn Sketch.survey(self) -> Survey {
  bay = EvenBay {
    cell_meters: @cell_meters(),
    coast: draw_coast(side, side, (column, row) => @is_land((column, row))),
    currents: @currents.map(((east, north)) => (Int(east), Int(north))),
    frame_seconds: 5000,
    mixing: 10.0 * F64(@mixing),
    ages: (min(@ages.0, @ages.1), max(@ages.0, @ages.1)),
    beds: [@site(0), @site(4)],
    rafts: [@site(1), @site(3)],
  }

  bay.survey()
}

fn Sketch.watch_and_check(self, direction: Direction, seed: Int, wind: Wind) -> Watched {
  watch_and_check(@survey(), plan_for([0, 1], 4, seed, direction: direction, wind: wind))
}

test "particles keep to the water that they can reach, and the table is of those shown" (
  sketch: Sketch,
  direction: Direction,
  seed: Int,
  wind: Wind,
) {
  _ = sketch.watch_and_check(direction, seed, each(calm, wind))
}

test "the fastest tide doesn't get a particle through a diagonal wall" {
  // The wall around the west bed and raft has cells that touch only at their corners.
  sketch = Sketch {
    land: [(0, 1), (0, 3), (1, 0), (1, 4), (2, 1), (2, 3), (2, 2)],
    is_coarse: each(false, true),
    currents: [(20_000, 20_000), (20_000, -20_000), (20_000, 0)],
    mixing: 255,
    ages: (49, 50),
  }

  wind = each(calm, Wind { east: 500, north: 500 })
  table = sketch.watch_and_check(:forward, each(0..10), wind).table
  expect table.links.any(link => link.bed == "west bed")
}
