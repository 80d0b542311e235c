import server/scenarios
import ./chart { CellMeters, Point }
import ./client {
  catches, catching, credit, daily_counts, daily_particles, example_release, for_call, in_wind,
  links, ranking, reason_in, request, send, table_of, with_rafts,
}
import ./counts { Counts }
import ./flow { Direction }
import ./main { with_server }
import ./reader { watch }
import ./samples { EvenBay, example_file, open_coast, open_sea_file, plan_for, site_at }
import ./study { Sighting }
import ./tide_survey { Speed }

const day_ms = 86_400_000

// This has every length of a step, and also those that a step can't have since they don't divide an
// hour.
type PushMs = Int where 500 <= it <= 600_000

type AgeMs = Int where 0 <= it <= 366 * day_ms

// Adds up the pushes of a particle's first steps, and returns the meters east and north.
fn blown(wind: Wind, cell_meters: CellMeters, step_ms: Int, steps: Int) -> (Int, Int) {
  chart = Chart.new(cell_meters, ["."])
  pushes = List.filled_by(steps, done => wind.push(chart, done * step_ms, step_ms))
  chart.meters(Point { x: pushes.sum(push => push.east), y: pushes.sum(push => push.north) })
}

test "a wind pushes at its speed, toward where it says" {
  expect blown(Wind { east: 40, north: -20 }, 1024, 600_000, 144) == (3456, -1728)
  expect blown(calm, 1000, 600_000, 144) == (0, 0)
}

// That's 1.89 units a step, and 86.4 meters a day.
test "the lightest wind isn't rounded away in the widest cells" {
  expect blown(Wind { east: 1, north: -1 }, 100_000, 180_000, 480) == (86, -87)
}

test "the strongest wind still pushes as far at the oldest age, in the narrowest cells" {
  expect Wind { east: 500, north: -500 }.push(Chart.new(1, ["."]), 366 * day_ms, 1000)
    == Shift { east: units_per_cell / 2, north: -units_per_cell / 2 }
}

test "no push goes beyond the wind's reach" (
  wind: Wind,
  cell_meters: CellMeters,
  age_ms: AgeMs,
  step_ms: PushMs,
) {
  chart = Chart.new(cell_meters, ["."])
  push = wind.push(chart, age_ms, step_ms)
  expect 0 <= wind.reach(chart, step_ms) - max(push.east.abs(), push.north.abs()) <= 1
}

// A whole study in open water, as a reader sees it.

// Follows a particle for an hour along a strip of open water, which runs north or else east, and
// checks how far it's shown to have gone.
fn check_hour_in_open_water(
  cell_meters: CellMeters,
  current: Speed,
  drift: DriftSpeed,
  runs_north: Bool,
  direction: Direction,
) {
  meters = direction.sign * (Int(current) + drift) * 3600 / 1000
  middle = meters.abs() / cell_meters + 3
  (east, north) = if runs_north { (0, 1) } else { (1, 0) }
  at = (east * middle * cell_meters, north * middle * cell_meters)
  strip = EvenBay {
    cell_meters,
    coast: open_coast(1 + east * 2 * middle, 1 + north * 2 * middle),
    currents: [(east * current, north * current)],
    ages: (1, 1),
    beds: [site_at("bed", at)],
    rafts: [site_at("raft", at)],
  }

  wind = Wind { east: DriftSpeed(east * drift), north: DriftSpeed(north * drift) }
  plan = plan_for([0], 1, last_day: 1, direction: direction, wind: wind)
  days = watch(strip.survey(), plan).days
  [[before], [after]] = days else panic("expected two days of one particle")

  // Positions are shown in whole meters, and the widest cells round away 0.6 m of a current.
  expect (after.0 - before.0 - east * meters).abs() <= 2
  expect (after.1 - before.1 - north * meters).abs() <= 2
}

test "in open water, a particle moves by the current and the whole of any drift" (
  any_cell_meters: CellMeters,
  any_current: Speed,
  drift: DriftSpeed,
  runs_north: Bool,
  direction: Direction,
) {
  cell_meters = CellMeters(each(any_cell_meters, any_cell_meters % 50 + 1))
  current = Speed(any_current % (cell_meters * 500 + 1))  // A bay with a faster one is refused.
  check_hour_in_open_water(cell_meters, current, drift, runs_north, direction)
}

test "the strongest wind is whole, even with the fastest current that a bay can have" {
  cell_meters = CellMeters(each(1, 2, 40, 1000, 100_000))
  current = Speed(min(cell_meters * 500, 20_000))
  drift = DriftSpeed(each(-500, 500))
  check_hour_in_open_water(cell_meters, current, drift, each(false, true), each(Direction.all))
}

// Winds in requests to the server. Most have 100 particles in the open sea, with seed 1.

const sea_release = `"seed":1,"particles_per_bed":100,"credit":99`
const sea_trace = `"seed":1,"raft":"Far","particles":100,"credit":99`

// Every particle went this many meters east and north, to within 5.
fn all_went(before: [Sighting], after: [Sighting], east: Int, north: Int) -> Bool {
  misses = List.filled_by(100, at => {
    max((after[at].0 - before[at].0 - east).abs(), (after[at].1 - before[at].1 - north).abs())
  })

  misses.all(meters => meters <= 5)
}

// The daily counts of 100 particles that all drift until they meet their fate on this day.
fn drifting_until(day: Size, fate: Counts) -> List<Counts> {
  List.filled(day, Counts { drifting: 100 }) + [fate]
}

test "in still water, particles go where the wind pushes them" with scenarios {
  with_server(open_sea_file(), () => {
    lines = send("a", [in_wind(`{"east":40,"north":-20}`, sea_release)])
    expect daily_counts(lines) == drifting_until(5, Counts { expired: 100 })

    days = daily_particles(lines)
    for day in 1..=5 { expect all_went(days[day - 1], days[day], 3456, -1728) }
  })
}

test "a wind can cancel the current" with scenarios {
  with_server(open_sea_file(50), () => {
    lines = send("a", [in_wind(`{"east":-50}`, sea_release)])
    expect daily_counts(lines) == drifting_until(5, Counts { expired: 100 })

    days = daily_particles(lines)
    expect days.all(day => all_went(days[0], day, 0, 0))
  })
}

test "a wind carries larvae to a raft, alone or with the current" with scenarios {
  (current, drift) = each((0, `{"east":50}`), (30, `{"east":20}`))
  with_server(open_sea_file(current), () => {
    lines = send("a", [in_wind(drift, sea_release)])
    expect daily_counts(lines) == drifting_until(3, Counts { settled: 100 })
    expect ranking(table_of(lines)) == ["Far 100"]
  })
}

test "a wind isn't left over for the next call with its number" with scenarios {
  with_server(open_sea_file(), () => {
    _ = send("a", [in_wind(`{"east":50}`, sea_release)])
    expect daily_counts(send("a", [request("release", 1, sea_release)]))
      == drifting_until(5, Counts { expired: 100 })
  })
}

test "a wind carries larvae past a layout's raft that lets them by" with scenarios {
  with_server(open_sea_file(), () => {
    lines = send("a", [with_rafts([catching("Far", 0)], sea_release + `,"wind_drift":{"east":50}`)])
    expect catches(table_of(lines)) == ["Far 0/100"]
    expect daily_counts(lines) == drifting_until(5, Counts { at_sea: 100 })
  })
}

test "a trace goes back against the wind" with scenarios {
  with_server(open_sea_file(), () => {
    westerly = send("a", [in_wind(`{"east":50}`, sea_trace, "trace")])
    expect daily_counts(westerly) == drifting_until(3, Counts { settled: 100 })
    expect ranking(table_of(westerly)) == ["Home 100"]

    easterly = send("a", [in_wind(`{"east":-50}`, sea_trace, "trace")])
    expect daily_counts(easterly) == drifting_until(3, Counts { at_sea: 100 })
  })
}

test "a light westerly puts Heron ahead, in its own call alone" with scenarios {
  set_time_limit(120s)
  with_server(example_file, () => {
    westerly = in_wind(`{"east":5}`, example_release)
    lines = send("a", [westerly, request("release", 2, example_release)])
    table = table_of(for_call(1, lines))
    expect ranking(table) == ["Heron 1588", "Otter 680", "Tern 28", "Seal 5"]
    expect table.counts == Counts { settled: 2301, expired: 693, at_sea: 6 }
    expect ranking(table_of(for_call(2, lines)))
      == ["Otter 963", "Heron 778", "Tern 254", "Seal 121"]
  })
}

test "in a light easterly, most of Seal's larvae are from North Cove" with scenarios {
  set_time_limit(120s)
  with_server(example_file, () => {
    table = table_of(send("a", [in_wind(`{"east":-5}`, example_release)]))
    expect links(table).filter(link => link.contains("Seal"))
      == ["North Cove Seal 194", "Church Rocks Seal 58", "Long Sand Seal 27"]
  })
}

test "a stronger westerly piles larvae at the bay's head" with scenarios {
  set_time_limit(120s)
  with_server(example_file, () => {
    lines = send("a", [in_wind(`{"east":20}`, example_release)])
    expect table_of(lines).counts == Counts { expired: 3000 }

    last_day = daily_particles(lines).last() else panic("expected some days")
    expect last_day.count(((east, north, _)) => (east / 500, north / 500) == (22, 8)) == 2794
  })
}

test "a drift of nothing gives the same messages as none" with scenarios {
  set_time_limit(120s)
  with_server(example_file, () => {
    plain = send("a", [request("release", 1, example_release)])
    for drift in ["\{}", `{"east":0,"north":0}`, "null"] {
      expect send("a", [in_wind(drift, example_release)]) == plain
    }
  })
}

test "a bad drift is refused, and leaves its call's number free" with scenarios {
  with_server(open_sea_file(), () => {
    (type_name, fields) = each(("release", sea_release), ("trace", sea_trace))
    bad_drifts = [
      `{"east":501}`,
      `{"north":-501}`,
      `{"east":0.5}`,
      `{"east":"5"}`,
      `{"east":null}`,
      `{"speed":5}`,
      "[5,0]",
    ]

    for drift in bad_drifts {
      replies = send("a", [in_wind(drift, fields, type_name), credit(1, 1)])
      expect reason_in(replies).contains("wind_drift")
    }

    strongest = send("a", [in_wind(`{"east":500,"north":-500}`, fields, type_name)])
    expect table_of(strongest).counts == Counts { at_sea: 100 }
  })
}
