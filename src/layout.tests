import json
import server/scenarios
import ./bay { Survey }
import ./client {
  catches, catching, credit, daily_counts, daily_particles, example_release, for_call, links,
  ranking, reason_in, request, send, small_release, table_of, types, with_rafts,
}
import ./counts { Counts }
import ./main { with_server }
import ./random_bays { edited, random_layout, random_survey, random_wind, site_in, square_at }
import ./reader { Watched, check_table, check_tracks, random_plan, watch }
import ./samples { example_file, pond_file, strait }
import ./study { Plan }

// A raft in the strait's channel, with a point in each of these columns.
fn moored(name: Name, columns: [Int]) -> Entry {
  Entry { name, at: columns.map(column => (column * 1000 + 500, 1500)) }
}

// Draws the channel from the west, with the id of the raft in each cell.
fn channel(entries: [Entry]) -> Text {
  bay = strait()
  layout = Layout.new(bay, entries)
  marks = List.filled_by(12, column => {
    if layout.covering(bay, Cell { column, row: 1 }) is some(id) { "{id}" } else { "." }
  })

  marks.join("")
}

test "a layout has its own rafts and no others" {
  expect channel([Entry { name: "Far" }, Entry { name: "Near" }]) == "..1.....0..."
  expect channel([Entry { name: "Far" }]) == "........0..."
  expect channel([moored("New", [4, 5, 4]), Entry { name: "Near" }]) == "..1.00......"
}

test "a raft may lie over a bed, or where one that was left out or moved used to be" {
  expect channel([moored("New", [0, 2])]) == "0.0........."
  expect channel([moored("Near", [8]), moored("Far", [2])]) == "..1.....0..."
  expect channel([moored("New", [2]), moored("Near", [3])]) == "..01........"
}

test "two rafts can't share a cell, whichever is listed first" {
  (near, new) = (Entry { name: "Near" }, moored("New", [3, 2]))
  expect channel([near, new]) fails BadLayout.bad_site(:shared_cell("Near", "New"))
  expect channel([new, near]) fails BadLayout.bad_site(:shared_cell("Near", "New"))
  expect channel([new, moored("Far", [3])]) fails BadLayout.bad_site(:shared_cell("New", "Far"))
}

test "two rafts can't have the same name" {
  entries = [Entry { name: "Near" }, moored("Near", [5])]
  expect channel(entries) fails BadLayout.bad_site(:repeated_name("Near"))
}

test "every point has to be in the water" {
  point = each((500, 500), (-1, 1500), (12_000, 1500), (Int.min_value(), Int.max_value()))
  new = Entry { name: "New", at: [(500, 1500), point] }
  expect channel([new]) fails BadLayout.bad_site(:not_in_water("New"))
}

expect channel([]) fails BadLayout.wrong_count
expect channel(List.filled(101, Entry { name: "Near" })) fails BadLayout.wrong_count
expect channel([Entry { name: "West" }]) fails BadLayout.unknown_raft("West")
expect channel([moored("Near", [])]) fails BadLayout.bad_site(:no_points("Near"))

// Generated layouts, as a reader sees them.

// A release with a layout, in a random bay.
data Trial { survey: Survey, plan: Plan, entries: List<Entry> }

fn Trial.new(seed: Int) -> Trial {
  survey = random_survey(seed)
  Trial { survey, plan: random_plan(survey, :forward, seed), entries: random_layout(survey, seed) }
}

fn Trial.watch(self) -> Watched {
  var plan = copy @plan
  plan.course.layout = Layout.new(Bay.new(@survey), @entries)
  watch(@survey, plan)
}

// The trial with no wind, and with a random one.
fn Trial.calm_and_windy(seed: Int) -> [Trial; 2] {
  var windy = Trial.new(seed)
  windy.plan.course.wind = random_wind(windy.survey, seed)
  [Trial.new(seed), windy]
}

fn Trial.with_percent(self, raft: Int, percent: Percent) -> Trial {
  var trial = copy self
  trial.entries[raft].catch_percent = percent
  trial
}

test "a layout that catches everything is like editing the bay's file" (seed: Int) {
  var trial = Trial.new(seed)
  for edit entry in trial.entries { entry.catch_percent = 100 }
  var expected = watch(edited(trial.survey, trial.entries), trial.plan)
  for edit score in expected.table.ranking { score.reached = score.particles }
  expect trial.watch() == expected
}

test "the rules hold in any layout, and a raft is reached by all that it could catch" (seed: Int) {
  trial = each(Trial.calm_and_windy(seed))
  reached = List.filled_by(trial.entries.size, raft => {
    trial.with_percent(raft, 100).watch().score(trial.entries[raft].name).particles
  })

  (survey, watched) = (edited(trial.survey, trial.entries), trial.watch())
  check_tracks(survey, trial.plan, watched.days)
  check_table(survey, trial.plan, watched.last_day(), watched.table, reached)
}

// The tests of layouts would show little if few larvae were ever let by.
test "the random layouts have rafts that catch some larvae and let others by" {
  rankings = List.filled_by(60, seed => Trial.new(seed).watch().table.ranking)
  expect rankings.count(ranking => {
    ranking.any(score => 0 < score.particles < (score.reached else 0))
  }) >= 15
}

test "taking a raft away or lowering its percent costs no other raft a larva" (
  seed: Int,
  pick: u8,
  lower_to: Percent?,
) {
  trial = each(Trial.calm_and_windy(seed))
  raft = pick % trial.entries.size
  var weaker = trial.with_percent(raft, min(lower_to else 0, trial.entries[raft].catch_percent))
  if lower_to is none and trial.entries.size > 1 { _ = weaker.entries.remove(raft) }

  survey = edited(trial.survey, trial.entries)
  (before, after) = (trial.watch(), weaker.watch())
  for at, shown in before.last_day() {
    owner = site_in(survey, survey.rafts, square_at(survey, shown.0, shown.1))
    if shown.2 is :settled and owner != raft { expect after.last_day()[at] == shown }
  }
}

test "until it settles, a larva follows the same track in a layout as without one" (seed: Int) {
  trial = each(Trial.calm_and_windy(seed))
  (plain, tried) = (watch(trial.survey, trial.plan), trial.watch())
  for day in 0..min(plain.days.size, tried.days.size) {
    for at, shown in tried.days[day] {
      without = plain.days[day][at]
      expect shown.2 is :settled or without.2 is :settled or shown == without
    }
  }
}

test "reordering a layout changes nothing but the order of ties" (seed: Int) {
  trial = Trial.new(seed)
  (first, second) = (trial.watch(), Trial { ..trial, entries: trial.entries.reversed() }.watch())
  expect first.days == second.days
  expect first.table.links.all(link => second.table.links.has(link))
  expect first.table.ranking.all(score => second.score(score.name) == score)
}

test "a larva's luck doesn't depend on what else is released" (seed: Int) {
  trial = Trial.new(seed)
  sources = trial.plan.sources
  alone = Plan { ..trial.plan, sources: [sources[sources.size - 1]], particles_each: 1 }
  expect Trial { ..trial, plan: alone }.watch().last_day()[0]
    == trial.watch().last_day()[(sources.size - 1) * trial.plan.particles_each]
}

// Layouts in requests to the server. Most release 1,000 particles from each of the example's beds,
// with seed 1.

const heron = `{"name":"Heron"}`
const otter = `{"name":"Otter"}`
const tern = `{"name":"Tern"}`
const seal = `{"name":"Seal"}`
const in_herons_cell = `{"name":"New","at":[[7999,4499]]}`

test "the bay's own rafts, by name, give the study that no layout does" with scenarios {
  with_server(example_file, () => {
    plain = send("a", [request("release", 1, example_release)])
    named = send("a", [with_rafts([heron, otter, tern, seal])])
    expect named[..named.size - 1] == plain[..plain.size - 1]
    expect table_of(named).links == table_of(plain).links
    expect catches(table_of(named))
      == ["Otter 963/963", "Heron 778/778", "Tern 254/254", "Seal 121/121"]
    expect not plain[plain.size - 1].contains("reached")
  })
}

test "a raft that's moved in one call stays where it is in another" with scenarios {
  with_server(example_file, () => {
    move = with_rafts([heron, otter, tern, `{"name":"Seal","at":[[8750,4250]]}`])
    lines = send("a", [move, request("release", 2, example_release)])
    moved = for_call(1, lines)
    expect ranking(table_of(moved)) == ["Seal 917", "Otter 832", "Tern 314", "Heron 99"]
    expect (table_of(moved).counts.expired, table_of(moved).counts.at_sea) == (187, 651)
    expect ranking(table_of(for_call(2, lines)))
      == ["Otter 963", "Heron 778", "Tern 254", "Seal 121"]
  })
}

test "a new raft can take a left-out raft's cell, and the bay never hears of it" with scenarios {
  with_server(example_file, () => {
    lines = send("a", [with_rafts([in_herons_cell])])
    expect ranking(table_of(lines)) == ["New 1320"]
    expect links(table_of(lines))
      == ["Long Sand New 575", "Church Rocks New 568", "North Cove New 177"]

    expect send("a", [`{"type":"describe","call":1}`])[0]
      .ends_with(`"rafts":["Heron","Otter","Tern","Seal"]}`)
    expect send("a", [request("trace", 1, `"seed":1,"raft":"New","particles":1`)])
      == [`{"type":"refused","call":1,"reason":"there's no raft named New"}`]
  })
}

test "a bad layout is refused with the reason, and leaves its call's number free" with scenarios {
  with_server(example_file, () => {
    too_many = List.filled_by(101, id => "\{\"name\":\"{id}\",\"at\":[[{id},3250]]}").join(",")
    cases: List<(Text, Text)> = [
      ("", "a layout must have 1 to 100 rafts"),
      (too_many, "a layout must have 1 to 100 rafts"),
      ("{heron},{heron}", "Heron is listed twice"),
      (`{"name":"Nobody"}`, "there's no raft named Nobody"),
      (`{"name":"Dry","at":[[250,250]]}`, "Dry has a point that's on land or off the chart"),
      (`{"name":"Out","at":[[-1,3250]]}`, "Out has a point that's on land or off the chart"),
      (`{"name":"Heron","at":[]}`, "Heron needs at least one point"),
      ("{heron},{in_herons_cell}", "Heron and New are in the same cell"),
      (`{"name":"","at":[[250,3250]]}`, "rafts[0].name"),
      ("\{\"name\":\"{"é".repeat(33)}\",\"at\":[[250,3250]]}", "rafts[0].name"),
      (catching("Heron", 101), "rafts[0].catch_percent"),
      (catching("Heron", -1), "rafts[0].catch_percent"),
      (`{"name":"Heron","catch_percent":0.5}`, "rafts[0].catch_percent"),
      (`{"name":"Heron","depth":3}`, "depth"),
    ]

    for (rafts, reason) in cases {
      replies = send("a", [with_rafts([rafts]), credit(1, 1)])
      expect reason_in(replies).contains(reason)
    }

    trace = request("trace", 1, "\"seed\":1,\"raft\":\"Heron\",\"particles\":1,\"rafts\":[{heron}]")
    expect types(send("a", [trace])) == "refused"
    expect types(send("a", [with_rafts([heron], small_release)])) == "started"
  })
}

test "a layout's refusal gives a name just as it was sent" with scenarios {
  with_server(() => {
    name = each("Near", "a \"b\"\t\\ é")
    (at, fault) = each(
      ("[]", "needs at least one point"),
      ("[[0,0]]", "has a point that's on land or off the chart"),
    )
    raft = "\{\"name\":{json.quote(name)},\"at\":{at}}"
    expect reason_in(send("a", [with_rafts([raft])])) == "{name} {fault}"
    expect reason_in(send("a", [with_rafts([raft, raft])])) == "{name} is listed twice"

    over_far = "\{\"name\":{json.quote(name)},\"at\":[[8500,1500]]}"
    expect reason_in(send("a", [with_rafts([`{"name":"Far"}`, over_far])]))
      == "Far and {name} are in the same cell"
  })
}

test "a raft whose points are null lies where the bay has it" with scenarios {
  with_server(() => {
    fields = small_release + `,"credit":99`
    by_name = send("a", [with_rafts([`{"name":"Far"}`], fields)])
    expect types(by_name).ends_with("table")
    expect send("a", [with_rafts([`{"name":"Far","at":null}`], fields)]) == by_name
  })
}

test "a larva that's let by is never taken, however long it stays" with scenarios {
  with_server(pond_file(), () => {
    lines = send("a", [with_rafts([catching("Raft", 30)])])
    [_, first, second] = daily_counts(lines) else panic("expected days 0 to 2")
    expect 242 <= first.settled <= 358
    expect second == Counts { settled: first.settled, expired: 1000 - first.settled }
    expect lines[lines.size - 1].ends_with(
      "\"ranking\":[\{\"name\":\"Raft\",\"particles\":{first.settled},\"reached\":1000}]}"
    )
  })
}

// Returns the numbers of the example's particles that were shown settled in Otter's cell.
fn settled_on_otter(lines: [Text]) -> Set<Int> {
  var numbers = Set<Int>()
  for day in daily_particles(lines) {
    for number, (east, north, state) in day {
      if state is :settled and (east / 500, north / 500) == (21, 4) { numbers.add(number) }
    }
  }

  numbers
}

test "a raft's chances don't depend on the layout's order, or on another's percent" with scenarios {
  set_time_limit(120s)
  with_server(example_file, () => {
    halves = send("a", [with_rafts([catching("Heron", 50), catching("Otter", 50)])])
    [first, second] =
      table_of(halves).ranking.sorted_by(score => score.name[..]) else panic("expected two rafts")
    expect first.name == "Heron" and 455 <= first.particles <= 594
    expect second.name == "Otter" and 497 <= second.particles <= 638
    expect first.reached is some(reached) and 1002 <= reached <= 1096
    expect second.reached is some(reached) and 1099 <= reached <= 1171
    expect send("a", [with_rafts([catching("Otter", 50), catching("Heron", 50)])]) == halves

    lowered = send("a", [with_rafts([catching("Heron", 25), catching("Otter", 50)])])
    expect settled_on_otter(halves).size == second.particles
    expect settled_on_otter(lowered).has_all(settled_on_otter(halves))
  })
}

test "rafts that only watch are ranked by the larvae that reach them" with scenarios {
  with_server(example_file, () => {
    trial = `{"name":"Trial","at":[[8750,4250]],"catch_percent":0}`
    watchers = ["Heron", "Otter", "Tern", "Seal"].map(name => catching(name, 0)).join(",")
    lines = send("a", [with_rafts([watchers, trial])])
    expect table_of(lines).counts == Counts { expired: 2122, at_sea: 878 }
    expect table_of(lines).links == []
    expect catches(table_of(lines))
      == ["Trial 0/1639", "Heron 0/1320", "Otter 0/1297", "Tern 0/397", "Seal 0/168"]

    too_young = send("a", [with_rafts([watchers, trial], example_release + `,"days":13`)])
    expect catches(table_of(too_young))
      == ["Heron 0/0", "Otter 0/0", "Tern 0/0", "Seal 0/0", "Trial 0/0"]
  })
}

test "a raft that only watches hides nothing from another" with scenarios {
  with_server(example_file, () => {
    lines = send("a", [with_rafts([catching("Heron", 0), catching("Otter", 100)])])
    expect catches(table_of(lines)) == ["Otter 1297/1297", "Heron 0/778"]
    expect ranking(table_of(send("a", [with_rafts([heron, otter])]))) == ["Otter 973", "Heron 778"]
  })
}

test "a larva that's let by at the oldest age has reached the raft, and expires" with scenarios {
  with_server(pond_file().replace(`"from":24`, `"from":48`), () => {
    lines = send("a", [with_rafts([catching("Raft", 0)])])
    expect catches(table_of(lines)) == ["Raft 0/1000"]
      and table_of(lines).counts == Counts { expired: 1000 }
  })
}
