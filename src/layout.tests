import random
import ./bay { Survey }
import ./random_bays { edited, random_layout, random_survey, random_wind, site_in, square_at }
import ./reader { Watched, check_table, check_tracks, random_plan, watch }
import ./samples { strait }
import ./study { Plan }

// A raft in the strait's channel, with a point in each of these columns.
fn moored(name: Name, columns: [Int]) -> Entry {
  Entry { name, at: columns.map(column => (column * 1000 + 500, 1500)) }
}

// Draws the channel from the west, with the id of the raft in each cell.
fn channel(entries: [Entry]) -> Text {
  bay = strait()
  layout = Layout.new(bay, entries)
  marks = List.filled_by(12, column => {
    if layout.covering(bay, Cell { column, row: 1 }) is some(id) { "{id}" } else { "." }
  })

  marks.join("")
}

test "a layout has its own rafts and no others" {
  expect channel([Entry { name: "Far" }, Entry { name: "Near" }]) == "..1.....0..."
  expect channel([Entry { name: "Far" }]) == "........0..."
  expect channel([moored("New", [4, 5, 4]), Entry { name: "Near" }]) == "..1.00......"
}

test "a raft may lie over a bed, or where one that was left out or moved used to be" {
  expect channel([moored("New", [0, 2])]) == "0.0........."
  expect channel([moored("Near", [8]), moored("Far", [2])]) == "..1.....0..."
  expect channel([moored("New", [2]), moored("Near", [3])]) == "..01........"
}

test "two rafts can't share a cell, whichever is listed first" {
  (near, new) = (Entry { name: "Near" }, moored("New", [3, 2]))
  expect channel([near, new]) fails BadLayout.shared_cell("Near", "New")
  expect channel([new, near]) fails BadLayout.shared_cell("Near", "New")
  expect channel([new, moored("Far", [3])]) fails BadLayout.shared_cell("New", "Far")
}

test "every point has to be in the water" {
  point = each((500, 500), (-1, 1500), (12_000, 1500), (Int.min_value(), Int.max_value()))
  expect channel([Entry { name: "New", at: [(500, 1500), point] }]) fails BadLayout.not_in_water(
    "New"
  )
}

expect channel([]) fails BadLayout.wrong_count
expect channel(List.filled(101, Entry { name: "Near" })) fails BadLayout.wrong_count
expect channel([Entry { name: "Near" }, moored("Near", [5])]) fails BadLayout.repeated_name("Near")
expect channel([Entry { name: "West" }]) fails BadLayout.unknown_raft("West")
expect channel([moored("Near", [])]) fails BadLayout.no_points("Near")

test "a raft catches its share of larvae, whatever another raft did with them" {
  percent = each(0, 1, 30, 99, 100)
  (first_name, second_name) = each(("a", "b"), ("ab", "ba"), ("a", "a\0"))
  first = Raft { name: first_name, catch_percent: 50 }
  second = Raft { name: second_name, catch_percent: percent }
  var rng = random.new(1)
  lucks = List.filled_by(40_000, _ => rng.next())
  was_caught = each(false, true)
  group = lucks.filter(luck => first.catches(luck) == was_caught)

  // Each count is within four standard deviations of its mean.
  expect (group.size - 20_000).abs() <= 400
  chance = F64(percent) / 100.0
  mean = F64(group.size) * chance
  caught = F64(group.count(luck => second.catches(luck)))
  expect (caught - mean).abs() <= 4.0 * (mean * (1.0 - chance)).sqrt()
}

// Generated layouts, as a reader sees them.

// A release with a layout, in a random bay.
data Trial { survey: Survey, plan: Plan, entries: List<Entry> }

fn Trial.new(seed: Int) -> Trial {
  survey = random_survey(seed)
  Trial { survey, plan: random_plan(survey, :forward, seed), entries: random_layout(survey, seed) }
}

fn Trial.watch(self) -> Watched {
  var plan = copy @plan
  plan.course.layout = Layout.new(Bay.new(@survey), @entries)
  watch(@survey, plan)
}

// The trial with no wind, and with a random one.
fn Trial.calm_and_windy(seed: Int) -> [Trial; 2] {
  var windy = Trial.new(seed)
  windy.plan.course.wind = random_wind(windy.survey, seed)
  [Trial.new(seed), windy]
}

fn Trial.with_percent(self, raft: Int, percent: Percent) -> Trial {
  var trial = copy self
  trial.entries[raft].catch_percent = percent
  trial
}

test "a layout that catches everything is like editing the bay's file" (seed: Int) {
  var trial = Trial.new(seed)
  for edit entry in trial.entries { entry.catch_percent = 100 }
  var expected = watch(edited(trial.survey, trial.entries), trial.plan)
  for edit score in expected.table.ranking { score.reached = score.particles }
  expect trial.watch() == expected
}

test "the rules hold in any layout, and a raft is reached by all that it could catch" (seed: Int) {
  trial = each(Trial.calm_and_windy(seed))
  reached = List.filled_by(trial.entries.size, raft => {
    trial.with_percent(raft, 100).watch().score(trial.entries[raft].name).particles
  })

  (survey, watched) = (edited(trial.survey, trial.entries), trial.watch())
  check_tracks(survey, trial.plan, watched.days)
  check_table(survey, trial.plan, watched.last_day(), watched.table, reached)
}

// The tests of layouts would show little if few larvae were ever let by.
test "the random layouts have rafts that catch some larvae and let others by" {
  rankings = List.filled_by(60, seed => Trial.new(seed).watch().table.ranking)
  expect rankings.count(ranking => {
    ranking.any(score => 0 < score.particles < (score.reached else 0))
  }) >= 15
}

test "taking a raft away or lowering its percent costs no other raft a larva" (
  seed: Int,
  pick: u8,
  lower_to: Percent?,
) {
  trial = each(Trial.calm_and_windy(seed))
  raft = pick % trial.entries.size
  var weaker = trial.with_percent(raft, min(lower_to else 0, trial.entries[raft].catch_percent))
  if lower_to is none and trial.entries.size > 1 { _ = weaker.entries.remove(raft) }

  survey = edited(trial.survey, trial.entries)
  (before, after) = (trial.watch(), weaker.watch())
  for at, shown in before.last_day() {
    owner = site_in(survey, survey.rafts, square_at(survey, shown.0, shown.1))
    if shown.2 is :settled and owner != raft { expect after.last_day()[at] == shown }
  }
}

test "until it settles, a larva follows the same track in a layout as without one" (seed: Int) {
  trial = each(Trial.calm_and_windy(seed))
  (plain, tried) = (watch(trial.survey, trial.plan), trial.watch())
  for day in 0..min(plain.days.size, tried.days.size) {
    for at, shown in tried.days[day] {
      without = plain.days[day][at]
      expect shown.2 is :settled or without.2 is :settled or shown == without
    }
  }
}

test "reordering a layout changes nothing but the order of ties" (seed: Int) {
  trial = Trial.new(seed)
  (first, second) = (trial.watch(), Trial { ..trial, entries: trial.entries.reversed() }.watch())
  expect first.days == second.days
  expect first.table.links.all(link => second.table.links.has(link))
  expect first.table.ranking.all(score => second.score(score.name) == score)
}

test "a larva's luck doesn't depend on what else is released" (seed: Int) {
  trial = Trial.new(seed)
  sources = trial.plan.sources
  alone = Plan { ..trial.plan, sources: [sources[sources.size - 1]], particles_each: 1 }
  expect Trial { ..trial, plan: alone }.watch().last_day()[0]
    == trial.watch().last_day()[(sources.size - 1) * trial.plan.particles_each]
}
