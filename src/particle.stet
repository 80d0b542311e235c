// One larva, and the rules for what becomes of it.
part proofs/particle, proofs/wind

import bitset { BitSet }
import random { Rng }
import ./bay { Bay }
import ./chart { Cell, Point, Shift, units_per_cell }
import ./course { Course }
import ./flow { Direction, Flow }
import ./shore { with_slide }
import ./sites { SiteId }
import ./wind { units_at }

const hour_ms = 3_600_000
pub const day_ms = 24 * hour_ms

pub type Fate = drifting | settled(SiteId) | expired | at_sea

// All that decides where a particle drifts next, besides the bay, the wind and the time.
pub data Drift { position: Point, rng: Rng }

// Going backward, a particle starts at a raft and settles on a bed. Its age is then how long ago it
// was there, which is the age at which a larva from that bed would have reached the raft.
//
// Each particle has its own generator, so its track doesn't depend on when any other is moved.
// `luck` decides which of a layout's rafts would catch it, and `reached` has those that it has
// reached. `track` has where it was released, and where it was after each step. `released` is how
// it began to drift.
pub type Particle {
  pub readonly source: SiteId,
  pub readonly luck: u64,
  pub readonly position: Point,
  pub readonly age_ms: Int = 0,
  pub readonly fate: Fate = :drifting,
  pub readonly reached: BitSet = BitSet.new(),
  pub readonly track: ProofOnly<List<Point>>,
  pub readonly released: ProofOnly<Drift>,
  rng: Rng,
}

pub spec fn Particle.is_lawful(self, bay: Bay, course: Course) -> Bool {
  @came_by_water(bay, course)
    and @has_earned_its_fate(bay, course)
    and @drifted_freely(bay, course.flow(bay), course.direction, course.start_seconds)
    and @stopped_when_due(bay, course)
    and @knows_what_it_reached(bay, course)
}

// The particle got from its source to where it is by one move for each step of its age, and none of
// those moves crossed land or skipped a cell.
pub spec fn Particle.came_by_water(self, bay: Bay, course: Course) -> Bool {
  sources = bay.sources(course.direction).all
  @track.size >= 1
    and (@track.size - 1) * course.step_ms(bay) == @age_ms
    and @source < sources.size
    and sources[@source].cells.has(@track[0].cell())
    and @track[@track.size - 1] == @position
    and every at in 1..@track.size { bay.chart.is_one_move(@track[at - 1], @track[at]) }
}

// The particle isn't on land, and its place and age bear out its fate.
pub spec fn Particle.has_earned_its_fate(self, bay: Bay, course: Course) -> Bool {
  cell = @position.cell()
  (youngest, oldest) = (bay.settling_ages.from * hour_ms, bay.settling_ages.until * hour_ms)
  match @fate {
    :drifting => bay.chart.is_water(cell) and @age_ms < oldest
    :settled(site) => bay.chart.is_water(cell)
      and course.is_in_target(bay, site, cell)
      and youngest <= @age_ms <= oldest
    :expired => bay.chart.is_water(cell) and @age_ms >= oldest
    :at_sea => not bay.chart.has(cell)
  }
}

// The particle's track is the start of the one that it would have if nothing ever stopped it. No
// layout has any part in that.
spec fn Particle.drifted_freely(
  self,
  bay: Bay,
  flow: Flow,
  direction: Direction,
  start_seconds: Int,
) -> Bool {
  (every at, point in @track {
    drift_after(bay, flow, direction, start_seconds, @released, at) is some(drift)
      and drift.position == point
  })
    and drift_after(bay, flow, direction, start_seconds, @released, @track.size - 1) is some(latest)
    and latest.rng == @rng
}

spec fn drift_after(
  bay: Bay,
  flow: Flow,
  direction: Direction,
  start_seconds: Int,
  released: Drift,
  steps: Int,
) -> Drift? {
  if steps <= 0 { return released }
  before = try drift_after(bay, flow, direction, start_seconds, released, steps - 1)
  age_ms = (steps - 1) * flow.step_ms
  now = start_seconds * 1000 + direction.sign * age_ms
  if age_ms > Int.max_value() or not Int.min_value() <= now <= Int.max_value() { return none }
  if not flow.suits(bay.chart, bay.tide) { return none }
  before.next(bay, flow, direction, now, age_ms)
}

// To a claim, this is none if the step wouldn't return.
fn Drift.next(self, bay: Bay, flow: Flow, direction: Direction, now: Int, age_ms: Int) -> Drift? {
  proved require flow.suits(bay.chart, bay.tide)

  var rng = copy @rng
  water = flow.shift(bay.chart, bay.tide, @position, now, age_ms, direction, edit rng)
  shift = with_slide(bay.chart, flow, direction, @position, age_ms, water)
  Drift { position: bay.chart.carry(@position, shift), rng }
}

// A particle reaches a site when it ends a step in one of its cells, at an age to settle.
spec fn reaches(bay: Bay, course: Course, site: Int, position: Point, age_ms: Int) -> Bool {
  bay.settling_ages.from * hour_ms <= age_ms <= bay.settling_ages.until * hour_ms
    and course.is_in_target(bay, site, position.cell())
}

// A particle that ends a step here is on the chart, isn't too old, and isn't caught.
spec fn drifts_on(bay: Bay, course: Course, luck: u64, position: Point, age_ms: Int) -> Bool {
  bay.chart.has(position.cell())
    and age_ms < bay.settling_ages.until * hour_ms
    and is_uncaught(bay, course, luck, position, age_ms)
}

spec fn is_uncaught(bay: Bay, course: Course, luck: u64, position: Point, age_ms: Int) -> Bool {
  every site: SiteId {
    not (reaches(bay, course, site, position, age_ms) and course.catches(site, luck))
  }
}

// The particle went on after each step but its last. It has settled just if it was caught there.
spec fn Particle.stopped_when_due(self, bay: Bay, course: Course) -> Bool {
  (every at in 1..@track.size - 1 {
    drifts_on(bay, course, @luck, @track[at], at * course.step_ms(bay))
  })
    and if @track.size <= 1 {
      @fate is :drifting
    } else if @fate is :settled(site) {
      reaches(bay, course, site, @position, @age_ms) and course.catches(site, @luck)
    } else {
      is_uncaught(bay, course, @luck, @position, @age_ms)
    }
}

// In a layout, `reached` has just the rafts that the particle reached at the end of some step.
spec fn Particle.knows_what_it_reached(self, bay: Bay, course: Course) -> Bool {
  course.layout is none or every site: SiteId {
    @reached.has(site) == any at in 1..@track.size {
      reaches(bay, course, site, @track[at], at * course.step_ms(bay))
    }
  }
}

// Releases a particle anywhere in its source's cells, with equal chance.
pub fn Particle.new(bay: Bay, course: Course, source: SiteId, take rng: Rng) -> Particle {
  require source < bay.sources(course.direction).all.size
  claim result.is_lawful(bay, course)
  claim result.source == source and result.fate == :drifting and result.age_ms == 0
  claim bay.sources(course.direction).all[source].cells.has(result.position.cell())

  // This is drawn from a copy of the generator, so that it takes nothing from the track's numbers.
  var spare = copy rng
  luck = spare.next()

  cells = bay.sources(course.direction).all[source].cells
  cell = cells[rng.below(cells.size)]
  position = Point {
    x: cell.column * units_per_cell + rng.below(units_per_cell),
    y: cell.row * units_per_cell + rng.below(units_per_cell),
  }

  spec drift = Drift { position, rng }
  Particle {
    source,
    luck,
    position,
    track: proof_only([position]),
    released: proof_only(drift),
    rng,
  }
}

pub fn Particle.drift_for_a_day(edit self, bay: Bay, course: Course) {
  proved require @is_lawful(bay, course)
  claim @is_lawful(bay, course) and @source == old @source
  claim @luck == old @luck and @released == old @released
  claim (old @track).is_prefix_of(@track)
  claim @age_ms <= old @age_ms + day_ms
  claim if @fate is :drifting { @age_ms == old @age_ms + day_ms }

  // A fate is final.
  claim if old @fate is not :drifting { identical(self, old self) }

  flow = course.flow(bay)
  step_ms = flow.step_ms
  prove day_ms / step_ms * step_ms == day_ms
  for steps in 0..day_ms / step_ms {
    invariant @age_ms == old @age_ms + steps * step_ms

    if @fate is not :drifting { return }
    @step(bay, course, flow)
  }
}

// This is the only function that moves a particle.
fn Particle.step(edit self, bay: Bay, course: Course, flow: Flow) {
  proved require @is_lawful(bay, course) and @fate is :drifting and flow == course.flow(bay)
  claim bay.chart.is_one_move(old @position, @position) and @track == old @track + [@position]
  claim @is_lawful(bay, course) and @source == old @source
  claim @luck == old @luck and @released == old @released
  claim @age_ms == old @age_ms + course.step_ms(bay)

  // A particle of the right age doesn't miss a site that it has reached, unless that's a raft
  // which lets it by.
  claim every id: SiteId {
    if course.is_in_target(bay, id, @position.cell())
        and course.catches(id, @luck)
        and bay.settling_ages.from * hour_ms <= @age_ms <= bay.settling_ages.until * hour_ms {
      @fate == :settled(id)
    }
  }

  now = course.start_seconds * 1000 + course.direction.sign * @age_ms
  water = flow.shift(bay.chart, bay.tide, @position, now, @age_ms, course.direction, edit @rng)
  shift = with_slide(bay.chart, flow, course.direction, @position, @age_ms, water)
  @position = bay.chart.carry(@position, shift)
  @track = proof_only(@track + [@position])
  @age_ms += flow.step_ms

  site = site_reached(bay, course, @position, @age_ms)
  if site is some(id) and course.layout is not none { @reached.add(id) }
  @fate = if site is some(id) and course.catches(id, @luck) {
    :settled(id)
  } else {
    fate_if_uncaught(bay, @position, @age_ms)
  }
}

// Returns the site that a particle reaches by ending a step here, at this age.
fn site_reached(bay: Bay, course: Course, position: Point, age_ms: Int) -> SiteId? {
  ages = bay.settling_ages
  can_settle = ages.from * hour_ms <= age_ms <= ages.until * hour_ms
  if can_settle { course.target_at(bay, position.cell()) } else { none }
}

fn fate_if_uncaught(bay: Bay, position: Point, age_ms: Int) -> Fate {
  if not bay.chart.has(position.cell()) { return :at_sea }
  if age_ms >= bay.settling_ages.until * hour_ms { :expired } else { :drifting }
}
