// One larva, and what becomes of it. proofs/lawful has the rules that it's proved to keep.
part proofs/lawful, proofs/twins, proofs/wind

import bitset { BitSet }
import random { Rng }
import ./bay { Bay }
import ./chart { Cell, Point, Shift, units_per_cell }
import ./course { Course }
import ./flow { Direction, Flow }
import ./shore { with_slide }
import ./sites { SiteId }
import ./wind { units_at }

const hour_ms = 3_600_000
pub const day_ms = 24 * hour_ms

pub type Fate = drifting | settled(SiteId) | expired | at_sea

// Going backward, a particle starts at a raft and settles on a bed. Its age is then how long ago it
// was there, which is the age at which a larva from that bed would have reached the raft.
//
// Each particle has its own generator, so its track doesn't depend on when any other is moved.
// `luck` decides which of a layout's rafts would catch it, and `let_by` has those that it has
// reached and that didn't. `track` has where it was released, and where it was after each step.
// `released` is where it began, with its generator as it was then.
pub type Particle {
  pub readonly source: SiteId,
  pub readonly luck: u64,
  pub readonly position: Point,
  pub readonly age_ms: Int = 0,
  pub readonly fate: Fate = :drifting,
  pub readonly track: ProofOnly<List<Point>>,
  pub readonly released: ProofOnly<FreeParticle>,
  let_by: BitSet = BitSet.new(),
  rng: Rng,
}

// Releases a particle anywhere in its source's cells, with equal chance.
pub fn Particle.new(bay: Bay, course: Course, source: SiteId, take rng: Rng) -> Particle {
  require source < bay.sources(course.direction).all.size
  claim result.is_lawful(bay, course)
  claim result.source == source and result.fate == :drifting and result.age_ms == 0
  claim bay.sources(course.direction).all[source].cells.has(result.position.cell())

  // This is drawn from a copy of the generator, so that it takes nothing from the track's numbers.
  var spare = copy rng
  luck = spare.next()

  cells = bay.sources(course.direction).all[source].cells
  cell = cells[rng.below(cells.size)]
  position = Point {
    x: cell.column * units_per_cell + rng.below(units_per_cell),
    y: cell.row * units_per_cell + rng.below(units_per_cell),
  }

  spec free = FreeParticle { position, rng }
  Particle {
    source,
    luck,
    position,
    track: proof_only([position]),
    released: proof_only(free),
    rng,
  }
}

pub fn Particle.drift_for_a_day(edit self, bay: Bay, course: Course) {
  proved require @is_lawful(bay, course)
  claim @is_lawful(bay, course) and @source == old @source
  claim @luck == old @luck and @released == old @released
  claim (old @track).is_prefix_of(@track)
  claim @age_ms <= old @age_ms + day_ms
  claim if @fate is :drifting { @age_ms == old @age_ms + day_ms }

  // A fate is final.
  claim if old @fate is not :drifting { identical(self, old self) }

  flow = course.flow(bay)
  step_ms = flow.step_ms
  prove day_ms / step_ms * step_ms == day_ms
  for steps in 0..day_ms / step_ms {
    invariant @age_ms == old @age_ms + steps * step_ms

    if @fate is not :drifting { return }
    @step(bay, course, flow)
  }
}

// This is the only function that moves a particle.
fn Particle.step(edit self, bay: Bay, course: Course, flow: Flow) {
  proved require @is_lawful(bay, course) and @fate is :drifting and flow == course.flow(bay)
  claim bay.chart.is_one_move(old @position, @position) and @track == old @track + [@position]
  claim @is_lawful(bay, course) and @source == old @source
  claim @luck == old @luck and @released == old @released
  claim @age_ms == old @age_ms + course.step_ms(bay)

  now = course.start_seconds * 1000 + course.direction.sign * @age_ms
  water = flow.shift(bay.chart, bay.tide, @position, now, @age_ms, course.direction, edit @rng)
  shift = with_slide(bay.chart, flow, course.direction, @position, @age_ms, water)
  @position = bay.chart.carry(@position, shift)
  @track = proof_only(@track + [@position])
  @age_ms += flow.step_ms

  // That's the move that `FreeParticle.next` makes.
  prove @kept_to_its_free_track(bay, flow, course.direction, course.start_seconds)

  @fate = fate_if_uncaught(bay, @position, @age_ms)
  if site_reached(bay, course, @position, @age_ms) is some(site) { @meet(bay, course, site) }
}

// The site catches the particle, even at the oldest age, or else lets it by. Few steps need this,
// and written inside `step` it slows them all.
fn Particle.meet(edit self, bay: Bay, course: Course, site: SiteId) {
  if course.catches(bay, site, @luck) { @fate = :settled(site) } else { @let_by.add(site) }
}

// Returns the site that a particle reaches by ending a step here, at this age.
fn site_reached(bay: Bay, course: Course, position: Point, age_ms: Int) -> SiteId? {
  ages = bay.settling_ages
  can_settle = ages.from * hour_ms <= age_ms <= ages.until * hour_ms
  if can_settle { course.target_at(bay, position.cell()) } else { none }
}

fn fate_if_uncaught(bay: Bay, position: Point, age_ms: Int) -> Fate {
  if not bay.chart.has(position.cell()) { return :at_sea }
  if age_ms >= bay.settling_ages.until * hour_ms { :expired } else { :drifting }
}

pub fn Particle.has_reached(self, site: SiteId) -> Bool {
  @fate == :settled(site) or @let_by.has(site)
}
