// What must always be true of a particle. The server runs none of this.
part of particle

pub spec fn Particle.is_lawful(self, bay: Bay, course: Course) -> Bool {
  @came_by_water(bay, course)
    and @has_earned_its_fate(bay, course)
    and @kept_to_its_free_track(bay, course.flow(bay), course.direction, course.start_seconds)
    and @stopped_when_due(bay, course)
    and @knows_what_it_reached(bay, course)
}

// The particle got from its source to where it is by one move for each step of its age, and none of
// those moves crossed land or skipped a cell.
pub spec fn Particle.came_by_water(self, bay: Bay, course: Course) -> Bool {
  sources = bay.sources(course.direction).all
  @track.size >= 1
    and (@track.size - 1) * course.step_ms(bay) == @age_ms
    and @source < sources.size
    and sources[@source].cells.has(@track[0].cell())
    and @track[@track.size - 1] == @position
    and every at in 1..@track.size { bay.chart.is_one_move(@track[at - 1], @track[at]) }
}

// The particle isn't on land, and its place and age bear out its fate.
pub spec fn Particle.has_earned_its_fate(self, bay: Bay, course: Course) -> Bool {
  cell = @position.cell()
  (youngest, oldest) = (bay.settling_ages.from * hour_ms, bay.settling_ages.until * hour_ms)
  match @fate {
    :drifting => bay.chart.is_water(cell) and @age_ms < oldest
    :settled(site) => bay.chart.is_water(cell)
      and course.is_in_target(bay, site, cell)
      and youngest <= @age_ms <= oldest
    :expired => bay.chart.is_water(cell) and @age_ms >= oldest
    :at_sea => not bay.chart.has(cell)
  }
}

// A particle reaches a site when it ends a step in one of its cells, at an age to settle.
spec fn reaches(bay: Bay, course: Course, site: Int, position: Point, age_ms: Int) -> Bool {
  bay.settling_ages.from * hour_ms <= age_ms <= bay.settling_ages.until * hour_ms
    and course.is_in_target(bay, site, position.cell())
}

// A particle that ends a step here is on the chart, isn't too old, and isn't caught.
spec fn drifts_on(bay: Bay, course: Course, luck: u64, position: Point, age_ms: Int) -> Bool {
  bay.chart.has(position.cell())
    and age_ms < bay.settling_ages.until * hour_ms
    and is_uncaught(bay, course, luck, position, age_ms)
}

spec fn is_uncaught(bay: Bay, course: Course, luck: u64, position: Point, age_ms: Int) -> Bool {
  every site: SiteId {
    not (reaches(bay, course, site, position, age_ms) and course.catches(bay, site, luck))
  }
}

// The particle went on after each step but its last. It has settled just if it was caught there.
// No two sites share a cell, so one of the right age never misses a site that would catch it.
spec fn Particle.stopped_when_due(self, bay: Bay, course: Course) -> Bool {
  (every at in 1..@track.size - 1 {
    drifts_on(bay, course, @luck, @track[at], at * course.step_ms(bay))
  })
    and if @track.size <= 1 {
      @fate is :drifting
    } else if @fate is :settled(site) {
      reaches(bay, course, site, @position, @age_ms) and course.catches(bay, site, @luck)
    } else {
      is_uncaught(bay, course, @luck, @position, @age_ms)
    }
}

// `has_reached` is true of just the sites that the particle reached at the end of some step.
spec fn Particle.knows_what_it_reached(self, bay: Bay, course: Course) -> Bool {
  every site: SiteId {
    @has_reached(site) == any at in 1..@track.size {
      reaches(bay, course, site, @track[at], at * course.step_ms(bay))
    }
  }
}

// A particle that nothing ever stops. This is all that decides where it goes next, besides the bay,
// the wind and the time.
pub data FreeParticle { position: Point, rng: Rng }

// The particle's track is the start of the one that it would have if nothing ever stopped it. No
// layout has any part in that.
spec fn Particle.kept_to_its_free_track(
  self,
  bay: Bay,
  flow: Flow,
  direction: Direction,
  start_seconds: Int,
) -> Bool {
  (every at, point in @track {
    free_after(bay, flow, direction, start_seconds, @released, at) is some(free)
      and free.position == point
  })
    and free_after(bay, flow, direction, start_seconds, @released, @track.size - 1) is some(latest)
    and latest.rng == @rng
}

spec fn free_after(
  bay: Bay,
  flow: Flow,
  direction: Direction,
  start_seconds: Int,
  released: FreeParticle,
  steps: Int,
) -> FreeParticle? {
  if steps <= 0 { return released }
  before = try free_after(bay, flow, direction, start_seconds, released, steps - 1)
  age_ms = (steps - 1) * flow.step_ms
  now = start_seconds * 1000 + direction.sign * age_ms
  if age_ms > Int.max_value() or not Int.min_value() <= now <= Int.max_value() { return none }
  if not flow.suits(bay.chart, bay.tide) { return none }
  before.next(bay, flow, direction, now, age_ms)
}

// The model of a move, which `Particle.step` is proved to match. It can't see a layout or a fate,
// and that's what shows that neither changes a track. Don't have `Particle.step` call it, since one
// slip would then change both.
//
// To a claim, this is none if the move wouldn't return.
fn FreeParticle.next(
  self,
  bay: Bay,
  flow: Flow,
  direction: Direction,
  now: Int,
  age_ms: Int,
) -> FreeParticle? {
  proved require flow.suits(bay.chart, bay.tide)

  var rng = copy @rng
  water = flow.shift(bay.chart, bay.tide, @position, now, age_ms, direction, edit rng)
  shift = with_slide(bay.chart, flow, direction, @position, age_ms, water)
  FreeParticle { position: bay.chart.carry(@position, shift), rng }
}
