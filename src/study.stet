// A study: the particles of one call, which are moved a batch at a time so that other work can run
// in between. Nothing here reads a clock or shares state, so what a study reports depends only on
// its bay and its plan.
part proofs/study, proofs/layouts

import json { Json }
import random
import ./bay { Bay, max_days }
import ./chart { Chart, units_per_cell }
import ./connections { Table, are_links_of, is_ranking_of }
import ./counts { Counts }
import ./course { Course }
import ./layout { Entry }
import ./particle {
  Particle, are_twins, day_ms, catches_no_more, twin_is_caught_too, twins_keep_together,
}
import ./sites { SiteId }
import ./step { StepMs }

pub const max_particles = 100_000

// A batch takes a few milliseconds, and fits in a line of about 30 KB.
const max_batch_steps = 100_000
const max_batch_size = 1000

pub type ParticleCount = Int where 1 <= it <= max_particles
pub type Day = Int where 0 <= it <= max_days

pub data Plan {
  course: Course,
  seed: Int,
  sources: List<SiteId>,
  particles_each: ParticleCount,
  last_day: Day,
}

pub fn Plan.particle_count(self) -> Int { @sources.size * @particles_each }

pub type State = drifting | settled | expired | at_sea

// A particle's meters east and north, and its state.
pub type Sighting = (Int, Int, State)

// The state is the particle's fate, and the meters are its position, rounded down.
pub spec fn shows(shown: Sighting, chart: Chart, particle: Particle) -> Bool {
  (east, north, state) = shown
  east * units_per_cell <= particle.position.x * chart.cell_meters < (east + 1) * units_per_cell
    and north * units_per_cell <= particle.position.y * chart.cell_meters
    and particle.position.y * chart.cell_meters < (north + 1) * units_per_cell
    and (state is :drifting) == (particle.fate is :drifting)
    and (state is :settled) == (particle.fate is :settled(_))
    and (state is :expired) == (particle.fate is :expired)
    and (state is :at_sea) == (particle.fate is :at_sea)
}

pub spec fn is_settled_on(shown: Sighting, bay: Bay, course: Course, site: Int) -> Bool {
  shown.2 is :settled and course.is_in_target(bay, site, bay.chart.cell_at_meters(shown.0, shown.1))
}

pub spec fn are_counted(day: [Sighting], counts: Counts) -> Bool {
  counts.drifting == day.count(shown => shown.2 is :drifting)
    and counts.settled == day.count(shown => shown.2 is :settled)
    and counts.expired == day.count(shown => shown.2 is :expired)
    and counts.at_sea == day.count(shown => shown.2 is :at_sea)
}

// Some of the particles at the end of a day, from the one numbered `first`. Day 0 is the release.
pub data Positions is Json { day: Int, first: Int, particles: List<Sighting> }

pub data DayEnd is Json { day: Int, counts: Counts }

pub type Update = positions(Positions) | day(DayEnd) | table(Table)

// The first `moved` particles have got to the end of `day`, and the rest are a day behind. `shown`
// is what has been reported of them: for `day` so far, or once the study is over, for its last day.
pub type Study {
  pub readonly bay: Frozen<Bay>,
  pub readonly plan: Plan,
  pub readonly particles: List<Particle>,
  pub readonly day: Size = 0,
  pub readonly moved: Size = 0,
  pub readonly is_over: Bool = false,
  pub readonly shown: ProofOnly<List<Sighting>> = proof_only([]),
}
  claim @particles.size == @plan.particle_count() and @moved <= @particles.size
  claim every particle in @particles { particle.is_lawful(@bay.value, @plan.course) }

  // Each source has an equal run of particles, in the plan's order.
  claim every at, particle in @particles {
    @plan.sources.get(at / @plan.particles_each) == particle.source
  }

  // Each particle has the start and the luck that the plan gives its number.
  claim every at, particle in @particles {
    first_particle(@bay.value, @plan, at) is some(first)
      and particle.released == first.released
      and particle.luck == first.luck
  }

  // A study ends with its last day, or sooner if nothing is drifting.
  claim if @is_over {
    @moved == 0
      and @day <= @plan.last_day + 1
      and (@day > @plan.last_day or every particle in @particles { particle.fate is not :drifting })
  } else {
    @day <= @plan.last_day
  }

  // Each particle is shown once a day, as it is.
  claim @shown.size == if @is_over { @particles.size } else { @moved }
  claim every at, shown in @shown { shows(shown, @bay.chart, @particles[at]) }

  // A particle's age keeps to the study's calendar.
  claim every at, particle in @particles {
    days = if at < @moved { @day } else { max(@day - 1, 0) }
    particle.age_ms <= days * day_ms
      and (particle.fate is not :drifting or particle.age_ms == days * day_ms)
  }

pub fn Study.new(take bay: Frozen<Bay>, take plan: Plan) -> Study uses nothing {
  claim identical(result.bay, bay) and identical(result.plan, plan)
  claim result.day == 0 and result.moved == 0 and not result.is_over

  particles = List.filled_by(plan.particle_count(), at => release(bay.value, plan, at))
  Study { bay, plan, particles }
}

// The generator is chosen by the source and the number within it, so that adding sources or
// particles to a plan leaves the others' tracks and luck as they were.
fn release(bay: Bay, plan: Plan, at: Int) -> Particle {
  source = plan.sources[at / plan.particles_each]
  rng = random.stream(plan.seed, source * max_particles + at % plan.particles_each)
  Particle.new(bay, plan.course, source, rng)
}

// To a claim, this is none if `release` wouldn't return.
fn first_particle(bay: Bay, plan: Plan, at: Int) -> Particle? { release(bay, plan, at) }

// Does the next piece of work. After the table, a study has nothing more to say.
pub fn Study.advance(edit self) -> Update uses nothing {
  claim identical(@bay, old @bay) and identical(@plan, old @plan)
  claim (result is :table(_)) == old @is_over

  // A day's batches list each particle once and in order, and then its counts are of those.
  claim if result is :positions(batch) {
    batch.day == old @day
      and @day == old @day
      and batch.first == old @shown.size
      and @shown == old @shown + batch.particles
  }

  claim if result is :day(end) {
    end.day == old @day
      and @day == old @day + 1
      and old @shown.size == @plan.particle_count()
      and end.counts.total() == @plan.particle_count()
      and are_counted(old @shown, end.counts)
      and identical(@particles, old @particles)
  }

  // A study is over just when its last day has ended, or one with no particle drifting.
  claim @is_over == match result {
    :positions(_) => false
    :day(end) => end.day >= @plan.last_day or end.counts.drifting == 0
    :table(_) => true
  }

  claim if result is :table(table) { identical(self, old self) and @is_summed_up_by(table) }

  // Each particle goes on from where it was, and a fate is final.
  claim every at, before in old @particles {
    before.track.is_prefix_of(@particles[at].track)
      and (before.fate is :drifting or identical(@particles[at], before))
  }

  if @is_over {
    :table(@table())
  } else if @is_day_done() {
    :day(@end_day())
  } else {
    :positions(@move_batch())
  }
}

// What `advance` would make of this study, and what it would report. Claims call this, since they
// can't edit a study. To them it's none if `advance` wouldn't return.
pub fn Study.next(self) -> (Study, Update)? {
  var study = copy self
  update = study.advance()
  (study, update)
}

fn Study.is_day_done(self) -> Bool { @moved == @particles.size }

// Moves the next batch of particles to the end of the day, and returns where they are.
fn Study.move_batch(edit self) -> Positions uses nothing {
  require not @is_day_done() and not @is_over
  claim identical(self, Study { ..old self, particles: @particles, moved: @moved, shown: @shown })
  claim @shown == old @shown + result.particles

  // The batch begins where the last one ended, and shows its particles as they are.
  claim result.day == @day and result.first == old @moved
  claim result.particles.size > 0 and @moved == result.first + result.particles.size
  claim every at, shown in result.particles {
    shows(shown, @bay.chart, @particles[result.first + at])
  }

  // Nothing is shown on land, or as settled on a day when it's too young.
  claim every shown in result.particles {
    not @bay.chart.is_land(@bay.chart.cell_at_meters(shown.0, shown.1))
      and (shown.2 is not :settled or result.day * 24 >= @bay.settling_ages.from)
  }

  // Each particle goes on from where it was, so its whole track keeps off the land.
  claim every at, before in old @particles { before.track.is_prefix_of(@particles[at].track) }

  // A fate is final, and a particle doesn't change after it has been shown for the day.
  claim every at, before in old @particles {
    if before.fate is not :drifting or not result.first <= at < @moved {
      identical(@particles[at], before)
    }
  }

  first = @moved
  end = min(first + batch_size(@plan.course.step_ms(@bay.value)), @particles.size)
  if @day > 0 {
    for at in first..end { @particles[at].drift_for_a_day(@bay.value, @plan.course) }
  }

  @moved = end
  particles = @particles[first..end].map(particle => sighting(@bay.value, particle))
  @shown = proof_only(@shown + particles)
  Positions { day: @day, first, particles }
}

// With the shortest step, one particle's day is more steps than a batch should have.
fn batch_size(step_ms: StepMs) -> Int {
  claim result >= 1

  (max_batch_steps * step_ms / day_ms).clamp(1, max_batch_size)
}

fn sighting(bay: Bay, particle: Particle) -> Sighting {
  (east, north) = bay.chart.meters(particle.position)
  state: State = match particle.fate {
    :drifting => :drifting
    :settled(_) => :settled
    :expired => :expired
    :at_sea => :at_sea
  }

  (east, north, state)
}

// Counts the particles, and goes on to the next day. The study is over after its plan's last day,
// or once no particle is drifting.
fn Study.end_day(edit self) -> DayEnd uses nothing {
  require @is_day_done() and not @is_over
  claim result.day == old @day and result.counts.are_of(@particles)
  claim result.counts.total() == @plan.particle_count()
  claim @is_over == (result.day >= @plan.last_day or result.counts.drifting == 0)
  claim identical(self, Study {
    ..old self,
    day: old @day + 1,
    moved: 0,
    is_over: @is_over,
    shown: @shown,
  })

  // The counts are of what the day's batches showed.
  claim are_counted(old @shown, result.counts)
  claim if @is_over { @shown == old @shown }

  report = DayEnd { day: @day, counts: Counts.of(@particles) }
  @is_over = @day >= @plan.last_day or report.counts.drifting == 0
  @day += 1
  @moved = 0
  if not @is_over { @shown = proof_only([]) }
  report
}

fn Study.table(self) -> Table uses nothing {
  require @is_over
  claim @is_summed_up_by(result)

  proof counts_are_of_sightings(self)
  proof scores_are_of_sightings(self)
  Table.of(@bay.value, @plan.course, @particles)
}

// The table is of this study's particles, and a site scores just for those that the reader last saw
// settled in its cells.
pub spec fn Study.is_summed_up_by(self, table: Table) -> Bool {
  table.counts.are_of(@particles)
    and table.counts.total() == @plan.particle_count()
    and are_counted(@shown, table.counts)
    and are_links_of(table.links, @bay.value, @plan.course, @particles)
    and is_ranking_of(table.ranking, @bay.value, @plan.course, @particles)
    and every score in table.ranking {
      @plan.course.targets(@bay.value).find(score.name) is some(site)
        and score.particles
          == @shown.count(shown => is_settled_on(shown, @bay.value, @plan.course, site))
    }
}
