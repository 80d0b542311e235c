// The rule that a particle gets the whole of its wind's drift.
part of particle

// The bay has no land, and the same current everywhere and always.
spec fn is_open_and_steady(bay: Bay, current: Shift) -> Bool {
  bay.tide.is_steady(current) and every cell: Cell { not bay.chart.is_land(cell) }
}

// Apart from each step's mixing, the way from one point to the other is the current for that many
// steps, and the wind's drift for all of their time.
spec fn is_carried(
  bay: Bay,
  flow: Flow,
  direction: Direction,
  current: Shift,
  steps: Int,
  from: Point,
  to: Point,
) -> Bool {
  calm_ms = bay.tide.calm_step.ms
  east = steps * (current.east * flow.step_ms / calm_ms)
    + units_at(bay.chart, flow.wind.east, steps * flow.step_ms)
  north = steps * (current.north * flow.step_ms / calm_ms)
    + units_at(bay.chart, flow.wind.north, steps * flow.step_ms)
  (to.x - from.x - direction.sign * east).abs() <= steps * flow.mixing_reach
    and (to.y - from.y - direction.sign * north).abs() <= steps * flow.mixing_reach
}

// In open water, a particle has moved by the current and the whole of its course's drift.
pub proof fn moves_by_current_and_drift(
  bay: Bay,
  course: Course,
  particle: Particle,
  current: Shift,
) {
  require particle.is_lawful(bay, course) and is_open_and_steady(bay, current)

  spec flow = course.flow(bay)
  spec steps = particle.track.size - 1
  claim flow.wind == course.wind and steps * flow.step_ms == particle.age_ms
  claim is_carried(
    bay,
    flow,
    course.direction,
    current,
    steps,
    particle.track[0],
    particle.position,
  )

  free_particle_is_carried(
    bay, flow, course.direction, course.start_seconds, particle.released, current, steps,
  )
}

proof fn free_particle_is_carried(
  bay: Bay,
  flow: Flow,
  direction: Direction,
  start_seconds: Int,
  released: FreeParticle,
  current: Shift,
  steps: Size,
) {
  require is_open_and_steady(bay, current)
  claim if free_after(bay, flow, direction, start_seconds, released, steps) is some(free) {
    is_carried(bay, flow, direction, current, steps, released.position, free.position)
  }

  if steps > 0 {
    free_particle_is_carried(bay, flow, direction, start_seconds, released, current, steps - 1)
  }
}
