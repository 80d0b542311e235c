// Lemmas that compare what becomes of one larva in two layouts.
part of particle

// They were released alike, on courses that differ at most in their layouts.
pub spec fn are_twins(
  bay: Bay,
  course_a: Course,
  a: Particle,
  course_b: Course,
  b: Particle,
) -> Bool {
  a.is_lawful(bay, course_a)
    and b.is_lawful(bay, course_b)
    and course_a.direction == course_b.direction
    and course_a.start_seconds == course_b.start_seconds
    and course_a.wind == course_b.wind
    and a.released == b.released
    and a.luck == b.luck
}

// One that stopped first, and not at a site, would have stopped there in any layout.
pub proof fn twins_keep_together(
  bay: Bay,
  course_a: Course,
  a: Particle,
  course_b: Course,
  b: Particle,
) {
  require are_twins(bay, course_a, a, course_b, b)
  claim every at in 0..min(a.track.size, b.track.size) { a.track[at] == b.track[at] }
  claim if a.age_ms == b.age_ms { a.position == b.position }
  claim if a.fate is :expired | :at_sea { b.age_ms <= a.age_ms }

  prove (a.age_ms < b.age_ms) == (a.track.size < b.track.size)
}

// A larva of the right age and with this luck would settle on this site, by ending a step in this
// cell.
pub spec fn would_settle(bay: Bay, course: Course, site: SiteId, cell: Cell, luck: u64) -> Bool {
  course.is_in_target(bay, site, cell) and course.catches(bay, site, luck)
}

// Wherever a larva would settle on course b, it would on course a.
pub spec fn catches_no_more(bay: Bay, course_b: Course, course_a: Course, luck: u64) -> Bool {
  every site: SiteId {
    every cell: Cell {
      if would_settle(bay, course_b, site, cell, luck) {
        any other: SiteId { would_settle(bay, course_a, other, cell, luck) }
      }
    }
  }
}

// Twin b gets as far as a, since nothing let a by that would catch b. So it's caught there too.
pub proof fn twin_is_caught_too(
  bay: Bay,
  course_a: Course,
  a: Particle,
  site_a: SiteId,
  course_b: Course,
  b: Particle,
  site_b: SiteId,
) {
  require are_twins(bay, course_a, a, course_b, b)
    and catches_no_more(bay, course_b, course_a, a.luck)
  require a.fate == :settled(site_a)
    and would_settle(bay, course_b, site_b, a.position.cell(), a.luck)
  require b.fate is not :drifting or b.age_ms >= a.age_ms
  claim b.fate == :settled(site_b)

  twins_keep_together(bay, course_a, a, course_b, b)
  twins_keep_together(bay, course_b, b, course_a, a)
  prove (a.age_ms < b.age_ms) == (a.track.size < b.track.size)
  prove (a.age_ms == b.age_ms) == (a.track.size == b.track.size)
  prove if 1 < b.track.size < a.track.size {
    drifts_on(bay, course_a, a.luck, b.position, b.age_ms)
  }

  prove if 1 < a.track.size < b.track.size {
    drifts_on(bay, course_b, b.luck, a.position, a.age_ms)
  }

  prove a.age_ms == b.age_ms
}
