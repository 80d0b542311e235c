// Lemmas that compare what becomes of one larva in two layouts.
part of particle

// They were released alike, on courses that differ at most in their layouts.
pub spec fn are_twins(
  bay: Bay,
  course_a: Course,
  a: Particle,
  course_b: Course,
  b: Particle,
) -> Bool {
  a.is_lawful(bay, course_a)
    and b.is_lawful(bay, course_b)
    and course_a.direction == course_b.direction
    and course_a.start_seconds == course_b.start_seconds
    and a.released == b.released
    and a.luck == b.luck
}

// One that stopped first, and not at a site, would have stopped there in any layout.
pub proof fn twins_keep_together(
  bay: Bay,
  course_a: Course,
  a: Particle,
  course_b: Course,
  b: Particle,
) {
  require are_twins(bay, course_a, a, course_b, b)
  claim every at in 0..min(a.track.size, b.track.size) { a.track[at] == b.track[at] }
  claim if a.age_seconds == b.age_seconds { a.position == b.position }
  claim if a.fate is :expired | :at_sea { b.age_seconds <= a.age_seconds }

  prove (a.age_seconds < b.age_seconds) == (a.track.size < b.track.size)
  prove (a.age_seconds == b.age_seconds) == (a.track.size == b.track.size)
  prove if 1 < a.track.size < b.track.size {
    drifts_on(bay, course_b, b.luck, b.track[a.track.size - 1], a.age_seconds)
  }
}
