// The rules that compare two studies, which differ only in their layouts.
part of study

spec fn differ_only_in_layout(a: Study, b: Study) -> Bool {
  identical(a.bay, b.bay)
    and a.plan.course.direction == b.plan.course.direction
    and a.plan.course.start_seconds == b.plan.course.start_seconds
    and a.plan.course.wind == b.plan.course.wind
    and a.plan.seed == b.plan.seed
    and a.plan.sources == b.plan.sources
    and a.plan.particles_each == b.plan.particles_each
    and a.plan.last_day == b.plan.last_day
}

// Until it settles, each larva follows the same track in every layout, and without one.
pub proof fn layouts_share_tracks(a: Study, b: Study, larva: Size) {
  require differ_only_in_layout(a, b) and larva < a.particles.size

  spec in_a = a.particles[larva]
  spec in_b = b.particles[larva]
  claim every at in 0..min(in_a.track.size, in_b.track.size) { in_a.track[at] == in_b.track[at] }

  // So on any day when it has settled in neither, it's shown alike in both.
  claim if a.day == b.day and larva < min(a.moved, b.moved) {
    a.shown[larva].2 is :settled or b.shown[larva].2 is :settled or a.shown[larva] == b.shown[larva]
  }

  // A larva is released alike in both, and drifts freely from there.
  larva_has_a_twin(a, b, larva)
  twins_keep_together(a.bay.value, a.plan.course, in_a, b.plan.course, in_b)
  twins_keep_together(a.bay.value, b.plan.course, in_b, a.plan.course, in_a)
}

proof fn larva_has_a_twin(a: Study, b: Study, larva: Size) {
  require differ_only_in_layout(a, b) and larva < a.particles.size
  claim are_twins(a.bay.value, a.plan.course, a.particles[larva], b.plan.course, b.particles[larva])
}

spec fn has_layout(study: Study, entries: [Entry]) -> Bool {
  study.plan.course.layout is some(layout) and layout.is_from(study.bay.value, entries)
}

// `after` is `before` in any order, with any of its rafts taken away or at a lower percent.
spec fn is_weakened(after: [Entry], before: [Entry]) -> Bool {
  every entry in after {
    any was in before {
      entry.name == was.name and entry.at == was.at and entry.catch_percent <= was.catch_percent
    }
  }
}

// Taking rafts away or lowering their percents never lowers what any other raft catches. That raft
// is number `raft_a` in the first layout, and `raft_b` in the second.
pub proof fn other_rafts_lose_nothing(
  a: Study,
  before: [Entry],
  raft_a: SiteId,
  b: Study,
  after: [Entry],
  raft_b: SiteId,
) {
  require differ_only_in_layout(a, b) and a.is_over and b.is_over
  require has_layout(a, before) and has_layout(b, after) and is_weakened(after, before)
  require raft_a < before.size and raft_b < after.size and before[raft_a] == after[raft_b]
  claim every larva, particle in a.particles {
    if particle.fate == :settled(raft_a) { b.particles[larva].fate == :settled(raft_b) }
  } by {
    larva_is_still_caught(a, before, raft_a, b, after, raft_b, larva)
  }

  claim a.particles.count(particle => particle.fate == :settled(raft_a))
    <= b.particles.count(particle => particle.fate == :settled(raft_b))
}

proof fn larva_is_still_caught(
  a: Study,
  before: [Entry],
  raft_a: SiteId,
  b: Study,
  after: [Entry],
  raft_b: SiteId,
  larva: Size,
) {
  require differ_only_in_layout(a, b) and a.is_over and b.is_over
  require has_layout(a, before) and has_layout(b, after) and is_weakened(after, before)
  require raft_a < before.size and raft_b < after.size and before[raft_a] == after[raft_b]
  require larva < a.particles.size and a.particles[larva].fate == :settled(raft_a)
  claim b.particles[larva].fate == :settled(raft_b)

  spec in_a = a.particles[larva]
  spec in_b = b.particles[larva]
  larva_has_a_twin(a, b, larva)
  weakened_catches_no_more(a.bay.value, a.plan.course, before, b.plan.course, after, in_a.luck)
  twin_is_caught_too(a.bay.value, a.plan.course, in_a, raft_a, b.plan.course, in_b, raft_b)
}

proof fn weakened_catches_no_more(
  bay: Bay,
  course_a: Course,
  before: [Entry],
  course_b: Course,
  after: [Entry],
  luck: u64,
) {
  require course_a.layout is some(layout_a) and layout_a.is_from(bay, before)
  require course_b.layout is some(layout_b) and layout_b.is_from(bay, after)
  require is_weakened(after, before)
  claim catches_no_more(bay, course_b, course_a, luck)
}
