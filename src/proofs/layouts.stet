// The rules that compare two studies, which differ only in their layouts.
part of study

spec fn differ_only_in_layout(a: Study, b: Study) -> Bool {
  identical(a.bay, b.bay)
    and a.plan.course.direction == b.plan.course.direction
    and a.plan.course.start_seconds == b.plan.course.start_seconds
    and a.plan.seed == b.plan.seed
    and a.plan.sources == b.plan.sources
    and a.plan.particles_each == b.plan.particles_each
    and a.plan.last_day == b.plan.last_day
}

// Until it settles, each larva follows the same track in every layout, and without one.
pub proof fn layouts_share_tracks(a: Study, b: Study, larva: Size) {
  require differ_only_in_layout(a, b) and larva < a.particles.size

  spec in_a = a.particles[larva]
  spec in_b = b.particles[larva]
  claim every at in 0..min(in_a.track.size, in_b.track.size) { in_a.track[at] == in_b.track[at] }

  // So on any day when it has settled in neither, it's shown alike in both.
  claim if a.day == b.day and larva < min(a.moved, b.moved) {
    a.shown[larva].2 is :settled or b.shown[larva].2 is :settled or a.shown[larva] == b.shown[larva]
  }

  larva_has_a_twin(a, b, larva)
  twins_keep_together(a.bay.value, a.plan.course, in_a, b.plan.course, in_b)
  twins_keep_together(a.bay.value, b.plan.course, in_b, a.plan.course, in_a)
}

proof fn larva_has_a_twin(a: Study, b: Study, larva: Size) {
  require differ_only_in_layout(a, b) and larva < a.particles.size
  claim are_twins(a.bay.value, a.plan.course, a.particles[larva], b.plan.course, b.particles[larva])
}
