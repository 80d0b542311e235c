// Lemmas that carry facts about a study's particles over to what its reader was shown.
part of study

proof fn counts_are_of_sightings(study: Study) {
  require study.is_over
  claim every counts: Counts {
    if counts.are_of(study.particles) { are_counted(study.shown, counts) }
  }
}

proof fn scores_are_of_sightings(study: Study) {
  require study.is_over
  claim every id: SiteId {
    study.particles.count(particle => particle.fate == :settled(id))
      == study.shown.count(shown => is_settled_on(shown, study.bay.value, study.plan.course, id))
  } by {
    score_is_of_sightings(study.bay.value, study.plan.course, id, study.particles, study.shown)
  }
}

proof fn score_is_of_sightings(
  bay: Bay,
  course: Course,
  id: SiteId,
  particles: [Particle],
  day: [Sighting],
) {
  require day.size == particles.size
  require every particle in particles { particle.has_earned_its_fate(bay, course) }
  require every at, shown in day { shows(shown, bay.chart, particles[at]) }
  claim particles.count(particle => particle.fate == :settled(id))
    == day.count(shown => is_settled_on(shown, bay, course, id))

  prove every at, shown in day {
    is_settled_on(shown, bay, course, id) == (particles[at].fate == :settled(id))
  } by {
    is_shown_on_its_site(bay, course, id, particles[at], shown)
  }
}

proof fn is_shown_on_its_site(
  bay: Bay,
  course: Course,
  id: SiteId,
  particle: Particle,
  shown: Sighting,
) {
  require particle.has_earned_its_fate(bay, course) and shows(shown, bay.chart, particle)
  claim is_settled_on(shown, bay, course, id) == (particle.fate == :settled(id))

  is_shown_in_its_cell(bay.chart, particle, shown)
}

proof fn is_shown_in_its_cell(chart: Chart, particle: Particle, shown: Sighting) {
  require shows(shown, chart, particle)
  claim chart.cell_at_meters(shown.0, shown.1) == particle.position.cell()
}
