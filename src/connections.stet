// The table that ends a study, and connects beds to rafts.
import json { Json }
import ./bay { Bay }
import ./counts { Counts }
import ./course { Course }
import ./particle { Particle }
import ./sites { SiteId }

pub data Link is Json { bed: Text, raft: Text, particles: Int }

// Only a layout's rafts have `reached`, which counts the larvae that got there, caught or not.
pub data Score is Json { name: Text, particles: Int, reached: Int? = none }

// `links` has each pair that some particle connects. `ranking` has every raft, or for a study that
// runs backward every bed. Both begin with the most particles. Ties in `ranking` go to the most
// `reached`, and any others keep the sites' order.
pub data Table is Json { counts: Counts, links: List<Link>, ranking: List<Score> }

// Each bed and raft that some particle connects has one link, with the number that do.
pub spec fn are_links_of(links: [Link], bay: Bay, course: Course, particles: [Particle]) -> Bool {
  (every link in links {
    link.journey(bay, course) is some(journey)
      and link.particles > 0
      and link.particles == particles.count(particle => made(particle, journey))
  })
    and (every particle in particles {
      if particle.fate is :settled(site) {
        any link in links { link.journey(bay, course) == (particle.source, site) }
      }
    })
    and every later in 0..links.size {
      every earlier in 0..later { links[earlier].comes_before(links[later], bay, course) }
    }
}

spec fn Link.journey(self, bay: Bay, course: Course) -> Journey? {
  match course.direction {
    :forward => (try bay.beds.find(@bed), try course.targets(bay).find(@raft))
    :backward => (try bay.rafts.find(@raft), try course.targets(bay).find(@bed))
  }
}

spec fn Link.comes_before(self, other: Link, bay: Bay, course: Course) -> Bool {
  @journey(bay, course) is some(mine)
    and other.journey(bay, course) is some(theirs)
    and (@particles > other.particles or (@particles == other.particles and mine < theirs))
}

spec fn made(particle: Particle, journey: Journey) -> Bool {
  particle.source == journey.0 and particle.fate == :settled(journey.1)
}

// Every site is ranked once, by the number of particles that settled there.
pub spec fn is_ranking_of(
  ranking: [Score],
  bay: Bay,
  course: Course,
  particles: [Particle],
) -> Bool {
  targets = course.targets(bay)
  ranking.size == targets.all.size
    and (every site in 0..targets.all.size {
      any score in ranking { score.name == targets.all[site].name }
    })
    and (every score in ranking {
      targets.find(score.name) is some(site)
        and score.particles == particles.count(particle => particle.fate == :settled(site))
        and (score.reached is none) == (course.layout is none)
        and if score.reached is some(reached) {
          reached == particles.count(particle => particle.has_reached(site))
        }
    })
    and every later in 0..ranking.size {
      every earlier in 0..later { ranking[earlier].comes_before(ranking[later], bay, course) }
    }
}

spec fn Score.comes_before(self, other: Score, bay: Bay, course: Course) -> Bool {
  targets = course.targets(bay)
  targets.find(@name) is some(site)
    and targets.find(other.name) is some(other_site)
    and (other.particles, other.reached else 0, site) < (@particles, @reached else 0, other_site)
}

pub fn Table.of(bay: Bay, course: Course, particles: [Particle]) -> Table {
  claim result.counts.are_of(particles) and result.counts.total() == particles.size
  claim result.links.sum(link => link.particles) == result.counts.settled
  claim are_links_of(result.links, bay, course, particles)
  claim is_ranking_of(result.ranking, bay, course, particles)

  links = list_links(bay, course, particles)
  ranking = rank(bay, course, particles)
  Table { counts: Counts.of(particles), links, ranking }
}

fn list_links(bay: Bay, course: Course, particles: [Particle]) -> List<Link> {
  claim are_links_of(result, bay, course, particles)
  claim result.sum(link => link.particles)
    == particles.count(particle => particle.fate is :settled(_))

  journeys = count_journeys(particles).entry_list().sorted_by(entry => (-entry.value, entry.key))
  journeys.map(entry => link(bay, course, entry.key, entry.value))
}

fn rank(bay: Bay, course: Course, particles: [Particle]) -> List<Score> {
  claim is_ranking_of(result, bay, course, particles)

  targets = course.targets(bay)
  var scores = List.filled_by(targets.all.size, site => {
    reached: Int? = if course.reports_reached() {
      particles.count(particle => particle.has_reached(site))
    } else {
      none
    }

    Score { name: targets.all[site].name, particles: 0, reached }
  })

  spec unscored = scores
  for done, particle in particles {
    invariant scores.size == targets.all.size
    invariant every site, score in scores {
      score.name == targets.all[site].name
        and score.particles == particles[..done].count(each => each.fate == :settled(site))
        and score.reached == unscored[site].reached
    }

    if particle.fate is :settled(site) { scores[site].particles += 1 }
  }

  // The scores are in the sites' order, which the sort keeps for ties.
  prove every site, score in scores { targets.find(score.name) == site }
  scores.sort_by(score => (-score.particles, -(score.reached else 0)))
  scores
}

// Where a particle was released, and where it settled.
type Journey = (SiteId, SiteId)

fn count_journeys(particles: [Particle]) -> Map<Journey, Int> {
  claim every journey: Journey {
    (result.get(journey) else 0) == particles.count(particle => made(particle, journey))
  }

  claim every _, count in result { count > 0 }
  claim every particle in particles {
    if particle.fate is :settled(site) { result.has((particle.source, site)) }
  }

  claim result.values().sum() == particles.count(particle => particle.fate is :settled(_))

  var journeys = Map<Journey, Int>()
  for particle in particles {
    if particle.fate is :settled(site) { journeys.increment((particle.source, site)) }
  }

  journeys
}

fn link(bay: Bay, course: Course, journey: Journey, particles: Int) -> Link {
  claim result.journey(bay, course) == journey and result.particles == particles

  source = bay.sources(course.direction).all[journey.0].name
  target = course.targets(bay).all[journey.1].name
  match course.direction {
    :forward => Link { bed: source, raft: target, particles }
    :backward => Link { bed: target, raft: source, particles }
  }
}
