// The table that ends a study, and connects beds to rafts.
import json { Json }
import ./bay { Bay }
import ./counts { Counts }
import ./particle { Particle }
import ./sites { SiteId }
import ./tide { Direction }

pub data Link is Json { bed: Text, raft: Text, particles: Int }
pub data Score is Json { name: Text, particles: Int }

// `links` has each pair that some particle connects. `ranking` has every raft, or for a study that
// runs backward every bed. Both begin with the most particles, and ties keep the bay's order.
pub data Table is Json { counts: Counts, links: List<Link>, ranking: List<Score> }

pub fn Table.of(bay: Bay, direction: Direction, particles: [Particle]) -> Table {
  claim result.counts.are_of(particles) and result.counts.total() == particles.size
  claim result.links.sum(link => link.particles) == result.counts.settled

  journeys = count_journeys(particles).entry_list().sorted_by(entry => (-entry.value, entry.key))
  links = journeys.map(entry => link(bay, direction, entry.key, entry.value))

  var ranking = bay.targets(direction).all.map(site => Score { name: site.name, particles: 0 })
  for entry in journeys { ranking[entry.key.1].particles += entry.value }
  ranking.sort_by(score => -score.particles)

  Table { counts: Counts.of(particles), links, ranking }
}

// Where a particle was released, and where it settled.
type Journey = (SiteId, SiteId)

fn count_journeys(particles: [Particle]) -> Map<Journey, Int> {
  claim every journey: Journey {
    (result.get(journey) else 0) == particles.count(particle => {
      particle.source == journey.0 and particle.fate == :settled(journey.1)
    })
  }

  claim result.values().sum() == particles.count(particle => particle.fate is :settled(_))

  var journeys = Map<Journey, Int>()
  for particle in particles {
    if particle.fate is :settled(site) { journeys.increment((particle.source, site)) }
  }

  journeys
}

fn link(bay: Bay, direction: Direction, journey: Journey, particles: Int) -> Link {
  source = bay.sources(direction).all[journey.0].name
  target = bay.targets(direction).all[journey.1].name
  match direction {
    :forward => Link { bed: source, raft: target, particles }
    :backward => Link { bed: target, raft: source, particles }
  }
}
