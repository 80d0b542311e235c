// The table that ends a study, and connects beds to rafts.
import json { Json }
import ./bay { Bay }
import ./counts { Counts }
import ./particle { Particle }
import ./sites { SiteId, Sites }
import ./tide { Direction }

pub data Link is Json { bed: Text, raft: Text, particles: Int }
pub data Score is Json { name: Text, particles: Int }

// `links` has each pair that some particle connects. `ranking` has every raft, or for a study that
// runs backward every bed. Both begin with the most particles, and ties keep the bay's order.
pub data Table is Json { counts: Counts, links: List<Link>, ranking: List<Score> }

// Every site is ranked once, by the number of particles that settled there.
pub spec fn is_ranking_of(ranking: [Score], targets: Sites, particles: [Particle]) -> Bool {
  ranking.size == targets.all.size
    and (every site in targets.all {
      any score in ranking { score.name == site.name }
    })
    and (every score in ranking {
      targets.find(score.name) is some(site)
        and score.particles == particles.count(particle => particle.fate == :settled(site))
    })
    and every later in 0..ranking.size {
      every earlier in 0..later { ranking[earlier].comes_before(ranking[later], targets) }
    }
}

spec fn Score.comes_before(self, other: Score, targets: Sites) -> Bool {
  targets.find(@name) is some(site)
    and targets.find(other.name) is some(other_site)
    and (@particles > other.particles or (@particles == other.particles and site < other_site))
}

pub fn Table.of(bay: Bay, direction: Direction, particles: [Particle]) -> Table {
  claim result.counts.are_of(particles) and result.counts.total() == particles.size
  claim result.links.sum(link => link.particles) == result.counts.settled
  claim is_ranking_of(result.ranking, bay.targets(direction), particles)

  journeys = count_journeys(particles).entry_list().sorted_by(entry => (-entry.value, entry.key))
  links = journeys.map(entry => link(bay, direction, entry.key, entry.value))

  ranking = rank(bay.targets(direction), particles)
  Table { counts: Counts.of(particles), links, ranking }
}

fn rank(targets: Sites, particles: [Particle]) -> List<Score> {
  claim is_ranking_of(result, targets, particles)

  var scores = targets.all.map(site => Score { name: site.name, particles: 0 })
  for done, particle in particles {
    invariant scores.size == targets.all.size
    invariant every site, score in scores {
      score.name == targets.all[site].name
        and score.particles == particles[..done].count(each => each.fate == :settled(site))
    }

    if particle.fate is :settled(site) { scores[site].particles += 1 }
  }

  prove every site, score in scores { targets.find(score.name) == site }
  prove every later in 0..scores.size {
    every earlier in 0..later {
      targets.find(scores[earlier].name) is some(a)
        and targets.find(scores[later].name) is some(b)
        and a < b
    }
  }

  scores.sort_by(score => -score.particles)
  scores
}

// Where a particle was released, and where it settled.
type Journey = (SiteId, SiteId)

fn count_journeys(particles: [Particle]) -> Map<Journey, Int> {
  claim every journey: Journey {
    (result.get(journey) else 0) == particles.count(particle => {
      particle.source == journey.0 and particle.fate == :settled(journey.1)
    })
  }

  claim result.values().sum() == particles.count(particle => particle.fate is :settled(_))

  var journeys = Map<Journey, Int>()
  for particle in particles {
    if particle.fate is :settled(site) { journeys.increment((particle.source, site)) }
  }

  journeys
}

fn link(bay: Bay, direction: Direction, journey: Journey, particles: Int) -> Link {
  source = bay.sources(direction).all[journey.0].name
  target = bay.targets(direction).all[journey.1].name
  match direction {
    :forward => Link { bed: source, raft: target, particles }
    :backward => Link { bed: target, raft: source, particles }
  }
}
