// The table that ends a study, and connects beds to rafts.
import json { Json }
import ./bay { Bay }
import ./counts { Counts }
import ./particle { Particle }
import ./sites { SiteId, Sites }
import ./tide { Direction }

pub data Link is Json { bed: Text, raft: Text, particles: Int }
pub data Score is Json { name: Text, particles: Int }

// `links` has each pair that some particle connects. `ranking` has every raft, or for a study that
// runs backward every bed. Both begin with the most particles, and ties keep the bay's order.
pub data Table is Json { counts: Counts, links: List<Link>, ranking: List<Score> }

// Each bed and raft that some particle connects has one link, with the number that do.
pub spec fn are_links_of(
  links: [Link],
  bay: Bay,
  direction: Direction,
  particles: [Particle],
) -> Bool {
  (every link in links {
    link.journey(bay, direction) is some(journey)
      and link.particles > 0
      and link.particles == particles.count(particle => made(particle, journey))
  })
    and (every particle in particles {
      if particle.fate is :settled(site) {
        any link in links { link.journey(bay, direction) == (particle.source, site) }
      }
    })
    and every later in 0..links.size {
      every earlier in 0..later { links[earlier].comes_before(links[later], bay, direction) }
    }
}

spec fn Link.journey(self, bay: Bay, direction: Direction) -> Journey? {
  bed = try bay.beds.find(@bed)
  raft = try bay.rafts.find(@raft)
  if direction is :forward { (bed, raft) } else { (raft, bed) }
}

spec fn Link.comes_before(self, other: Link, bay: Bay, direction: Direction) -> Bool {
  @journey(bay, direction) is some(mine)
    and other.journey(bay, direction) is some(theirs)
    and (@particles > other.particles or (@particles == other.particles and mine < theirs))
}

spec fn made(particle: Particle, journey: Journey) -> Bool {
  particle.source == journey.0 and particle.fate == :settled(journey.1)
}

// Every site is ranked once, by the number of particles that settled there.
pub spec fn is_ranking_of(ranking: [Score], targets: Sites, particles: [Particle]) -> Bool {
  ranking.size == targets.all.size
    and (every site in targets.all {
      any score in ranking { score.name == site.name }
    })
    and (every score in ranking {
      targets.find(score.name) is some(site)
        and score.particles == particles.count(particle => particle.fate == :settled(site))
    })
    and every later in 0..ranking.size {
      every earlier in 0..later { ranking[earlier].comes_before(ranking[later], targets) }
    }
}

spec fn Score.comes_before(self, other: Score, targets: Sites) -> Bool {
  targets.find(@name) is some(site)
    and targets.find(other.name) is some(other_site)
    and (@particles > other.particles or (@particles == other.particles and site < other_site))
}

pub fn Table.of(bay: Bay, direction: Direction, particles: [Particle]) -> Table {
  claim result.counts.are_of(particles) and result.counts.total() == particles.size
  claim result.links.sum(link => link.particles) == result.counts.settled
  claim are_links_of(result.links, bay, direction, particles)
  claim is_ranking_of(result.ranking, bay.targets(direction), particles)

  links = list_links(bay, direction, particles)
  ranking = rank(bay.targets(direction), particles)
  Table { counts: Counts.of(particles), links, ranking }
}

fn list_links(bay: Bay, direction: Direction, particles: [Particle]) -> List<Link> {
  claim are_links_of(result, bay, direction, particles)
  claim result.sum(link => link.particles)
    == particles.count(particle => particle.fate is :settled(_))

  journeys = count_journeys(particles).entry_list().sorted_by(entry => (-entry.value, entry.key))
  journeys.map(entry => link(bay, direction, entry.key, entry.value))
}

fn rank(targets: Sites, particles: [Particle]) -> List<Score> {
  claim is_ranking_of(result, targets, particles)

  var scores = targets.all.map(site => Score { name: site.name, particles: 0 })
  for done, particle in particles {
    invariant scores.size == targets.all.size
    invariant every site, score in scores {
      score.name == targets.all[site].name
        and score.particles == particles[..done].count(each => each.fate == :settled(site))
    }

    if particle.fate is :settled(site) { scores[site].particles += 1 }
  }

  // The scores are in the bay's order, which the sort keeps for ties.
  prove every site, score in scores { targets.find(score.name) == site }
  scores.sort_by(score => -score.particles)
  scores
}

// Where a particle was released, and where it settled.
type Journey = (SiteId, SiteId)

fn count_journeys(particles: [Particle]) -> Map<Journey, Int> {
  claim every journey: Journey {
    (result.get(journey) else 0) == particles.count(particle => made(particle, journey))
  }

  claim every _, count in result { count > 0 }
  claim every particle in particles {
    if particle.fate is :settled(site) { result.has((particle.source, site)) }
  }

  claim result.values().sum() == particles.count(particle => particle.fate is :settled(_))

  var journeys = Map<Journey, Int>()
  for particle in particles {
    if particle.fate is :settled(site) { journeys.increment((particle.source, site)) }
  }

  journeys
}

fn link(bay: Bay, direction: Direction, journey: Journey, particles: Int) -> Link {
  claim result.journey(bay, direction) == journey and result.particles == particles

  source = bay.sources(direction).all[journey.0].name
  target = bay.targets(direction).all[journey.1].name
  match direction {
    :forward => Link { bed: source, raft: target, particles }
    :backward => Link { bed: target, raft: source, particles }
  }
}
