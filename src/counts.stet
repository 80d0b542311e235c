// How many particles have each fate.
import json { Json }
import ./particle { Particle }

pub data Counts is Json { drifting: Int = 0, settled: Int = 0, expired: Int = 0, at_sea: Int = 0 }

pub spec fn Counts.total(self) -> Int { @drifting + @settled + @expired + @at_sea }

pub spec fn Counts.are_of(self, particles: [Particle]) -> Bool {
  @drifting == particles.count(particle => particle.fate is :drifting)
    and @settled == particles.count(particle => particle.fate is :settled(_))
    and @expired == particles.count(particle => particle.fate is :expired)
    and @at_sea == particles.count(particle => particle.fate is :at_sea)
}

pub fn Counts.of(particles: [Particle]) -> Counts {
  claim result.are_of(particles)
  claim result.total() == particles.size

  var counts = Counts {}
  for particle in particles {
    match particle.fate {
      :drifting => counts.drifting += 1
      :settled(_) => counts.settled += 1
      :expired => counts.expired += 1
      :at_sea => counts.at_sea += 1
    }
  }

  counts
}
