// The sites where a study's particles can settle, which are the bay's rafts, its beds or a layout's
// rafts. This has all that's the same for the three: their names, and how surely each one catches.
import siphash
import ./sites { Name, SiteId, max_sites }

pub type Percent = Int where 0 <= it <= 100

pub data Target { name: Name, catch_percent: Percent }

// Whether this site takes a particle that has reached it. The answer is the same on every visit, so
// a larva has only one chance.
pub fn Target.catches(self, luck: u64) -> Bool {
  claim if @catch_percent == 0 { not result }
  claim if @catch_percent == 100 { result }

  @catch_percent == 100 or roll(luck, @name) < @catch_percent
}

// Returns a larva's draw at a raft. It goes by the raft's name, so it stays the same however the
// rest of the layout is changed, and says nothing about the draw at any other raft.
fn roll(luck: u64, name: Str) -> Int {
  claim 0 <= result < 100

  Int(siphash.siphash13([0; 16], luck, name.bytes) % 100)
}

// A site's id is its position in `all`.
pub type Targets { pub readonly all: List<Target> = [], ids: Map<Text, SiteId> = Map() }
  // A name finds its own site, so no two sites have the same one.
  claim @all.size <= max_sites
  claim every id, target in @all { @ids.get(target.name) == id }
  claim every name, id in @ids { id < @all.size and @all[id].name == name }

pub fn Targets.new() -> Targets { Targets {} }

// Returns false, and adds nothing, if the name is taken.
pub fn Targets.add(edit self, take target: Target) -> Bool {
  require @all.size < max_sites
  claim result == every other in old @all { other.name != target.name }
  claim @all == if result { old @all + [target] } else { old @all }

  if @ids.has(target.name) { return false }
  @ids[target.name] = @all.size
  @all.push(target)
  true
}

pub fn Targets.find(self, name: Str) -> SiteId? {
  claim if result is some(id) { id < @all.size and @all[id].name == name }
  claim every id, target in @all {
    if target.name == name { result == id }
  }

  @ids.get(name)
}
