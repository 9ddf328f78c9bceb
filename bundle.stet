// Some items that may share a slot. A slot is a bundle, and so is what's put into one.

import bitset { BitSet }
import ./graph { Graph }
import ./rules { NoTimetable, Rules }

pub type Bundle {
  pub readonly members: List<Int>,
  // The other items that go with every member.
  pub readonly candidates: BitSet,
  pub readonly weight: Int,
}

// Bundles items that are known to go together, or says which limit they break.
pub fn Bundle.of(graph: Graph, rules: Rules, members: [Int]) -> Bundle fails NoTimetable {
  if members.size > rules.rooms { fail :too_many(members, rules.rooms) }

  var candidates = copy graph.neighbors(members[0]), weight: i128 = 0
  for item in members {
    candidates.retain_all(graph.neighbors(item))
    weight += rules.weight(item)
  }

  if weight > rules.max_weight() { fail :too_heavy(members, rules.max_weight()) }
  Bundle { members, candidates, weight: Int(weight) }
}

// Whether one slot may hold both bundles.
pub fn Bundle.admits(self, other: Bundle, rules: Rules) -> Bool {
  @members.size + other.members.size <= rules.rooms
    and i128(@weight) + other.weight <= rules.max_weight()
    and @goes_with(other)
}

pub fn Bundle.goes_with(self, other: Bundle) -> Bool {
  other.members.all(item => @candidates.has(item))
}

pub fn Bundle.add(edit self, other: Bundle) {
  @members.extend(other.members)
  @candidates.retain_all(other.candidates)
  @weight += other.weight
}
