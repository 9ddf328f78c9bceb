// Some items that may share a slot. A slot is a bundle, and so is what's put into one.

import bitset { BitSet }
import ./graph { Graph }
import ./rules { Rules }

pub type Bundle {
  pub readonly members: List<Int>,
  // The other items that go with every member.
  pub readonly candidates: BitSet,
  pub readonly weight: Int,
}

pub fn Bundle.of(graph: Graph, item: Size, weight: Int) -> Bundle {
  Bundle { members: [item], candidates: graph.neighbors(item), weight }
}

// Whether one slot may hold both bundles.
pub fn Bundle.admits(self, other: Bundle, rules: Rules) -> Bool {
  @members.size + other.members.size <= rules.rooms
    and other.members.all(item => @candidates.has(item))
    and i128(@weight) + other.weight <= rules.max_weight()
}

pub fn Bundle.add(edit self, other: Bundle) {
  @members.extend(other.members)
  @candidates.retain_all(other.candidates)
  @weight += other.weight
}
