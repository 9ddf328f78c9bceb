// The terms that the claims are written in, taken from SPEC.md. None of this is compiled.

import bitset { BitSet }
import ./graph { Graph }

// The group lists items in any order, with none twice, and every pair of them is compatible.
pub spec fn is_clique(graph: Graph, group: [Int]) -> Bool {
  group.all_distinct(item => item) and every a in group {
    0 <= a < graph.item_count() and every b in group { a == b or graph.links(a, b) }
  }
}

// `BitSet.has`, for a proof's numbers, which have no limit.
pub spec fn is_in(set: BitSet, item: Int) -> Bool { 0 <= item <= Int.max_value() and set.has(item) }

pub spec fn weight_of(weights: [Int], item: Int) -> Int {
  if 0 <= item < weights.size { weights[item] } else { 0 }
}

// What those of a group's members that are in the set weigh.
pub spec fn weight_within(group: [Int], set: BitSet, weights: [Int]) -> Int {
  group.sum(item => if is_in(set, item) { weight_of(weights, item) } else { 0 })
}
