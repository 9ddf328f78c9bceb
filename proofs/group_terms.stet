// The terms that the claims about groups are written in. None of this is compiled.

import bitset { BitSet }
import ../graph { Graph }
import ../groups/query { Query }
import ../groups/weighted_group { WeightedGroup }

// The group lists items in any order, with none twice, and every pair of them is compatible.
pub spec fn is_clique(graph: Graph, group: [Int]) -> Bool {
  group.all_distinct(item => item) and every a in group {
    0 <= a < graph.item_count() and every b in group { a == b or graph.links(a, b) }
  }
}

// No item is linked to itself, so this is false of the group's own members.
pub spec fn can_join(graph: Graph, group: [Int], item: Int) -> Bool {
  0 <= item < graph.item_count() and every member in group { graph.links(member, item) }
}

pub spec fn is_maximal(graph: Graph, group: [Int]) -> Bool {
  is_clique(graph, group)
    and every item in 0..graph.item_count() { not can_join(graph, group, item) }
}

pub spec fn qualifies(graph: Graph, query: Query, group: [Int]) -> Bool {
  is_maximal(graph, group)
    and includes(group, query.required)
    and avoids(group, query.ruled_out)
    and query.min_size <= group.size <= query.max_size
}

// The answer is a qualifying group with its true weight, and no qualifying group weighs more. It's
// none only if no group qualifies.
pub spec fn is_heaviest(
  graph: Graph,
  weights: [Int],
  query: Query,
  answer: WeightedGroup?,
) -> Bool {
  is_genuine(graph, weights, query, answer) and every group: List<Int> {
    if qualifies(graph, query, group) {
      answer is some(best) and group_weight(group, weights) <= best.weight
    }
  }
}

pub spec fn is_genuine(graph: Graph, weights: [Int], query: Query, answer: WeightedGroup?) -> Bool {
  if answer is some(best) {
    qualifies(graph, query, best.members)
      and best.members.is_sorted()
      and best.weight == group_weight(best.members, weights)
  }
}

// The query requires or rules out this position, and the graph has no item there.
pub spec fn is_missing(graph: Graph, query: Query, position: Int) -> Bool {
  (query.required.has(position) or query.ruled_out.has(position))
    and not (0 <= position < graph.item_count())
}

pub spec fn includes(group: [Int], items: [Int]) -> Bool {
  every item in items { group.has(item) }
}

pub spec fn avoids(group: [Int], items: [Int]) -> Bool {
  every item in items { not group.has(item) }
}

pub spec fn same_members(a: [Int], b: [Int]) -> Bool { includes(a, b) and includes(b, a) }

pub spec fn weight_of(weights: [Int], item: Int) -> Int {
  if 0 <= item < weights.size { weights[item] } else { 0 }
}

pub spec fn group_weight(group: [Int], weights: [Int]) -> Int {
  group.sum(item => weight_of(weights, item))
}

// `BitSet.has`, for a proof's numbers, which have no limit.
pub spec fn is_in(set: BitSet, item: Int) -> Bool { 0 <= item <= Int.max_value() and set.has(item) }

pub spec fn are_items(graph: Graph, set: BitSet) -> Bool {
  every item: Int {
    if set.has(item) { 0 <= item < graph.item_count() }
  }
}

// What those of a group's members that are in the set weigh.
pub spec fn weight_within(group: [Int], set: BitSet, weights: [Int]) -> Int {
  group.sum(item => if is_in(set, item) { weight_of(weights, item) } else { 0 })
}

// How many of the graph's items are in the set.
pub spec fn count_in(graph: Graph, set: BitSet) -> Int {
  claim 0 <= result <= graph.item_count()

  range_list(0, graph.item_count()).count(item => is_in(set, item))
}
