// Bounds what a group can gain from a set of candidates, without searching them.

import bitset { BitSet }
import ../graph { Graph }
import ../proofs/group_lemmas { count_falls }
import ../proofs/group_terms { are_items, count_in, is_clique, is_in, weight_of, weight_within }

// No compatible choice among these items weighs more than the result. They're greedily sorted into
// colors, within which every pair clashes, so a group has at most the heaviest of each color. With
// no weights given, each item counts as one, which bounds the size.
pub fn weight_bound(graph: Graph, items: BitSet, given: [Int]?) -> i128 {
  spec weights = or_ones(graph, given)

  proved require are_items(graph, items), weights.size == graph.item_count()
  claim every group: List<Int> {
    if is_clique(graph, group) { weight_within(group, items, weights) <= result }
  }

  claim if every item: Int { not items.has(item) } { result == 0 }
  claim 0 <= result <= graph.item_count() * Int.max_value()

  var uncolored = copy items, bound: i128 = 0
  while uncolored.first_from(0) is some(first) {
    decreases count_in(graph, uncolored)
    invariant 0 <= bound <= (graph.item_count() - count_in(graph, uncolored)) * Int.max_value()
    invariant every item: Int {
      if uncolored.has(item) { items.has(item) }
    }

    invariant every group: List<Int> {
      if is_clique(graph, group) {
        weight_within(group, items, weights) <= bound + weight_within(group, uncolored, weights)
      }
    }

    spec before = uncolored
    bound += remove_color(graph, edit uncolored, first, given)
    proof count_falls(graph, before, uncolored, first)
  }

  bound
}

// Removes `first` and some later items that all clash with each other, and returns the greatest of
// their weights.
fn remove_color(graph: Graph, edit uncolored: BitSet, first: Size, given: [Int]?) -> Int {
  spec weights = or_ones(graph, given)

  proved require are_items(graph, uncolored),
    uncolored.has(first),
    weights.size == graph.item_count()
  claim result >= 0 and not uncolored.has(first)
  claim every item: Int {
    if uncolored.has(item) { (old uncolored).has(item) }
  }

  claim every group: List<Int> {
    if is_clique(graph, group) {
      weight_within(group, old uncolored, weights)
        <= result + weight_within(group, uncolored, weights)
    }
  } by {
    loses_at_most_one(graph, group, old uncolored, uncolored, weights, result)
  }

  var clashing = copy uncolored, heaviest = 0, from = first
  while clashing.first_from(from) is some(item) {
    decreases graph.item_count() - from
    invariant not uncolored.has(first) or (from == first and clashing.has(first))
    invariant every a: Int {
      if uncolored.has(a) or clashing.has(a) { (old uncolored).has(a) }
    }

    invariant every a in 0..graph.item_count() {
      if was_removed(a, old uncolored, uncolored) {
        weight_of(weights, a) <= heaviest and every b in 0..graph.item_count() {
          if clashing.has(b) or was_removed(b, old uncolored, uncolored) { not graph.links(a, b) }
        }
      }
    }

    uncolored.remove(item)
    clashing.remove_all(graph.neighbors(item))
    heaviest = max(heaviest, if given is some(each) { each[item] } else { 1 })
    from = item + 1
  }

  heaviest
}

// The weights that are given, or else a 1 for each item.
pub spec fn or_ones(graph: Graph, given: [Int]?) -> [Int] {
  if given is some(weights) { weights } else { range_list(0, graph.item_count()).map(_ => 1) }
}

spec fn was_removed(item: Int, before: BitSet, after: BitSet) -> Bool {
  is_in(before, item) and not is_in(after, item)
}

// If the removed items all clash with each other, a clique had at most one of them.
proof fn loses_at_most_one(
  graph: Graph,
  group: [Int],
  before: BitSet,
  after: BitSet,
  weights: [Int],
  heaviest: Int,
) {
  require is_clique(graph, group), heaviest >= 0
  require every a in group {
    if is_in(after, a) { is_in(before, a) }
  }

  require every a in group {
    if was_removed(a, before, after) {
      weight_of(weights, a) <= heaviest and every b in group {
        if was_removed(b, before, after) { not graph.links(a, b) }
      }
    }
  }

  claim weight_within(group, before, weights) <= heaviest + weight_within(group, after, weights)
}
