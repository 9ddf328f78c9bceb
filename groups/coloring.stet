// Puts a ceiling on what a group can gain from a set of candidates, without searching them.

import bitset { BitSet }
import ../graph { Graph }
import ../proofs/group_lemmas { count_falls }
import ../proofs/group_terms { are_items, count_in, is_clique, is_in, weight_of, weight_within }

// No compatible items among these weigh more than the result.
pub fn weight_ceiling(graph: Graph, items: BitSet, weights: [Int]) -> i128 {
  proved require are_items(graph, items), weights.size == graph.item_count()
  claim every group: List<Int> {
    if is_clique(graph, group) { weight_within(group, items, weights) <= result }
  }

  claim 0 <= result <= graph.item_count() * Int.max_value()

  ceiling(graph, items, :weight(weights))
}

// No more than this many of the items are all compatible.
pub fn size_ceiling(graph: Graph, items: BitSet) -> i128 {
  proved require are_items(graph, items)
  claim every group: List<Int> {
    if is_clique(graph, group) { group.count(item => is_in(items, item)) <= result }
  }

  claim if every item: Int { not items.has(item) } { result == 0 }
  claim 0 <= result <= graph.item_count() * Int.max_value()

  ceiling(graph, items, :size)
}

// What a ceiling adds up. Sizes need no list, which each stored search would have to keep.
type Measure = size | weight([Int])

spec fn Measure.amount(self, item: Int) -> Int {
  match self {
    :size => 1
    :weight(weights) => weight_of(weights, item)
  }
}

spec fn Measure.is_valid(self, graph: Graph) -> Bool {
  if self is :weight(weights) { weights.size == graph.item_count() }
}

spec fn amount_within(group: [Int], set: BitSet, measure: Measure) -> Int {
  group.sum(item => if is_in(set, item) { measure.amount(item) } else { 0 })
}

// The items are greedily sorted into colors, within which every pair clashes. So a group has at
// most one item of each color, and at most that color's greatest amount.
fn ceiling(graph: Graph, items: BitSet, measure: Measure) -> i128 {
  proved require are_items(graph, items), measure.is_valid(graph)
  claim every group: List<Int> {
    if is_clique(graph, group) { amount_within(group, items, measure) <= result }
  }

  claim if every item: Int { not items.has(item) } { result == 0 }
  claim 0 <= result <= graph.item_count() * Int.max_value()

  var uncolored = copy items, total: i128 = 0
  while uncolored.first_from(0) is some(first) {
    decreases count_in(graph, uncolored)
    invariant 0 <= total <= (graph.item_count() - count_in(graph, uncolored)) * Int.max_value()
    invariant every item: Int {
      if uncolored.has(item) { items.has(item) }
    }

    invariant every group: List<Int> {
      if is_clique(graph, group) {
        amount_within(group, items, measure) <= total + amount_within(group, uncolored, measure)
      }
    }

    spec before = uncolored
    total += remove_color(graph, edit uncolored, first, measure)
    proof count_falls(graph, before, uncolored, first)
  }

  total
}

// Removes `first` and some later items that all clash with each other, and returns the greatest of
// their amounts.
fn remove_color(graph: Graph, edit uncolored: BitSet, first: Size, measure: Measure) -> Int {
  proved require are_items(graph, uncolored), uncolored.has(first), measure.is_valid(graph)
  claim result >= 0 and not uncolored.has(first)
  claim every item: Int {
    if uncolored.has(item) { (old uncolored).has(item) }
  }

  claim every group: List<Int> {
    if is_clique(graph, group) {
      amount_within(group, old uncolored, measure)
        <= result + amount_within(group, uncolored, measure)
    }
  } by {
    loses_at_most_one(graph, group, old uncolored, uncolored, measure, result)
  }

  var clashing = copy uncolored, greatest = 0, from = first
  while clashing.first_from(from) is some(item) {
    decreases graph.item_count() - from
    invariant not uncolored.has(first) or (from == first and clashing.has(first))
    invariant every a: Int {
      if uncolored.has(a) or clashing.has(a) { (old uncolored).has(a) }
    }

    invariant every a in 0..graph.item_count() {
      if was_removed(a, old uncolored, uncolored) {
        measure.amount(a) <= greatest and every b in 0..graph.item_count() {
          if clashing.has(b) or was_removed(b, old uncolored, uncolored) { not graph.links(a, b) }
        }
      }
    }

    uncolored.remove(item)
    clashing.remove_all(graph.neighbors(item))
    greatest = max(greatest, match measure {
      :size => 1
      :weight(weights) => weights[item]
    })

    from = item + 1
  }

  greatest
}

spec fn was_removed(item: Int, before: BitSet, after: BitSet) -> Bool {
  is_in(before, item) and not is_in(after, item)
}

// If the removed items all clash with each other, a clique had at most one of them.
proof fn loses_at_most_one(
  graph: Graph,
  group: [Int],
  before: BitSet,
  after: BitSet,
  measure: Measure,
  greatest: Int,
) {
  require is_clique(graph, group), greatest >= 0
  require every a in group {
    if is_in(after, a) { is_in(before, a) }
  }

  require every a in group {
    if was_removed(a, before, after) {
      measure.amount(a) <= greatest and every b in group {
        if was_removed(b, before, after) { not graph.links(a, b) }
      }
    }
  }

  claim amount_within(group, before, measure) <= greatest + amount_within(group, after, measure)
}
