// Facts about groups that several proofs use. None of this is compiled.

import bitset { BitSet }
import ../graph { Graph }
import ../order { Order }
import ./group_terms {
  are_items, can_join, count_in, is_choice, is_clique, group_weight, includes, is_in, is_maximal,
  same_members, weight_of,
}

// Adding up the items of `part` as they're met in `whole` gives the same sum.
pub proof fn sum_of_part(whole: [Int], part: [Int], f: fn(Int) -> Int) {
  require whole.all_distinct(item => item), part.all_distinct(item => item), includes(whole, part)
  claim whole.sum(item => if part.has(item) { f(item) } else { 0 }) == part.sum(f)
  decreases part.size

  if part.size > 0 { sum_of_part(whole, part[..part.size - 1], f) }
}

pub proof fn order_is_irrelevant(graph: Graph, a: [Int], b: [Int]) {
  require is_permutation(a, b), is_maximal(graph, b)
  claim is_maximal(graph, a) and same_members(a, b) and a.size == b.size

  permutation_has_same_items(a, b)
}

pub proof fn same_when_ascending(a: [Int], b: [Int]) {
  require a.is_sorted(), a.all_distinct(item => item), b.is_sorted(), b.all_distinct(item => item)
  claim same_members(a, b) == (a == b)

  if same_members(a, b) { same_members_sorted(a, b, (x, y) => x < y) }
}

// If `ranked` is the graph renumbered by the order, its maximal groups are the choices from the
// order's items.
pub proof fn renumbering_keeps_groups(
  graph: Graph,
  ranked: Graph,
  order: Order,
  allowed: BitSet,
  choice: [Int],
  image: [Int],
) {
  require ranked.item_count() == order.items.size, are_items(graph, order.chosen)
  require every a in 0..order.items.size {
    every b in 0..order.items.size {
      ranked.links(a, b) == graph.links(order.items[a], order.items[b])
    }
  }

  require image.size == choice.size,
    every at, rank in image {
      0 <= rank < order.items.size and order.items[rank] == choice[at]
    }

  require every item in choice { is_in(allowed, item) }
  claim is_maximal(ranked, image) == is_choice(graph, order.chosen, allowed, choice)

  prove is_clique(ranked, image) == is_clique(graph, choice)
  prove every rank, item in order.items {
    can_join(ranked, image, rank) == can_join(graph, choice, item)
  }
}

pub proof fn cliques_join(graph: Graph, a: [Int], b: [Int]) {
  require is_clique(graph, a), is_clique(graph, b), every item in b { can_join(graph, a, item) }
  claim is_clique(graph, a + b)
  claim every item in 0..graph.item_count() {
    can_join(graph, a + b, item) == (can_join(graph, a, item) and can_join(graph, b, item))
  }
}

pub proof fn same_weights(a: [Int], a_weights: [Int], b: [Int], b_weights: [Int]) {
  require a.size == b.size,
    every at in 0..a.size { weight_of(a_weights, a[at]) == weight_of(b_weights, b[at]) }
  claim group_weight(a, a_weights) == group_weight(b, b_weights)
}

pub proof fn count_falls(graph: Graph, before: BitSet, after: BitSet, lost: Int) {
  require every item in 0..graph.item_count() {
    if is_in(after, item) { is_in(before, item) }
  }

  require 0 <= lost < graph.item_count(), is_in(before, lost), not is_in(after, lost)
  claim count_in(graph, after) < count_in(graph, before)

  count_differs_at(
    range_list(0, graph.item_count()),
    lost,
    item => is_in(after, item) or item == lost,
    item => is_in(after, item),
  )
}
