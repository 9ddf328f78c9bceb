// What the heaviest search knows about a choice, which is what a group takes from some of the
// items. None of this is compiled.

import bitset { BitSet }
import ../graph { Graph }
import ../groups/heaviest/parts { stands_apart }
import ../groups/node { Node, weight_of_covered }
import ../order { Order }
import ./group_lemmas { sum_of_part }
import ./group_terms { are_items, can_join, group_weight, is_clique, is_in, is_maximal, weight_of }

// The choice is a maximal group of the graph that has just the part's items, and all of its members
// are allowed.
pub spec fn is_choice(graph: Graph, part: BitSet, allowed: BitSet, choice: [Int]) -> Bool {
  is_clique(graph, choice)
    and (every item in choice { is_in(part, item) and is_in(allowed, item) })
    and every item in 0..graph.item_count() {
      if part.has(item) { not can_join(graph, choice, item) }
    }
}

// What a group has besides the node's members.
pub spec fn choice_in(node: Node, group: [Int]) -> [Int] {
  group.filter(item => is_in(node.candidates, item))
}

// A node's groups are its members with a choice from the items that could join them.
pub proof fn group_has_choice(
  graph: Graph,
  node: Node,
  joinable: BitSet,
  group: [Int],
  weights: [Int],
) {
  require node.is_valid(graph), is_maximal(graph, group), node.covers(group)
  require every item: Int { joinable.has(item) == can_join(graph, node.members, item) }

  spec choice = choice_in(node, group)
  claim is_choice(graph, joinable, node.candidates, choice)
  claim group.size == node.members.size + choice.size and group.size <= graph.item_count()
  claim group_weight(group, weights)
    == group_weight(node.members, weights) + group_weight(choice, weights)

  filter_is(group, item => is_in(node.candidates, item))
  filter_sum(group, item => is_in(node.candidates, item), item => weight_of(weights, item))
  weight_of_covered(graph, node, group, weights)
  sum_of_part(group, node.members, _ => 1)
  prove every item in group { node.members.has(item) != is_in(node.candidates, item) }
  pigeonhole_in_range(group, item => item, 0, graph.item_count())
  prove every item in 0..graph.item_count() {
    if joinable.has(item) { not can_join(graph, choice, item) }
  } by {
    prove not can_join(graph, group, item)
  }
}

pub proof fn choice_completes_group(graph: Graph, node: Node, joinable: BitSet, choice: [Int]) {
  require node.is_valid(graph), is_choice(graph, joinable, node.candidates, choice)
  require every item: Int { joinable.has(item) == can_join(graph, node.members, item) }
  claim is_maximal(graph, node.members + choice) and node.covers(node.members + choice)
  claim node.members.size + choice.size <= graph.item_count()

  pigeonhole_in_range(node.members + choice, item => item, 0, graph.item_count())
}

pub spec fn is_in_any(parts: [BitSet], item: Int) -> Bool {
  parts.count(part => is_in(part, item)) > 0
}

// What a choice has of one part is a choice from that part.
pub proof fn share_is_choice(
  graph: Graph,
  items: BitSet,
  part: BitSet,
  allowed: BitSet,
  choice: [Int],
) {
  require stands_apart(graph, part, items), is_choice(graph, items, allowed, choice)

  spec share = choice.filter(item => is_in(part, item))
  claim is_choice(graph, part, allowed, share)
}

pub spec fn weight_in_any(group: [Int], some_parts: [BitSet], weights: [Int]) -> Int {
  group.sum(item => if is_in_any(some_parts, item) { weight_of(weights, item) } else { 0 })
}

// If `ranked` is the graph renumbered by the order, its maximal groups are the choices from the
// order's items.
pub proof fn renumbering_keeps_groups(
  graph: Graph,
  ranked: Graph,
  order: Order,
  allowed: BitSet,
  choice: [Int],
  image: [Int],
) {
  require ranked.item_count() == order.items.size, are_items(graph, order.chosen)
  require every a in 0..order.items.size {
    every b in 0..order.items.size {
      ranked.links(a, b) == graph.links(order.items[a], order.items[b])
    }
  }

  require image.size == choice.size,
    every at, rank in image {
      0 <= rank < order.items.size and order.items[rank] == choice[at]
    }

  require every item in choice { is_in(allowed, item) }
  claim is_maximal(ranked, image) == is_choice(graph, order.chosen, allowed, choice)

  prove is_clique(ranked, image) == is_clique(graph, choice)
  prove every rank, item in order.items {
    can_join(ranked, image, rank) == can_join(graph, choice, item)
  }
}

pub proof fn cliques_join(graph: Graph, a: [Int], b: [Int]) {
  require is_clique(graph, a), is_clique(graph, b), every item in b { can_join(graph, a, item) }
  claim is_clique(graph, a + b)
  claim every item in 0..graph.item_count() {
    can_join(graph, a + b, item) == (can_join(graph, a, item) and can_join(graph, b, item))
  }
}

pub proof fn same_weights(a: [Int], a_weights: [Int], b: [Int], b_weights: [Int]) {
  require a.size == b.size,
    every at in 0..a.size { weight_of(a_weights, a[at]) == weight_of(b_weights, b[at]) }
  claim group_weight(a, a_weights) == group_weight(b, b_weights)
}
