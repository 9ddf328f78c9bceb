// What the heaviest search knows about a choice, which is what a group takes from some of the
// items. None of this is compiled.

import bitset { BitSet }
import ../graph { Graph }
import ../groups/heaviest/parts { stands_apart }
import ../groups/node { Node, weight_of_covered }
import ../groups/query { Query }
import ../order { Order }
import ./group_lemmas { sum_of_part }
import ./group_terms {
  are_items, can_join, group_weight, includes, is_clique, is_in, is_maximal, qualifies, weight_of,
}

// The choice is a maximal group of the graph that has just the part's items, and all of its members
// are allowed.
pub spec fn is_choice(graph: Graph, part: BitSet, allowed: BitSet, choice: [Int]) -> Bool {
  is_clique(graph, choice)
    and (every item in choice { is_in(part, item) and is_in(allowed, item) })
    and every item in 0..graph.item_count() {
      if part.has(item) { not can_join(graph, choice, item) }
    }
}

// The answer is a choice within the size bounds, and no other such choice weighs more. It's none
// only if there's no such choice.
pub spec fn is_heaviest_choice(
  graph: Graph,
  weights: [Int],
  part: BitSet,
  allowed: BitSet,
  min_size: Int,
  max_size: Int,
  answer: List<Int>?,
) -> Bool {
  (if answer is some(best) {
    is_choice(graph, part, allowed, best) and min_size <= best.size <= max_size
  })
    and every choice: List<Int> {
      if is_choice(graph, part, allowed, choice) and min_size <= choice.size <= max_size {
        answer is some(best) and group_weight(choice, weights) <= group_weight(best, weights)
      }
    }
}

// The set has just the items that could join the node's members.
pub spec fn is_joinable(graph: Graph, node: Node, joinable: BitSet) -> Bool {
  node.is_valid(graph)
    and every item: Int { joinable.has(item) == can_join(graph, node.members, item) }
}

// If the root stands for the query's groups, its heaviest choice completes the heaviest of them.
pub proof fn choice_completes_heaviest(
  graph: Graph,
  weights: [Int],
  query: Query,
  root: Node,
  joinable: BitSet,
  answer: List<Int>?,
) {
  require is_joinable(graph, root, joinable)
  require includes(root.members, query.required), root.rules_out(query.ruled_out)
  require every group: List<Int> {
    if qualifies(graph, query, group) { root.covers(group) }
  }

  require is_heaviest_choice(
    graph,
    weights,
    joinable,
    root.candidates,
    query.min_size - root.members.size,
    query.max_size - root.members.size,
    answer,
  )
  claim if answer is some(best) { qualifies(graph, query, root.members + best) }
  claim every group: List<Int> {
    if qualifies(graph, query, group) {
      answer is some(best)
        and group_weight(group, weights) <= group_weight(root.members + best, weights)
    }
  } by {
    group_has_choice(graph, root, joinable, group, weights)
  }

  if answer is some(best) { choice_completes_group(graph, root, joinable, best) }
}

// So a maximum size of all the graph's items is the same as no maximum.
pub proof fn choices_are_small(graph: Graph, node: Node, joinable: BitSet) {
  require is_joinable(graph, node, joinable)
  claim every choice: List<Int> {
    if is_choice(graph, joinable, node.candidates, choice) {
      node.members.size + choice.size <= graph.item_count()
    }
  } by {
    choice_completes_group(graph, node, joinable, choice)
  }
}

// What a group has besides the node's members.
spec fn choice_in(node: Node, group: [Int]) -> [Int] {
  group.filter(item => is_in(node.candidates, item))
}

// A node's groups are its members with a choice from the items that could join them.
proof fn group_has_choice(
  graph: Graph,
  node: Node,
  joinable: BitSet,
  group: [Int],
  weights: [Int],
) {
  require is_joinable(graph, node, joinable), is_maximal(graph, group), node.covers(group)

  spec choice = choice_in(node, group)
  claim is_choice(graph, joinable, node.candidates, choice)
  claim group.size == node.members.size + choice.size and group.size <= graph.item_count()
  claim group_weight(group, weights)
    == group_weight(node.members, weights) + group_weight(choice, weights)

  filter_is(group, item => is_in(node.candidates, item))
  weight_of_covered(graph, node, group, weights)
  sum_of_part(group, node.members, _ => 1)
  prove every item in group { node.members.has(item) != is_in(node.candidates, item) }
  pigeonhole_in_range(group, item => item, 0, graph.item_count())
  prove every item in 0..graph.item_count() {
    if joinable.has(item) { not can_join(graph, choice, item) }
  } by {
    prove not can_join(graph, group, item)
  }
}

proof fn choice_completes_group(graph: Graph, node: Node, joinable: BitSet, choice: [Int]) {
  require is_joinable(graph, node, joinable), is_choice(graph, joinable, node.candidates, choice)
  claim is_maximal(graph, node.members + choice) and node.covers(node.members + choice)
  claim node.members.size + choice.size <= graph.item_count()

  pigeonhole_in_range(node.members + choice, item => item, 0, graph.item_count())
}

// Each of the items is in one of the parts, and no clash joins one part to another.
pub spec fn is_split(graph: Graph, items: BitSet, parts: [BitSet]) -> Bool {
  (every item: Int {
    parts.count(part => is_in(part, item)) == Int(items.has(item))
  }) and every part in parts { stands_apart(graph, part, items) }
}

// `best` is a choice from the parts that are done, and no choice takes more weight from those.
pub spec fn is_best_so_far(
  graph: Graph,
  weights: [Int],
  items: BitSet,
  allowed: BitSet,
  done: [BitSet],
  best: [Int],
) -> Bool {
  is_clique(graph, best)
    and (every item in best {
      is_in(items, item) and is_in(allowed, item) and is_in_any(done, item)
    })
    and (every item in 0..graph.item_count() {
      if is_in_any(done, item) { not can_join(graph, best, item) }
    })
    and every choice: List<Int> {
      if is_choice(graph, items, allowed, choice) {
        weight_in_any(choice, done, weights) <= group_weight(best, weights)
      }
    }
}

spec fn is_in_any(parts: [BitSet], item: Int) -> Bool { parts.count(part => is_in(part, item)) > 0 }

spec fn weight_in_any(group: [Int], parts: [BitSet], weights: [Int]) -> Int {
  group.sum(item => if is_in_any(parts, item) { weight_of(weights, item) } else { 0 })
}

// The best so far stays so with the next part's heaviest choice. If that part has none, there's no
// choice at all.
pub proof fn best_takes_share(
  graph: Graph,
  weights: [Int],
  items: BitSet,
  allowed: BitSet,
  parts: [BitSet],
  done: Int,
  best: [Int],
  answer: List<Int>?,
) {
  require are_items(graph, items), is_split(graph, items, parts), 0 <= done < parts.size
  require is_best_so_far(graph, weights, items, allowed, parts[..done], best)
  require is_heaviest_choice(graph, weights, parts[done], allowed, 0, Int.max_value(), answer)
  claim if answer is some(share) {
    is_best_so_far(graph, weights, items, allowed, parts[..done + 1], best + share)
  } else {
    every choice: List<Int> { not is_choice(graph, items, allowed, choice) }
  }

  spec part = parts[done]
  prove stands_apart(graph, part, items)
  prove every item: Int {
    is_in_any(parts[..done + 1], item) == (is_in_any(parts[..done], item) or is_in(part, item))
      and not (is_in_any(parts[..done], item) and is_in(part, item))
  }

  prove every choice: List<Int> {
    if is_choice(graph, items, allowed, choice) {
      answer is some(share)
        and weight_in_any(choice, parts[..done + 1], weights)
          <= weight_in_any(choice, parts[..done], weights) + group_weight(share, weights)
    }
  } by {
    share_is_choice(graph, items, part, allowed, choice)
    filter_sum(choice, item => is_in(part, item), item => weight_of(weights, item))
    prove weight_in_any(choice, parts[..done + 1], weights)
      == weight_in_any(choice, parts[..done], weights)
        + group_weight(choice.filter(item => is_in(part, item)), weights)
  }

  if answer is some(share) { cliques_join(graph, best, share) }
}

pub proof fn best_of_all_parts(
  graph: Graph,
  weights: [Int],
  items: BitSet,
  allowed: BitSet,
  parts: [BitSet],
  best: List<Int>,
) {
  require is_split(graph, items, parts), is_best_so_far(graph, weights, items, allowed, parts, best)
  claim is_heaviest_choice(graph, weights, items, allowed, 0, Int.max_value(), best)

  // This bounds the size of `best`. Without it, the proof is slow.
  pigeonhole_in_range(best, item => item, 0, graph.item_count())
}

// What a choice has of one part is a choice from that part.
proof fn share_is_choice(
  graph: Graph,
  items: BitSet,
  part: BitSet,
  allowed: BitSet,
  choice: [Int],
) {
  require stands_apart(graph, part, items), is_choice(graph, items, allowed, choice)

  spec share = choice.filter(item => is_in(part, item))
  claim is_choice(graph, part, allowed, share)
}

proof fn cliques_join(graph: Graph, a: [Int], b: [Int]) {
  require is_clique(graph, a), is_clique(graph, b), every item in b { can_join(graph, a, item) }
  claim is_clique(graph, a + b)
  claim every item in 0..graph.item_count() {
    can_join(graph, a + b, item) == (can_join(graph, a, item) and can_join(graph, b, item))
  }
}

// If `ranked` is the graph renumbered by the order, its maximal groups are the choices from the
// order's items.
pub proof fn renumbering_keeps_groups(
  graph: Graph,
  ranked: Graph,
  order: Order,
  allowed: BitSet,
  choice: [Int],
  image: [Int],
) {
  require ranked.item_count() == order.items.size, are_items(graph, order.chosen)
  require every a in 0..order.items.size {
    every b in 0..order.items.size {
      ranked.links(a, b) == graph.links(order.items[a], order.items[b])
    }
  }

  require image.size == choice.size,
    every at, rank in image {
      0 <= rank < order.items.size and order.items[rank] == choice[at]
    }

  require every item in choice { is_in(allowed, item) }
  claim is_maximal(ranked, image) == is_choice(graph, order.chosen, allowed, choice)

  prove is_clique(ranked, image) == is_clique(graph, choice)
  prove every rank, item in order.items {
    can_join(ranked, image, rank) == can_join(graph, choice, item)
  }
}

pub proof fn same_weights(a: [Int], a_weights: [Int], b: [Int], b_weights: [Int]) {
  require a.size == b.size,
    every at in 0..a.size { weight_of(a_weights, a[at]) == weight_of(b_weights, b[at]) }
  claim group_weight(a, a_weights) == group_weight(b, b_weights)
}
