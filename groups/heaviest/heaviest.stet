// Finds the heaviest group, as the required members and the heaviest choice from the other items.
// Parts that no clash joins are searched one by one.

import bitset { BitSet }
import ../../graph { Graph }
import ../../order { Order }
import ../../proofs/choices {
  choice_completes_group, choice_in, cliques_join, group_has_choice, is_choice, is_in_any,
  renumbering_keeps_groups, same_weights, share_is_choice, weight_in_any,
}
import ../../proofs/group_lemmas { order_is_irrelevant }
import ../../proofs/group_terms {
  are_items, can_join, group_weight, is_clique, is_heaviest, is_in, qualifies, weight_of,
}
import ../node { Node }
import ../query { Query }
import ../weighted_group { WeightedGroup }
import ./branch_and_bound { branch_and_bound, total_weight }
import ./lost_items { lost_items }
import ./parts { stands_apart }

// Only the items that go with all the required ones are searched, however many others there are.
pub fn find(graph: Graph, weights: [Int], query: Query) -> WeightedGroup? {
  proved require weights.size == graph.item_count()
  claim is_heaviest(graph, weights, query, result)

  root = try Node.root(graph, query.required, query.ruled_out)
  joinable = root.joinable()
  prove every item: Int { joinable.has(item) == can_join(graph, root.members, item) }
  prove every group: List<Int> {
    if qualifies(graph, query, group) {
      is_choice(graph, joinable, root.candidates, choice_in(root, group))
        and group.size == root.members.size + choice_in(root, group).size
        and group.size <= graph.item_count()
        and group_weight(group, weights)
          == group_weight(root.members, weights) + group_weight(choice_in(root, group), weights)
    }
  } by {
    group_has_choice(graph, root, joinable, group, weights)
  }

  if query.max_size < root.members.size { return none }
  fewest = max(query.min_size, root.members.size) - root.members.size
  most = query.max_size - root.members.size
  choice = try if fewest == 0 and query.max_size >= graph.item_count() {
    heaviest_by_parts(graph, weights, joinable, root.candidates)
  } else {
    // What one part gives decides how many the others may, so they're searched together.
    heaviest_choice(graph, weights, joinable, root.candidates, fewest, most)
  }

  proof choice_completes_group(graph, root, joinable, choice)
  var members = copy root.members
  members.extend(choice)
  spec unsorted = members
  members.sort()
  proof order_is_irrelevant(graph, members, unsorted)
  prove qualifies(graph, query, members)
  prove group_weight(members, weights)
    == group_weight(root.members, weights) + group_weight(choice, weights)
  WeightedGroup { members, weight: total_weight(members, weights) }
}

// A ceiling may be a little loose for each part. In one search that would add up, until no node
// could be skipped.
fn heaviest_by_parts(graph: Graph, weights: [Int], items: BitSet, allowed: BitSet) -> List<Int>? {
  proved require weights.size == graph.item_count(), are_items(graph, items)
  claim if result is some(best) { is_choice(graph, items, allowed, best) }
  claim every choice: List<Int> {
    if is_choice(graph, items, allowed, choice) {
      result is some(best) and group_weight(choice, weights) <= group_weight(best, weights)
    }
  }

  // The easiest come first, since one that has no choice settles the answer.
  queue = parts.split(graph, items).sorted_by(part => part.count_shared(allowed))
  prove every item: Int {
    queue.count(part => is_in(part, item)) == Int(items.has(item))
  }

  prove every part in queue { stands_apart(graph, part, items) }

  var best = List<Int>()
  for done, part in queue {
    // `best` is the heaviest choice from the parts that are done.
    invariant is_clique(graph, best) and every item in best {
      is_in(items, item) and is_in(allowed, item) and is_in_any(queue[..done], item)
    }

    invariant every item in 0..graph.item_count() {
      if is_in_any(queue[..done], item) { not can_join(graph, best, item) }
    }

    invariant every choice: List<Int> {
      if is_choice(graph, items, allowed, choice) {
        weight_in_any(choice, queue[..done], weights) <= group_weight(best, weights)
      }
    }

    prove stands_apart(graph, part, items)
    prove every item: Int {
      is_in_any(queue[..done + 1], item) == (is_in_any(queue[..done], item) or is_in(part, item))
        and not (is_in_any(queue[..done], item) and is_in(part, item))
    }

    prove every choice: List<Int> {
      if is_choice(graph, items, allowed, choice) {
        is_choice(graph, part, allowed, choice.filter(item => is_in(part, item)))
          and weight_in_any(choice, queue[..done + 1], weights)
            == weight_in_any(choice, queue[..done], weights)
              + group_weight(choice.filter(item => is_in(part, item)), weights)
      }
    } by {
      share_is_choice(graph, items, part, allowed, choice)
      filter_sum(choice, item => is_in(part, item), item => weight_of(weights, item))
    }

    share = try heaviest_choice(graph, weights, part, allowed, 0, Int.max_value())
    proof cliques_join(graph, best, share)
    best += share
  }

  prove every item: Int { is_in_any(queue, item) == items.has(item) }
  prove every choice: List<Int> {
    if is_choice(graph, items, allowed, choice) {
      weight_in_any(choice, queue, weights) == group_weight(choice, weights)
    }
  }

  best
}

// The search runs on a copy of the part that has the heaviest items first. It then meets a heavy
// group early, and each color gathers items of similar weight, which makes the bounds much tighter.
fn heaviest_choice(
  graph: Graph,
  weights: [Int],
  part: BitSet,
  allowed: BitSet,
  min_size: Int,
  max_size: Int,
) -> List<Int>? {
  proved require weights.size == graph.item_count(), are_items(graph, part)
  claim if result is some(best) {
    is_choice(graph, part, allowed, best) and min_size <= best.size <= max_size
  }

  claim every choice: List<Int> {
    if is_choice(graph, part, allowed, choice) and min_size <= choice.size <= max_size {
      result is some(best) and group_weight(choice, weights) <= group_weight(best, weights)
    }
  }

  order = Order.heaviest_first(part, weights)
  ranked_graph = graph.renumbered(order)
  ranked_weights = order.items.map(item => weights[item])
  ranks = List.filled_by(order.items.size, rank => Size(rank))
  ruled_out = BitSet.of(ranks.filter(rank => not allowed.has(order.items[rank])))
  ranked_query = Query { ruled_out: lost_items(ranked_graph, ruled_out), min_size, max_size }

  prove every rank, item in order.items { ruled_out.has(rank) == not allowed.has(item) } by {
    prove ranks[rank] == rank
  }

  ranked_best = branch_and_bound(ranked_graph, ranked_weights, ranked_query)
  prove every choice: List<Int> {
    if is_choice(graph, part, allowed, choice) and min_size <= choice.size <= max_size {
      ranked_best is some(best) and group_weight(choice, weights) <= best.weight
    }
  } by {
    spec ranked = choice.map(item => Int(order.ranks.get(item) else 0))
    renumbering_keeps_groups(graph, ranked_graph, order, allowed, choice, ranked)
    same_weights(choice, weights, ranked, ranked_weights)
    prove every rank in ranked { not ruled_out.has(rank) }
    prove qualifies(ranked_graph, ranked_query, ranked)
  }

  best = try ranked_best
  members = best.members.map(rank => Int(order.items[rank]))
  proof renumbering_keeps_groups(graph, ranked_graph, order, allowed, members, best.members)
  proof same_weights(best.members, ranked_weights, members, weights)
  members
}
