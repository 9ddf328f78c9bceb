// Finds the heaviest group, as the required members and the heaviest choice from the other items.
// Parts that no clash joins are searched one by one.

import bitset { BitSet }
import ../../graph { Graph }
import ../../order { Order }
import ../../proofs/choices {
  best_of_all_parts, best_takes_share, choice_completes_heaviest, choices_are_small, is_best_so_far,
  is_choice, is_heaviest_choice, is_joinable, is_split, renumbering_keeps_groups, same_weights,
}
import ../../proofs/group_lemmas { order_is_irrelevant }
import ../../proofs/group_terms {
  are_items, group_weight, is_heaviest, is_maximal, qualifies, same_members,
}
import ../node { Node }
import ../query { Query }
import ../weighted_group { WeightedGroup }
import ./branch_and_bound { branch_and_bound, total_weight }
import ./lost_items { lost_items }
import ./parts

// Only the items that go with all the required ones are searched, however many others there are.
pub fn find(graph: Graph, weights: [Int], query: Query) -> WeightedGroup? {
  proved require weights.size == graph.item_count()
  claim is_heaviest(graph, weights, query, result)

  root = try Node.root(graph, query.required, query.ruled_out)
  joinable = root.joinable()
  choice = heaviest_addition(graph, weights, query, root, joinable)
  proof choice_completes_heaviest(graph, weights, query, root, joinable, choice)
  sorted_group(proof_only(graph), weights, root.members + (try choice))
}

// The heaviest choice that brings the root's members within the query's size bounds.
fn heaviest_addition(
  graph: Graph,
  weights: [Int],
  query: Query,
  root: Node,
  joinable: BitSet,
) -> List<Int>? {
  proved require weights.size == graph.item_count(), is_joinable(graph, root, joinable)
  claim is_heaviest_choice(
    graph,
    weights,
    joinable,
    root.candidates,
    query.min_size - root.members.size,
    query.max_size - root.members.size,
    result,
  ) by {
    choices_are_small(graph, root, joinable)
  }

  taken = root.members.size
  if query.max_size < taken { return none }

  fewest = max(query.min_size, taken) - taken
  if fewest == 0 and query.max_size >= graph.item_count() {
    heaviest_by_parts(graph, weights, joinable, root.candidates)
  } else {
    // What one part gives decides how many the others may, so they're searched together.
    heaviest_choice(graph, weights, joinable, root.candidates, fewest, query.max_size - taken)
  }
}

fn sorted_group(graph: ProofOnly<Graph>, weights: [Int], take members: List<Int>) -> WeightedGroup {
  proved require weights.size == graph.item_count(), is_maximal(graph, members)
  claim is_maximal(graph, result.members) and result.members.is_sorted()
  claim same_members(result.members, old members) and result.members.size == (old members).size
  claim result.weight == group_weight(result.members, weights)
    and result.weight == group_weight(old members, weights)

  members.sort()
  proof order_is_irrelevant(graph, members, old members)
  WeightedGroup { members, weight: total_weight(members, weights) }
}

// A ceiling may be a little loose for each part. In one search that would add up, until no node
// could be skipped.
fn heaviest_by_parts(graph: Graph, weights: [Int], items: BitSet, allowed: BitSet) -> List<Int>? {
  proved require weights.size == graph.item_count(), are_items(graph, items)
  claim is_heaviest_choice(graph, weights, items, allowed, 0, Int.max_value(), result)

  // The easiest come first, since one that has no choice settles the answer.
  queue = parts.split(graph, items).sorted_by(part => part.count_shared(allowed))
  prove is_split(graph, items, queue)

  var best = List<Int>()
  for done, part in queue {
    // `best` is the heaviest choice from the parts that are done.
    invariant is_best_so_far(graph, weights, items, allowed, queue[..done], best)

    share = heaviest_choice(graph, weights, part, allowed, 0, Int.max_value())
    proof best_takes_share(graph, weights, items, allowed, queue, done, best, share)
    best += try share
  }

  proof best_of_all_parts(graph, weights, items, allowed, queue, best)
  best
}

// The search runs on a copy of the part that has the heaviest items first. It then meets a heavy
// group early, and each color gathers items of similar weight, which makes the ceilings much
// tighter.
fn heaviest_choice(
  graph: Graph,
  weights: [Int],
  part: BitSet,
  allowed: BitSet,
  min_size: Int,
  max_size: Int,
) -> List<Int>? {
  proved require weights.size == graph.item_count(), are_items(graph, part)
  claim is_heaviest_choice(graph, weights, part, allowed, min_size, max_size, result)

  order = Order.heaviest_first(part, weights)
  ranked_graph = graph.renumbered(order)
  ranked_weights = order.items.map(item => weights[item])
  ranks = List.filled_by(order.items.size, rank => Size(rank))
  ruled_out = BitSet.of(ranks.filter(rank => not allowed.has(order.items[rank])))
  ranked_query = Query { ruled_out: lost_items(ranked_graph, ruled_out), min_size, max_size }

  prove every rank, item in order.items { ruled_out.has(rank) == not allowed.has(item) } by {
    prove ranks[rank] == rank
  }

  ranked_best = branch_and_bound(ranked_graph, ranked_weights, ranked_query)
  prove every choice: List<Int> {
    if is_choice(graph, part, allowed, choice) and min_size <= choice.size <= max_size {
      ranked_best is some(best) and group_weight(choice, weights) <= best.weight
    }
  } by {
    spec ranked = choice.map(item => Int(order.ranks.get(item) else 0))
    renumbering_keeps_groups(graph, ranked_graph, order, allowed, choice, ranked)
    same_weights(choice, weights, ranked, ranked_weights)
    prove every rank in ranked { not ruled_out.has(rank) }
    prove qualifies(ranked_graph, ranked_query, ranked)
  }

  best = try ranked_best
  members = best.members.map(rank => Int(order.items[rank]))
  proof renumbering_keeps_groups(graph, ranked_graph, order, allowed, members, best.members)
  proof same_weights(best.members, ranked_weights, members, weights)
  members
}
