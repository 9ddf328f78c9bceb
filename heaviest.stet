// Finds the heaviest group by branch and bound. It makes the listing's own walk, but skips each
// node that can't beat the best group so far.

import ./coloring
import ./definitions { group_weight, is_clique, qualifies, same_members, weight_of }
import ./graph { Graph }
import ./lemmas
import ./node { Node, weight_of_covered }
import ./order { Order }
import ./query { Query }
import ./search { Search }

// The weight is an i128 so that no sum of Ints can overflow it.
pub data WeightedGroup { members: List<Int>, weight: i128 }

// The answer is a qualifying group with its true weight, and no qualifying group weighs more. It's
// none only if no group qualifies.
pub spec fn is_heaviest(
  graph: Graph,
  weights: [Int],
  query: Query,
  answer: WeightedGroup?,
) -> Bool {
  is_genuine(graph, weights, query, answer) and every group: List<Int> {
    if qualifies(graph, query, group) {
      answer is some(best) and group_weight(group, weights) <= best.weight
    }
  }
}

spec fn is_genuine(graph: Graph, weights: [Int], query: Query, answer: WeightedGroup?) -> Bool {
  if answer is some(best) {
    qualifies(graph, query, best.members)
      and best.members.is_sorted()
      and best.weight == group_weight(best.members, weights)
  }
}

// The search runs on a copy of the graph that has the heaviest items first. It then meets a heavy
// group early, and each color gathers items of similar weight, which makes the bounds much tighter.
pub fn find(graph: Graph, weights: [Int], query: Query) -> WeightedGroup? {
  proved require weights.size == graph.item_count()
  proved require every item in query.required { 0 <= item < graph.item_count() }
  proved require every item in query.ruled_out { 0 <= item < graph.item_count() }
  claim is_heaviest(graph, weights, query, result)

  order = Order.heaviest_first(weights)
  ranked_graph = graph.renumbered(order)
  ranked_weights = order.items.map(item => weights[item])
  ranked_query = Query {
    ..query,
    required: query.required.map(item => Int(order.ranks[item])),
    ruled_out: query.ruled_out.map(item => Int(order.ranks[item])),
  }

  ranked_best = branch_and_bound(ranked_graph, ranked_weights, ranked_query)
  prove every group: List<Int> {
    if qualifies(graph, query, group) {
      ranked_best is some(best) and group_weight(group, weights) <= best.weight
    }
  } by {
    spec ranked = group.map(item => Int(order.ranks[item]))
    lemmas.renumbering_keeps_groups(graph, ranked_graph, order.ranks, order.items, group, ranked)
    lemmas.same_weights(group, weights, ranked, ranked_weights)
    prove qualifies(ranked_graph, ranked_query, ranked)
  }

  best = try ranked_best
  var members = best.members.map(rank => Int(order.items[rank]))
  spec unsorted = members
  proof lemmas.renumbering_keeps_groups(
    ranked_graph, graph, order.items, order.ranks, best.members, members,
  )
  proof lemmas.same_weights(best.members, ranked_weights, members, weights)
  prove every at, item in query.required {
    best.members.has(ranked_query.required[at]) and members.has(item)
  }

  members.sort()
  proof lemmas.order_is_irrelevant(graph, members, unsorted)
  proof permutation_sum(members, unsorted, item => weight_of(weights, item))
  WeightedGroup { members, weight: best.weight }
}

fn branch_and_bound(graph: Graph, weights: [Int], query: Query) -> WeightedGroup? {
  proved require weights.size == graph.item_count()

  // The answer would be right in any order, but could take exponentially longer.
  proved require every item in 1..weights.size { weights[item - 1] >= weights[item] }
  claim is_heaviest(graph, weights, query, result)

  var search = Search.new(graph, query), best: WeightedGroup? = none
  while not search.is_finished() {
    decreases search.work_left()

    // The best so far is a real group, and outweighs or equals each one that's been crossed off.
    invariant is_genuine(graph, weights, query, best)
    invariant every group: List<Int> {
      if qualifies(graph, query, group) and search.times_left(group) == 0 {
        best is some(leader) and group_weight(group, weights) <= leader.weight
      }
    }

    if best is some(leader)
        and search.new_node() is some(node)
        and weight_ceiling(graph, weights, node) <= leader.weight {
      search.skip_node()
    } else if search.step() is some(members) {
      weight = total_weight(members, weights)
      prove every group: List<Int> {
        if is_clique(graph, group) and same_members(members, group) {
          group_weight(group, weights) == weight
        }
      } by {
        lemmas.sum_of_part(group, members, item => weight_of(weights, item))
      }

      // The ceiling has already ruled out a lighter group, but only speed should depend on that.
      if best is some(leader) and weight <= leader.weight { continue }
      best = WeightedGroup { members, weight }
    }
  }

  best
}

// None of the node's groups weighs more than this.
fn weight_ceiling(graph: Graph, weights: [Int], node: Node) -> i128 {
  proved require node.is_valid(graph), weights.size == graph.item_count()
  claim every group: List<Int> {
    if is_clique(graph, group) and node.covers(group) { group_weight(group, weights) <= result }
  } by {
    weight_of_covered(graph, node, group, weights)
  }

  total_weight(node.members, weights) + coloring.weight_bound(graph, node.candidates, weights)
}

fn total_weight(members: [Int], weights: [Int]) -> i128 {
  proved require every member in members { 0 <= member < weights.size }
  claim result == group_weight(members, weights)
  claim members.size * Int.min_value() <= result <= members.size * Int.max_value()

  var total: i128 = 0
  for member in members { total += weights[member] }
  total
}
