// Finds the heaviest group by branch and bound. It makes the listing's own walk, but skips each
// node that can't beat the best group so far.

import ./coloring
import ./graph { Graph }
import ./node { Node }
import ./order { Order }
import ./query { Query }
import ./search { Search }

// The weight is an i128 so that no sum of Ints can overflow it.
pub data WeightedGroup { members: List<Int>, weight: i128 }

// The search runs on a copy of the graph that has the heaviest items first. It then meets a heavy
// group early, and each color gathers items of similar weight, which makes the bounds much tighter.
pub fn find(graph: Graph, weights: [Int], query: Query) -> WeightedGroup? {
  proved require weights.size == graph.item_count()

  order = Order.heaviest_first(weights)
  ranked_weights = order.items.map(item => weights[item])
  ranked_query = Query { ..query, required: query.required.map(item => Int(order.ranks[item])) }
  best = try branch_and_bound(graph.renumbered(order), ranked_weights, ranked_query)
  WeightedGroup { ..best, members: best.members.map(rank => Int(order.items[rank])).sorted() }
}

fn branch_and_bound(graph: Graph, weights: [Int], query: Query) -> WeightedGroup? {
  var search = Search.new(graph, query), best: WeightedGroup? = none
  while not search.is_finished() {
    if best is some(group)
        and search.new_node() is some(node)
        and weight_ceiling(graph, weights, node) <= group.weight {
      search.skip_node()
    } else if search.step() is some(members) {
      // This beats the best so far, or its node would have been skipped.
      best = WeightedGroup { members, weight: total_weight(members, weights) }
    }
  }

  best
}

// None of the node's groups weighs more than this. It's exact if there are no candidates.
fn weight_ceiling(graph: Graph, weights: [Int], node: Node) -> i128 {
  total_weight(node.members, weights) + coloring.weight_bound(graph, node.candidates, weights)
}

fn total_weight(members: [Int], weights: [Int]) -> i128 {
  var total: i128 = 0
  for member in members { total += weights[member] }
  total
}
