// Finds the heaviest group by branch and bound. It makes the listing's own walk, but skips each
// node that can't beat the best group so far.

import ./coloring
import ./graph { Graph }
import ./node { Node }
import ./query { Problem, Query }
import ./search { Search }

// The weight is an i128 so that no sum of Ints can overflow it.
pub data WeightedGroup { members: List<Int>, weight: i128 }

pub fn find(graph: Graph, weights: [Int], query: Query) -> WeightedGroup? fails Problem {
  if weights.size != graph.item_count() {
    fail :wrong_weight_count(weights.size, graph.item_count())
  }

  if weights.find_where(weight => weight < 0) is some(position) { fail :negative_weight(position) }

  var search = Search.new(graph, query), best: WeightedGroup? = none
  while not search.is_finished() {
    if best is some(group)
        and search.new_node() is some(node)
        and weight_ceiling(graph, weights, node) <= group.weight {
      search.skip_node()
    } else if search.step() is some(members) {
      // This beats the best so far, or its node would have been skipped.
      best = WeightedGroup { members, weight: total_weight(members, weights) }
    }
  }

  best
}

// None of the node's groups weighs more than this. It's exact if there are no candidates.
fn weight_ceiling(graph: Graph, weights: [Int], node: Node) -> i128 {
  total_weight(node.member_list(), weights)
    + coloring.weight_bound(graph, node.candidates, item => weights[item])
}

fn total_weight(members: [Int], weights: [Int]) -> i128 {
  var total: i128 = 0
  for member in members { total += weights[member] }
  total
}
