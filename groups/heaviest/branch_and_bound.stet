// Finds the heaviest group of a whole graph. It makes the listing's own walk, but skips each node
// that can't beat the best group so far.

import ../../graph { Graph }
import ../../proofs/group_lemmas { sum_of_part }
import ../../proofs/group_terms {
  group_weight, is_clique, is_genuine, is_heaviest, qualifies, same_members, weight_of,
}
import ../coloring
import ../node { Node, weight_of_covered }
import ../query { Query }
import ../search { start_search }
import ../weighted_group { WeightedGroup }

pub fn branch_and_bound(graph: Graph, weights: [Int], query: Query) -> WeightedGroup? {
  proved require weights.size == graph.item_count()

  // The answer would be right in any order, but could take exponentially longer.
  proved require every item in 1..weights.size { weights[item - 1] >= weights[item] }
  claim is_heaviest(graph, weights, query, result)

  var search = start_search(graph, query), best: WeightedGroup? = none
  while not search.is_finished() {
    decreases search.work_left()

    // The best so far is a real group, and outweighs or equals each one that's been crossed off.
    invariant is_genuine(graph, weights, query, best)
    invariant every group: List<Int> {
      if qualifies(graph, query, group) and search.times_left(group) == 0 {
        best is some(leader) and group_weight(group, weights) <= leader.weight
      }
    }

    if best is some(leader)
        and search.new_node() is some(node)
        and node_ceiling(graph, weights, node) <= leader.weight {
      search.skip_node()
    } else if search.step() is some(members) {
      weight = total_weight(members, weights)
      prove every group: List<Int> {
        if is_clique(graph, group) and same_members(members, group) {
          group_weight(group, weights) == weight
        }
      } by {
        sum_of_part(group, members, item => weight_of(weights, item))
      }

      // The ceiling has already ruled out a lighter group, but only speed should depend on that.
      if best is some(leader) and weight <= leader.weight { continue }
      best = WeightedGroup { members, weight }
    }
  }

  best
}

// None of the node's groups weighs more than this.
fn node_ceiling(graph: Graph, weights: [Int], node: Node) -> i128 {
  proved require node.is_valid(graph), weights.size == graph.item_count()
  claim every group: List<Int> {
    if is_clique(graph, group) and node.covers(group) { group_weight(group, weights) <= result }
  } by {
    weight_of_covered(graph, node, group, weights)
  }

  total_weight(node.members, weights) + coloring.weight_ceiling(graph, node.candidates, weights)
}

pub fn total_weight(members: [Int], weights: [Int]) -> i128 {
  proved require every member in members { 0 <= member < weights.size }
  claim result == group_weight(members, weights)
  claim members.size * Int.min_value() <= result <= members.size * Int.max_value()

  var total: i128 = 0
  for member in members { total += weights[member] }
  total
}
