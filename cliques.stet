// Finds the groups of items in which every pair is compatible, and which no other item could join.
// In graph theory, those are the maximal cliques.

pub module

must not panic
must terminate

import ./definitions { is_missing, qualifies }
import ./graph
import ./heaviest
import ./query
import ./search

pub type Graph = graph.Graph
pub type Problem = query.Problem
pub type Query = query.Query
pub type Search = search.Search
pub type WeightedGroup = heaviest.WeightedGroup

// Starts a listing of the maximal groups that qualify. Each comes exactly once, and the order
// depends only on the arguments. No searching is done until a group is asked for. It fails if a
// required position has no item.
pub fn groups(graph: Graph, query: Query = Query {}) -> Search fails Problem uses nothing {
  claim fails == query.required.any(item => item < 0 or item >= graph.item_count())
  claim if fails problem {
    problem is :no_such_item(position) and is_missing(graph, query, position)
  }

  claim if succeeds {
    identical(result.graph, graph) and result.query == query and every group: List<Int> {
      if qualifies(graph, query, group) { result.times_left(group) == 1 }
    }
  }

  query.check(graph.item_count())
  Search.new(graph, query)
}

// Returns the heaviest group that `groups` would list, or none if it would list none. Of several
// that weigh the same, the same arguments always get the same one. It fails unless there's one
// weight for each item, no weight is negative and each required position has an item.
pub fn heaviest_group(graph: Graph, weights: [Int], query: Query = Query {}) -> WeightedGroup?
    fails Problem uses nothing {
  claim fails
    == (weights.size != graph.item_count()
      or weights.any(weight => weight < 0)
      or query.required.any(item => item < 0 or item >= graph.item_count()))
  claim if fails problem {
    match problem {
      :no_such_item(position) => is_missing(graph, query, position)
      :negative_weight(position) => 0 <= position < weights.size
        and weights[position] < 0
        and every at in 0..position { weights[at] >= 0 }
      :wrong_weight_count(given, needed) =>
        given == weights.size and needed == graph.item_count() and given != needed
    }
  }

  claim if succeeds { heaviest.is_heaviest(graph, weights, query, result) }

  if weights.size != graph.item_count() {
    fail :wrong_weight_count(weights.size, graph.item_count())
  }

  if weights.find_where(weight => weight < 0) is some(position) { fail :negative_weight(position) }

  query.check(graph.item_count())
  heaviest.find(graph, weights, query)
}
