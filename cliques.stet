// Finds the groups of items in which every pair is compatible, and which no other item could join.
// In graph theory, those are the maximal cliques.

pub module

import ./graph
import ./heaviest
import ./query
import ./search

pub type Graph = graph.Graph
pub type Problem = query.Problem
pub type Query = query.Query
pub type Search = search.Search
pub type WeightedGroup = heaviest.WeightedGroup

// Starts a listing of the maximal groups that qualify. Each comes exactly once, and the order
// depends only on the arguments. No searching is done until a group is asked for. It fails if a
// required position has no item.
pub fn groups(graph: Graph, query: Query = Query {}) -> Search fails Problem {
  Search.new(graph, query)
}

// Returns the heaviest group that `groups` would list, or none if it would list none. Of several
// that weigh the same, it returns the first that would be listed. It fails unless there's one
// weight for each item, no weight is negative and each required position has an item.
pub fn heaviest_group(graph: Graph, weights: [Int], query: Query = Query {}) -> WeightedGroup?
    fails Problem {
  heaviest.find(graph, weights, query)
}
