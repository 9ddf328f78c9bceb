// Finds the groups of items in which every pair is compatible, and which no other item could join.
// In graph theory, those are the maximal cliques.

pub module

import ./graph
import ./query
import ./search

pub type Graph = graph.Graph
pub type Problem = query.Problem
pub type Query = query.Query
pub type Search = search.Search

// Starts a listing of the maximal groups that qualify. Each comes exactly once, and the order
// depends only on the arguments. No searching is done until a group is asked for. It fails if a
// required position has no item.
pub fn groups(graph: Graph, query: Query = Query {}) -> Search fails Problem {
  Search.new(graph, query)
}
