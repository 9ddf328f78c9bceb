// Finds the groups of items in which every pair is compatible, and which no other item could join.
// In graph theory, those are the maximal cliques.

pub module

import ./graph
import ./search

pub type Graph = graph.Graph
pub type Search = search.Search

// Starts a listing of the maximal groups. Each comes exactly once, and the order depends only on
// the arguments. No searching is done until a group is asked for.
pub fn groups(graph: Graph) -> Search { Search.new(graph) }
