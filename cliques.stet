// Finds the groups of items in which every pair is compatible, and which no other item could join.
// In graph theory, those are the maximal cliques.

pub module

import ./graph

pub type Graph = graph.Graph
