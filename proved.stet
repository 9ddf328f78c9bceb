// This file is only here for its proofs. It has no "pub module" line, so the package's users can't
// import it.

import ./graph { Graph }

// A function that takes a test is proved for the tests that it's given. This one can be any
// relation on the items.
pub fn graph_of_pairs(items: [Int], pairs: Set<(Int, Int)>) -> Graph {
  Graph.of(items, (a, b) => pairs.has((a, b)))
}
