// Holds the package to the memory that README.md says it takes. A test fails if the work that it
// isolates goes over its limit.

import cliques { Graph }
import tasks { Limits }
import ./model { numbers }

// README.md's figures say "about", since they leave out what only grows in step with the items.
fn about(bytes: Int, item_count: Int) -> Limits { Limits { memory: bytes + 200 * item_count } }

fn search_bytes(item_count: Int, group_size: Int) -> Int {
  group_size * item_count / 2 + 4 * group_size * group_size
}

// Each item clashes with one other, so every member leaves a branch to come back to.
test "the way to a group of 500 among 1,000 items takes no more memory than promised" {
  graph = Graph.of(numbers(1000), (a, b) => a / 2 != b / 2)
  limits = about(search_bytes(1000, 500), 1000)
  expect tasks.isolated(limits, f: () => cliques.groups(graph).first()?.size) == 500
}
