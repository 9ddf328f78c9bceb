// Runs the package on inputs that are too large for the tests, and prints how long each takes.

import cliques { Graph, Query }
import random

data WrongAnswer { case: Text }

fn numbers(count: Int) -> List<Int> { List.filled_by(count, i => i) }

fn random_graph(size: Int, per_thousand: Int) -> Graph {
  var rng = random.new(1)
  Graph.of(numbers(size), (_, _) => rng.below(1000) < per_thousand)
}

fn check(case: Str, is_right: fn() -> Bool fails cliques.Problem) {
  start = Clock.monotonic()
  if not is_right() { fail WrongAnswer { case } }
  Console.print("{case}: {Clock.monotonic() - start}")
}

fn heaviest_agrees_with_listing(graph: Graph) -> Bool {
  var rng = random.new(2), best = 0
  weights = List.filled_by(graph.item_count(), _ => Int(rng.below(1000)))
  for group in cliques.groups(graph) { best = max(best, group.sum(item => weights[item])) }
  cliques.heaviest_group(graph, weights)?.weight == best
}

fn main() {
  check("3^13 groups of 39 items", () => {
    cliques.groups(Graph.of(numbers(39), (a, b) => a / 3 != b / 3)).count() == 3.pow(13)
  })

  check("one group of 5,000", () => {
    graph = Graph.of(numbers(5000), (_, _) => true)
    cliques.groups(graph, Query { min_size: 5000 }).list() == [numbers(5000)]
  })

  check("a ring of 20,000", () => {
    graph = Graph.of(numbers(20_000), (a, b) => b - a is 1 | 19_999)
    cliques.groups(graph).count() == 20_000
  })

  check("300 items, half the pairs", () => heaviest_agrees_with_listing(random_graph(300, 500)))
  check("20,000 items, 1 pair in 200", () => heaviest_agrees_with_listing(random_graph(20_000, 5)))
}
