#!/bin/sh
# Adds the package to a new program, as README.md says to, and proves what README.md says that such a
# program can claim. The package's own proofs don't show that, since an importer makes its own.
set -eu

package=$PWD
work=$(mktemp -d)
trap 'rm -rf "$work"' EXIT
stet new "$work/caller" tool empty
cd "$work/caller"

cat > src/main.stet <<'END'
must only panic explicitly

import local/cliques { Graph, Query, Rules }

fn use_each_call(numbers: [Int], weights: [Int], query: Query, rules: Rules) -> Bool {
  claim never panics
  claim terminates

  graph = Graph.of(numbers, (a, b) => a % 2 == b % 2)
  var largest = 0
  for group in cliques.groups(graph, query) {
    decreases _rest.work_left()
    largest = max(largest, group.size)
  }

  cliques.groups(graph, query).list().has(cliques.groups(graph, query).first() else [])
    and cliques.heaviest_group(graph, weights, query)?.members.size == largest
    and cliques.timetable(graph, rules, :unlimited).floor <= largest
}

data TooManyCalls {}

// A claim on `Graph.of` mustn't shut out a test that counts, prints, fails or makes a graph itself.
fn graph_by_unruly_test(words: [Str]) -> Graph {
  var calls: u8 = 0
  Graph.of(words, (a, b) => {
    if calls >= 100 { fail TooManyCalls {} }
    calls += 1
    Console.print("{a} {b}")
    Graph.of([a, b], (first, second) => first < second).are_compatible(0, 1)
  })
}

fn main() {
  Console.print("{use_each_call([1, 2, 3], [1, 1, 1], Query {}, Rules {})}")
  Console.print("{graph_by_unruly_test(["a", "b"]).item_count()}")
}
END

stet add "$package" local/cliques
stet prove
