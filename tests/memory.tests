// Holds the package to the memory that README.md says it takes. A test fails if the work that it
// isolates goes over its limit.

import cliques { Graph, Query }
import random
import tasks { Limits }
import ./graphs { triples }
import ./helpers { numbers }

// While a call runs, it may also use working space that grows in step with the items, and the 4 KB
// that even a graph of one item takes.
fn about(bytes: Int, item_count: Int) -> Limits {
  Limits { memory: bytes + 200 * item_count + 4096 }
}

fn graph_bytes(item_count: Int) -> Int { 2 * item_count * item_count / 8 }

fn search_bytes(item_count: Int, group_size: Int) -> Int {
  group_size * item_count / 2 + 4 * group_size * group_size
}

// Each item clashes with one other, so every member leaves a branch to come back to.
test "the way to a group of 500 among 1,000 items takes no more memory than promised" {
  graph = Graph.of(numbers(1000), (a, b) => a / 2 != b / 2)
  limits = about(search_bytes(1000, 500), 1000)
  expect tasks.isolated(limits, f: () => cliques.groups(graph).first()?.size) == 500
}

// The items are dealt into parts, and clash only within a part. So each group has one item of each.
fn random_parts(item_count: Int, part_count: Int, edit rng: random.Rng) -> Graph {
  var parts = numbers(item_count).map(item => item % part_count)
  rng.shuffle(edit parts)
  Graph.of(parts, (a, b) => a != b)
}

test "either search keeps to its memory, whatever the size of its groups" (seed: u64) {
  var rng = random.new(seed)
  group_size = 1 + rng.below(300)
  item_count = group_size + rng.below(600)
  graph = random_parts(item_count, group_size, edit rng)
  query = Query {
    required: List.filled_by(rng.below(2), _ => Int(rng.below(item_count))),
    min_size: rng.below(group_size),
  }

  bytes = search_bytes(item_count, group_size)
  listed = tasks.isolated(about(bytes, item_count), f: () => cliques.groups(graph, query).first())
  expect listed?.size == group_size

  weights = List.filled(item_count, 1)
  heaviest = tasks.isolated(
    about(bytes + graph_bytes(item_count), item_count),
    f: () => cliques.heaviest_group(graph, weights, query),
  )
  expect heaviest?.members.size == group_size
}

// Each search has a kilobyte for its own fields, and they share one allowance of working space.
test "a stored search holds no more than promised, however small its groups" (seed: u64) {
  var rng = random.new(seed)
  (item_count, group_size) = (500 + rng.below(500), 1 + rng.below(6))
  graph = random_parts(item_count, group_size, edit rng)
  query = Query {
    required: List.filled_by(rng.below(2), _ => Int(rng.below(item_count))),
    min_size: rng.below(group_size + 1),
  }

  taken = rng.below(3)
  limits = about(100 * (search_bytes(item_count, group_size) + 1000), item_count)
  kept = tasks.isolated(limits, f: () => {
    searches = List.filled_by(100, _ => {
      var search = cliques.groups(graph, query)
      for _ in 0..taken { _ = search.next() }
      search
    })

    searches.size
  })

  expect kept == 100
}

test "a search doesn't keep the groups that it has returned" {
  graph = triples(9)
  limits = about(search_bytes(27, 9), 27)
  expect tasks.isolated(limits, f: () => cliques.groups(graph).count()) == 3.pow(9)
}

// The last item goes with all the others, which makes every row as long as it can be.
test "a graph keeps to its memory, and a search shares it" {
  graph = tasks.isolated(
    about(graph_bytes(3000), 3000),
    f: () => Graph.of(numbers(3000), (_, b) => b == 2999),
  )

  limits = about(search_bytes(3000, 2), 3000)
  expect tasks.isolated(limits, f: () => cliques.groups(graph).first()) == [0, 2999]
}
