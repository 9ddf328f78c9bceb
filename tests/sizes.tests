import cliques { Query }
import random
import ./graphs { graph_of, kite, triples }
import ./model { World }

fn kite_groups(query: Query) -> List<List<Int>> { cliques.groups(kite(), query).list() }

// No graph in the tests is large enough to show a default that cut off only very large groups.
expect Query {} == Query { required: [], ruled_out: [], min_size: 0, max_size: Int.max_value() }

test "both bounds are inclusive" {
  expect kite_groups(Query { min_size: 2 }) == [[0, 1, 2], [2, 3]]
  expect kite_groups(Query { min_size: 2, max_size: 2 }) == [[2, 3]]
}

test "an oversized group is skipped, and never trimmed" {
  expect kite_groups(Query { max_size: 2 }) == [[2, 3], [4]]
  expect kite_groups(Query { required: [0, 1], max_size: 2 }) == []
}

test "a required member counts once toward the size" {
  expect kite_groups(Query { required: [3, 3, 2], min_size: 2, max_size: 2 }) == [[2, 3]]
}

test "bounds that no size can meet yield nothing" {
  expect kite_groups(Query { min_size: 3, max_size: 2 }) == []
  expect kite_groups(Query { min_size: Int.max_value() }) == []
  expect kite_groups(Query { min_size: Int.min_value(), max_size: -1 }) == []
}

test "a minimum of one leaves out the empty group" {
  expect cliques.groups(triples(0), Query { max_size: 0 }).list() == [[]]
  expect cliques.groups(triples(0), Query { min_size: 1 }).list() == []
}

test "every pair of bounds on four items agrees with checking every subset" {
  query = Query { min_size: each(0..=5), max_size: each(0..=5) }
  for world in World.all(4) {
    expect cliques.groups(graph_of(world), query).list().sorted() == world.groups(query)
  }
}

test "a random query agrees with checking every subset" (seed: u64) {
  var rng = random.new(seed)
  world = World.random(rng.below(11), rng.below(101), edit rng)
  query = world.random_query(edit rng)
  expect cliques.groups(graph_of(world), query).list().sorted() == world.groups(query)
}

test "bounds leave the remaining groups in the same order" (seed: u64) {
  var rng = random.new(seed)
  world = World.random(20, rng.below(80), edit rng)
  query = world.random_query(edit rng)
  unbounded =
    cliques.groups(graph_of(world), Query { required: query.required, ruled_out: query.ruled_out })
  expect cliques.groups(graph_of(world), query).list()
    == unbounded.filter(group => query.min_size <= group.size <= query.max_size)
}

test "bounds can rule out 3^40 groups without visiting them" {
  query = each(Query { min_size: 41 }, Query { max_size: 3 }, Query { min_size: 40, max_size: 39 })
  expect cliques.groups(triples(40), query).list() == []
}
