import cliques { Graph, Problem, Query, WeightedGroup }
import random
import ./graphs { fours, graph_of, kite, triples }
import ./helpers { numbers }
import ./model { World, weight_of }

test "the heaviest group needn't be the largest" {
  expect cliques.heaviest_group(kite(), [1, 1, 1, 5, 4])
    == WeightedGroup { members: [2, 3], weight: 6 }
}

test "only a group that qualifies can be the heaviest" {
  weights = [9, 9, 9, 1, 2]
  expect cliques.heaviest_group(kite(), weights, Query { required: [4] })?.members == [4]
  expect cliques.heaviest_group(kite(), weights, Query { max_size: 2 })?.members == [2, 3]
  expect cliques.heaviest_group(kite(), weights, Query { min_size: 4 }) is none
  expect cliques.heaviest_group(kite(), weights, Query { required: [0, 3] }) is none
}

test "members that weigh nothing are still in the group" {
  expect cliques.heaviest_group(kite(), [0, 0, 0, 1, 0])?.members == [2, 3]
  expect cliques.heaviest_group(kite(), [0; 5]) == WeightedGroup { members: [0, 1, 2], weight: 0 }
}

expect cliques.heaviest_group(triples(0), []) == WeightedGroup { members: [], weight: 0 }

test "a total can be larger than any Int" {
  most = Int.max_value()
  expect cliques.heaviest_group(kite(), [most; 5])?.weight == 3 * i128(most)
}

test "bad arguments are refused, even if no group would qualify" {
  query = each(Query {}, Query { required: [0, 4] })
  expect cliques.heaviest_group(kite(), [1, 1, -1, 1, -2], query) fails :negative_weight(2)
  expect cliques.heaviest_group(kite(), [1; 4], query) fails :wrong_weight_count(4, 5)
  expect cliques.heaviest_group(kite(), [1; 6], query) fails :wrong_weight_count(6, 5)
  expect cliques.heaviest_group(kite(), [1; 5], Query { required: [5] }) fails :no_such_item(5)
}

test "of several faults, a wrong count comes first, then a weight, then a required position" {
  query = Query { required: [0, 7, -1, 9] }
  expect cliques.heaviest_group(kite(), [1, -1], query) fails :wrong_weight_count(2, 5)
  expect cliques.heaviest_group(kite(), [1, -1, 1, 1, 1], query) fails :negative_weight(1)
  expect cliques.heaviest_group(kite(), [1; 5], query) fails :no_such_item(7)
}

expect "{Problem.negative_weight(2)}" == "the weight at position 2 is negative"
expect "{Problem.wrong_weight_count(1, 5)}" == "got 1 weight for 5 items"

// The narrow ranges make ties common.
fn random_weights(count: Int, edit rng: random.Rng) -> List<Int> {
  limit = [1, 2, 4, 1000, Int.max_value()][rng.below(5)]
  List.filled_by(count, _ => Int(rng.below(limit)))
}

test "the heaviest group agrees with checking every subset" (seed: u64) {
  var rng = random.new(seed)
  world = World.random(rng.below(11), rng.below(101), edit rng)
  query = world.random_query(edit rng)
  weights = random_weights(world.size, edit rng)

  expected = world.groups(query)
  found = cliques.heaviest_group(graph_of(world), weights, query)
  expect found?.weight == expected.map(group => weight_of(group, weights)).max()
  if found is some(group) {
    expect expected.has(group.members) and group.weight == weight_of(group.members, weights)
  }
}

test "the heaviest group is one of the best in the full listing, and the same one each time" (
  seed: u64,
) {
  var rng = random.new(seed)
  world = World.random(24, rng.below(80), edit rng)
  query = world.random_query(edit rng)
  weights = random_weights(world.size, edit rng)

  graph = graph_of(world)
  listing = cliques.groups(graph, query).list()
  best = listing.map(group => weight_of(group, weights)).max()
  found = cliques.heaviest_group(graph, weights, query)
  expect found?.weight == best and found == cliques.heaviest_group(graph_of(world), weights, query)
  if found is some(group) {
    expect listing.has(group.members) and group.weight == weight_of(group.members, weights)
  }
}

// Adds a last item that clashes with all the others. Without it they'd fall into small departments,
// which are quick to search one at a time even if no node is ever skipped.
fn tied_together(graph: Graph) -> Graph {
  Graph.of(numbers(graph.item_count() + 1), (a, b) => graph.are_compatible(a, b))
}

test "the heaviest of 3^60 groups is found without visiting them all" {
  weights = numbers(180).map(item => item % 3) + [1]
  expect cliques.heaviest_group(tied_together(triples(60)), weights)
    == WeightedGroup { members: numbers(60).map(triple => 3 * triple + 2), weight: 120 }
}

// The 2^40 groups of the fours all tie. Coloring the items as they come would put a heavy one in
// each color, for a ceiling that's too loose to rule out any group. With the heaviest first, the
// ceiling is exact.
test "putting the heaviest items first rules out the rest of 2^40 groups that tie" {
  weights = numbers(160).map(item => [1, 100, 1, 100][item % 4]) + [1]
  best = cliques.heaviest_group(tied_together(fours(40)), weights) else panic("there are groups")
  expect best.members.size == 80 and best.weight == 4040
}
