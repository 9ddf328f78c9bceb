// The heaviest group, when the items fall into sets with no clash between one set and another.

import cliques { Graph, Query, WeightedGroup }
import random
import ./graphs { fours, triples }
import ./helpers { draw, numbers }
import ./model { World, weight_of }

// The middle item of each three clashes with the other two. It outweighs either, but not both.
fn heaviest_of_threes(count: Int, query: Query) -> WeightedGroup? {
  items = numbers(3 * count)
  graph = Graph.of(items, (a, b) => a / 3 != b / 3 or b - a == 2)
  cliques.heaviest_group(graph, items.map(item => [2, 3, 2][item % 3]), query)
}

test "the heaviest group of forty threes is all the outer items" {
  outer = numbers(120).filter(item => item % 3 != 1)
  expect heaviest_of_threes(40, Query {}) == WeightedGroup { members: outer, weight: 160 }
}

test "requiring or ruling out an item changes just its own three" {
  members = numbers(120).filter(item => (item % 3 == 1) == (item < 3))
  query = each(Query { required: [1] }, Query { ruled_out: [0] })
  expect heaviest_of_threes(40, query) == WeightedGroup { members, weight: 159 }
  expect heaviest_of_threes(40, Query { ruled_out: [0, 1] }) is none
}

test "size bounds are on the whole group, and not on each three" {
  best = heaviest_of_threes(5, Query { max_size: 7 }) else panic("some groups have seven")
  expect best.weight == 17 and best.members.size == 7
  expect best.members.count(item => item % 3 == 1) == 3
  expect heaviest_of_threes(5, each(Query { max_size: 4 }, Query { min_size: 11 })) is none
}

test "required members count toward the size bounds, once each" {
  expect heaviest_of_threes(5, Query { required: [0, 2, 0], ruled_out: [4], max_size: 7 })
    == WeightedGroup { members: [0, 2, 3, 5, 7, 10, 13], weight: 17 }
  expect heaviest_of_threes(5, Query { required: [1, 4], min_size: 8 })
    == WeightedGroup { members: [1, 4, 6, 8, 9, 11, 12, 14], weight: 18 }
  expect heaviest_of_threes(5, Query { required: [1, 4], min_size: 9 }) is none
}

test "each department gives its heaviest item, or one of its pairs that tie" {
  expect cliques.heaviest_group(triples(60), numbers(180).map(item => item % 3))?.members
    == numbers(60).map(triple => 3 * triple + 2)

  weights = numbers(160).map(item => [1, 100, 1, 100][item % 4])
  expect cliques.heaviest_group(fours(40), weights)?.weight == 40 * 101
}

test "the heaviest group of thirty departments of ten is found" {
  var x = 1, clashes = Set<(Int, Int)>()
  for a in 0..300 {
    for b in a + 1..a / 10 * 10 + 10 {
      if draw(edit x, 2) == 1 { clashes.add((a, b)) }
    }
  }

  weights = List.filled_by(300, _ => 10 + draw(edit x, 190))
  expect clashes.size == 710 and weights[..3] == [187, 21, 63]

  graph = Graph.of(numbers(300), (a, b) => not clashes.has((a, b)))
  expect cliques.heaviest_group(graph, weights)?.weight == 13_949
}

// A question, and what its answer should weigh.
data School { graph: Graph, weights: List<Int>, query: Query, best: i128 }

// The departments' items are shuffled together. Each department has a query of its own, which
// leaves it a group, and is solved alone by checking every subset.
fn School.random(count: Int, edit rng: random.Rng) -> School {
  worlds = List.filled_by(count, _ => World.random(1 + rng.below(6), rng.below(101), edit rng))
  var items = numbers(count).flat_map(at => worlds[at].items().map(item => (at, item)))
  rng.shuffle(edit items)
  graph = Graph.of(items, (a, b) => a.0 != b.0 or worlds[a.0].go_together(a.1, b.1))
  weights = items.map(_ => Int(rng.below(20)))

  var query = Query {}, best: i128 = 0
  for at, world in worlds {
    positions = world.items().filter_map(item => items.find((at, item)))
    own_weights = positions.map(position => weights[position])
    Query { required, ruled_out, .. } = world.random_query(edit rng)
    var own = Query { required, ruled_out }
    if rng.below(2) == 0 or world.groups(own).is_empty() { own = Query {} }

    query.required += own.required.map(item => Int(positions[item]))
    query.ruled_out += own.ruled_out.map(item => Int(positions[item]))
    best += world.groups(own).map(group => weight_of(group, own_weights)).max() else 0
  }

  School { graph, weights, query, best }
}

test "the heaviest group is the best of each department, however many there are" (seed: u64) {
  var rng = random.new(seed)
  School { graph, weights, query, best } = School.random(100 + rng.below(50), edit rng)
  found = cliques.heaviest_group(graph, weights, query) else panic("each department has a group")
  expect found.weight == best and weight_of(found.members, weights) == best
  expect cliques.groups(graph, Query { ..query, required: query.required + found.members }).list()
    == [found.members]
}

test "with any size bounds, the heaviest group of departments is the best listed" (seed: u64) {
  var rng = random.new(seed)
  School { graph, weights, query, .. } = School.random(4, edit rng)
  bounds = numbers(graph.item_count() + 2) + [Int.min_value(), Int.max_value()]
  for size in bounds {
    for bounded in [Query { ..query, min_size: size }, Query { ..query, max_size: size }] {
      listing = cliques.groups(graph, bounded).list()
      found = cliques.heaviest_group(graph, weights, bounded)
      expect found?.weight == listing.map(group => weight_of(group, weights)).max()
      if found is some(group) { expect listing.has(group.members) }
    }
  }
}

// One department of 200 would take far too long, and needn't be searched.
test "a department that has no group left ends the search, wherever it is" {
  var rng = random.new(1)
  alone = each(0, 200)
  graph = Graph.of(numbers(201), (a, b) => a == alone or b == alone or rng.below(100) < 95)
  expect cliques.heaviest_group(graph, numbers(201), Query { ruled_out: [alone] }) is none
}
