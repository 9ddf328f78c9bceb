// The heaviest group, when the items fall into sets with no clash between one set and another.

import cliques { Graph, Query, WeightedGroup }
import ./model { draw, numbers }

// The middle item of each three clashes with the other two. It outweighs either, but not both.
fn heaviest_of_threes(count: Int, query: Query) -> WeightedGroup? {
  items = numbers(3 * count)
  graph = Graph.of(items, (a, b) => a / 3 != b / 3 or b - a == 2)
  cliques.heaviest_group(graph, items.map(item => [2, 3, 2][item % 3]), query)
}

test "the heaviest group of forty threes is all the outer items" {
  outer = numbers(120).filter(item => item % 3 != 1)
  expect heaviest_of_threes(40, Query {}) == WeightedGroup { members: outer, weight: 160 }
}

test "requiring or ruling out an item changes just its own three" {
  members = numbers(120).filter(item => (item % 3 == 1) == (item < 3))
  query = each(Query { required: [1] }, Query { ruled_out: [0] })
  expect heaviest_of_threes(40, query) == WeightedGroup { members, weight: 159 }
  expect heaviest_of_threes(40, Query { ruled_out: [0, 1] }) is none
}

test "size bounds are on the whole group, and not on each three" {
  best = heaviest_of_threes(5, Query { max_size: 7 }) else panic("some groups have seven")
  expect best.weight == 17 and best.members.size == 7
  expect best.members.count(item => item % 3 == 1) == 3
  expect heaviest_of_threes(5, each(Query { max_size: 4 }, Query { min_size: 11 })) is none
}

test "the heaviest group of thirty departments of ten is found" {
  var x = 1, clashes = Set<(Int, Int)>()
  for a in 0..300 {
    for b in a + 1..a / 10 * 10 + 10 {
      if draw(edit x, 2) == 1 { clashes.add((a, b)) }
    }
  }

  weights = List.filled_by(300, _ => 10 + draw(edit x, 190))
  expect clashes.size == 710 and weights[..3] == [187, 21, 63]

  graph = Graph.of(numbers(300), (a, b) => not clashes.has((a, b)))
  expect cliques.heaviest_group(graph, weights)?.weight == 13_949
}
