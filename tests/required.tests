import cliques { Graph, Problem, Query }
import random
import ./graphs { graph_of, kite, triples }
import ./helpers { numbers, subsets }
import ./model { World }

fn groups_with(graph: Graph, required: List<Int>) -> List<List<Int>> {
  cliques.groups(graph, Query { required }).list()
}

expect groups_with(kite(), [2]) == [[0, 1, 2], [2, 3]]
expect groups_with(kite(), [4]) == [[4]]

test "the order of required members, and repeats among them, make no difference" {
  expect groups_with(kite(), [3, 2, 3, 3]) == [[2, 3]]
  expect groups_with(triples(4), [7, 0, 7]) == groups_with(triples(4), [0, 7])
}

test "required members that clash yield nothing" {
  expect groups_with(kite(), [0, 2, 3]) == []
  expect groups_with(triples(40), [118, 119]) == []
}

test "a position that has no item is refused, even after a clash" {
  position = each(-1, 5, Int.min_value(), Int.max_value())
  expect groups_with(kite(), [position]) fails :no_such_item(position)
  expect groups_with(kite(), [0, 4, position]) fails :no_such_item(position)
}

test "of several positions that have no item, the first is named" {
  expect groups_with(kite(), [0, 7, -1, 9]) fails :no_such_item(7)
}

expect "{Problem.no_such_item(5)}" == "position 5 has no item"

test "every choice of members among four items agrees with checking every subset" {
  for world in World.all(4) {
    for required in subsets(4) {
      expect groups_with(graph_of(world), required).sorted() == world.groups(Query { required })
    }
  }
}

test "random required members agree with checking every subset" (seed: u64) {
  var rng = random.new(seed)
  world = World.random(1 + rng.below(10), rng.below(101), edit rng)
  required = List.filled_by(rng.below(4), _ => Int(rng.below(world.size)))
  expect groups_with(graph_of(world), required).sorted() == world.groups(Query { required })
}

test "required members narrow the search, and don't just filter its results" {
  expect groups_with(triples(40), numbers(39).map(triple => 3 * triple + 2)).size == 3
}
