import cliques { Graph, Query, WeightedGroup }
import random
import ./graphs { all_compatible, course_sizes, courses, graph_of, triples }
import ./helpers { numbers, subsets }
import ./model { World, weight_of }

fn course_groups(query: Query) -> List<List<Int>> {
  cliques.groups(courses(), query).list().sorted()
}

fn heaviest_courses(query: Query) -> WeightedGroup? {
  cliques.heaviest_group(courses(), course_sizes, query)
}

test "the groups that have a ruled-out item are left out" {
  expect course_groups(Query { ruled_out: [3] }) == [[0, 1, 2], [2, 4]]
  expect course_groups(Query { ruled_out: [4] }) == [[0, 1, 2], [1, 3]]
  expect heaviest_courses(Query { ruled_out: [4] }) == WeightedGroup { members: [1, 3], weight: 5 }
}

test "positions can come in any order, and be repeated" {
  query = Query { ruled_out: [4, 3, 4] }
  expect course_groups(query) == [[0, 1, 2]]
  expect heaviest_courses(query) == WeightedGroup { members: [0, 1, 2], weight: 4 }
}

test "an item is ruled out of just one question, and no pair is tested again" {
  var calls = 0
  graph = Graph.of(numbers(5), (a, b) => {
    calls += 1
    courses().are_compatible(a, b)
  })

  query = Query { ruled_out: [4, 3, 4] }
  expect cliques.groups(graph, query).list() == [[0, 1, 2]]
  expect cliques.heaviest_group(graph, course_sizes, query)?.weight == 4
  expect cliques.groups(graph).list() == [[0, 1, 2], [1, 3], [2, 4]]
  expect calls == 10
}

test "ruling out mixes with required members and bounds" {
  expect course_groups(Query { required: [1], ruled_out: [3] }) == [[0, 1, 2]]

  query = Query { ruled_out: [3], max_size: 2 }
  expect course_groups(query) == [[2, 4]]
  expect heaviest_courses(query) == WeightedGroup { members: [2, 4], weight: 4 }
}

test "an item that's both required and ruled out yields nothing, and isn't refused" {
  query = Query { required: [3], ruled_out: [3] }
  expect course_groups(query) == []
  expect heaviest_courses(query) is none
}

test "a group that has a ruled-out item is skipped, and never trimmed" {
  expect course_groups(Query { ruled_out: [0] }) == [[1, 3], [2, 4]]
  expect course_groups(Query { ruled_out: numbers(5) }) == []
  expect cliques.heaviest_group(all_compatible(3), [1; 3], Query { ruled_out: [0] }) is none
}

test "a smaller graph from the stored answers acts as if an item had never existed" {
  var calls = 0
  graph = Graph.of(["cat", "dog", "emu", "yak", "fox"], (a, b) => {
    calls += 1
    not a.bytes.any(letter => b.has(letter))
  })

  expect cliques.groups(graph, Query { ruled_out: [2] }).list() == []

  without_emu = Graph.of([0, 1, 3, 4], (a, b) => graph.are_compatible(a, b))
  expect cliques.groups(without_emu).list().sorted() == [[0, 1], [0, 3], [1, 2], [2, 3]]
  expect calls == 10
}

test "a position that has no item is refused, even if there would be no groups" {
  position = each(-1, 5, Int.min_value(), Int.max_value())
  rest = each(Query {}, Query { required: [0, 3] }, Query { required: [3] }, Query { max_size: -1 })
  query = Query { ..rest, ruled_out: [3, position] }
  expect course_groups(query) fails :no_such_item(position)
  expect heaviest_courses(query) fails :no_such_item(position)
}

test "the first position that has no item is named, and a required one before that" {
  query = Query { ruled_out: [3, 5, -1] }
  expect course_groups(query) fails :no_such_item(5)
  expect heaviest_courses(query) fails :no_such_item(5)
  expect course_groups(Query { ..query, required: [0, 3] }) fails :no_such_item(5)
  expect course_groups(Query { ..query, required: [0, 3, 7] }) fails :no_such_item(7)
  expect heaviest_courses(Query { ..query, required: [0, 3, 7] }) fails :no_such_item(7)
}

test "a ruled-out item still needs a good weight, and bad weights are named first" {
  query = each(Query { ruled_out: [3] }, Query { ruled_out: [3, 5] })
  expect cliques.heaviest_group(courses(), [2, 1, 1, -4, 3], query) fails :negative_weight(3)
  expect cliques.heaviest_group(courses(), [2, 1, 1, 3], query) fails :wrong_weight_count(4, 5)
}

test "every choice to require or rule out among four items agrees with checking every subset" {
  weights = [2, 8, 1, 4]
  ruled_out = each(subsets(4))
  for world in World.all(4) {
    graph = graph_of(world)
    for required in subsets(4) {
      query = Query { required, ruled_out }
      expected = world.groups(query)
      expect cliques.groups(graph, query).list().sorted() == expected
      expect cliques.heaviest_group(graph, weights, query)?.members
        == expected.max_by(group => weight_of(group, weights))
    }
  }
}

test "just the groups that have a ruled-out item go, however the positions are given" (seed: u64) {
  var rng = random.new(seed)
  (size, percent) = each((14, 70), (70, 15))
  graph = graph_of(World.random(size, percent, edit rng))
  ruled_out = List.filled_by(rng.below(size), _ => Int(rng.below(size)))
  query = Query { ruled_out }

  listing = cliques.groups(graph, query).list()
  expect listing.sorted()
    == cliques.groups(graph).filter(group => not group.any(item => ruled_out.has(item))).sorted()

  reworded = Query { ruled_out: ruled_out.reversed() + ruled_out }
  ties = List.filled(size, 1)
  expect cliques.groups(graph, reworded).list() == listing
  expect cliques.heaviest_group(graph, ties, reworded) == cliques.heaviest_group(graph, ties, query)
}

test "ruling out narrows a search of 3^30 groups, and doesn't just filter its results" {
  query = Query { ruled_out: numbers(90).filter(item => item % 3 < 2) }
  members = numbers(30).map(triple => 3 * triple + 2)
  expect cliques.groups(triples(30), query).list() == [members]
  expect cliques.heaviest_group(triples(30), numbers(90).map(item => 90 - item), query)
    == WeightedGroup { members, weight: 1335 }
}

test "ruling out a whole triple ends a search of 3^30 groups at once" {
  query = Query { ruled_out: [87, 88, 89] }
  expect cliques.groups(triples(30), query).list() == []
  expect cliques.heaviest_group(triples(30), [1; 90], query) is none
}

// Items 90 to 95 go with all of thirty triples, but among themselves only 90 and 91 go together.
test "ruling out one of a heavy pair is as easy as ruling out both" {
  graph = Graph.of(numbers(96), (a, b) => if a >= 90 { b == 91 } else { a / 3 != b / 3 })
  weights = numbers(90).map(item => 90 - item) + [100, 100, 1, 1, 1, 1]
  expect cliques.heaviest_group(graph, weights)?.weight == 1595

  query = each(Query { ruled_out: [90] }, Query { ruled_out: [91] }, Query { ruled_out: [90, 91] })
  best = cliques.heaviest_group(graph, weights, query) else panic("there are groups left")
  expect best.weight == 1396 and best.members.size == 31
  expect best.members[..30] == numbers(30).map(triple => 3 * triple) and best.members[30] >= 92
}

// Each of the 3^20 choices from the triples goes with any one club, whose members go together but
// clash with other clubs. The lightest club has one member, and each other club has one ruled out.
// The rest of those are in no group, whatever else they clash with.
test "the items that are lost with a ruled-out one don't hold up the heaviest group" (seed: u64) {
  var rng = random.new(seed), clubs: List<Int> = [0], ruled_out = List<Int>()
  for club in 1..=1 + rng.below(3) {
    size = 2 + rng.below(3)
    ruled_out.push(60 + clubs.size + rng.below(size))
    clubs.grow_by(size, club)
  }

  items = numbers(60 + clubs.size)
  lost = items.filter(item => item > 60 and not ruled_out.has(item))
  percent = each(0, 20)
  graph = Graph.of(items, (a, b) => {
    if a >= 60 { return clubs[a - 60] == clubs[b - 60] }
    if lost.has(b) { rng.below(100) >= percent } else { a / 3 != b / 3 }
  })

  weights = items.map(item => Int(rng.below(100)) + if item > 60 { 10_000 } else { 0 })
  query = each(Query { ruled_out }, Query { ruled_out, min_size: 2, max_size: 30 })
  expect cliques.heaviest_group(graph, weights, query)?.weight
    == weights[..61].chunks(3).map(triple => triple.max() else 0).sum()
}
