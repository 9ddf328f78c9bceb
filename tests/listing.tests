import cliques { Graph, Query }
import random
import ./graphs { graph_of, kite, triples }
import ./helpers { numbers }
import ./model { World }

// A change to this order would be noticed by callers who only take the first few groups.
expect cliques.groups(kite()).list() == [[0, 1, 2], [2, 3], [4]]

test "with no items, the empty group is the only one" {
  expect cliques.groups(triples(0)).list() == [[]]
}

test "equal items are still separate members" {
  expect cliques.groups(Graph.of(["a", "a", "b"], (a, b) => a == b)).list() == [[0, 1], [2]]
}

test "every graph of up to five items agrees with checking every subset" {
  for world in World.all(each(0..=5)) {
    expect cliques.groups(graph_of(world)).list().sorted() == world.groups()
  }
}

test "a random graph agrees with checking every subset" (seed: u64) {
  var rng = random.new(seed)
  world = World.random(rng.below(11), rng.below(101), edit rng)
  expect cliques.groups(graph_of(world)).list().sorted() == world.groups()
}

test "groups can span several words of a bit set" {
  size = each(63, 64, 65, 128, 129, 200)
  graph = Graph.of(numbers(size), (a, b) => a % 7 == b % 7)
  expected = numbers(7).map(rest => numbers(size).filter(n => n % 7 == rest))
  expect cliques.groups(graph).list().sorted() == expected
}

test "the order repeats, and a copy of a search carries on by itself" (seed: u64) {
  var rng = random.new(seed)
  world = World.random(20, 50, edit rng)
  listing = cliques.groups(graph_of(world)).list()

  var search = cliques.groups(graph_of(world))
  pause_at = rng.below(listing.size)
  for group in listing[..pause_at] { expect search.next() == group }
  saved = copy search
  for group in listing[pause_at..] { expect search.next() == group }
  expect search.next() is none and search.next() is none
  expect saved.list() == listing[pause_at..]
}

test "the first of 3^40 groups comes without the rest" {
  expect cliques.groups(triples(40)).first()?.size == 40
}

// Every group here has 40 items, and finding that none has fewer would take some 3^39 steps.
test "no searching is done until a group is asked for" {
  expect cliques.groups(triples(40), Query { max_size: 39 }) succeeds
}

// The item that goes with no other is a group by itself. After it come the same 3^39 steps.
test "no searching is done beyond the group that was asked for" {
  graph = Graph.of(numbers(121), (a, b) => a > 0 and (a - 1) / 3 != (b - 1) / 3)
  expect cliques.groups(graph, Query { max_size: 39 }).first() == [0]
}

test "pivoting keeps one large group from costing a visit to each of its subsets" {
  expect cliques.groups(Graph.of(numbers(200), (_, _) => true)).list() == [numbers(200)]
}

// Any pivot gives the right groups, so only their order shows which pivots were chosen.
test "every graph of up to five items is listed in the order that the best pivots give" {
  for world in World.all(each(0..=5)) {
    expect cliques.groups(graph_of(world)).list() == world.groups_by_pivoting()
  }
}

test "a random graph is listed in the order that the best pivots give" (seed: u64) {
  var rng = random.new(seed)
  (size, percent) = each((12, 70), (18, 50), (70, 15))
  world = World.random(size, percent, edit rng)
  expect cliques.groups(graph_of(world)).list() == world.groups_by_pivoting()
}
