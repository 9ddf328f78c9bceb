// Runs the package on inputs that are too large for the tests, and prints how long each takes.

import cliques { Effort, Graph, Query, Rules, Seats }
import random
import ../tests/helpers { numbers }
import ./checks { timed_check }

fn random_graph(size: Int, per_thousand: Int) -> Graph {
  var rng = random.new(1)
  Graph.of(numbers(size), (_, _) => rng.below(1000) < per_thousand)
}

fn heaviest_agrees_with_listing(graph: Graph) -> Bool {
  var rng = random.new(2), best = 0
  weights = List.filled_by(graph.item_count(), _ => Int(rng.below(1000)))
  for group in cliques.groups(graph) { best = max(best, group.sum(item => weights[item])) }
  cliques.heaviest_group(graph, weights)?.weight == best
}

fn needs_exactly(slot_count: Int, graph: Graph, rules: Rules, effort: Effort) -> Bool {
  timetable = cliques.timetable(graph, rules, effort)
  timetable.slots.size == slot_count and timetable.floor == slot_count
}

// None of these is settled, so each uses all of the default effort.
fn is_answered_in_time(per_thousand: Int) -> Bool {
  var rng = random.new(2)
  seats = Seats { weights: List.filled_by(300, _ => 20 + Int(rng.below(80))), limit: 600 }
  graph = random_graph(300, per_thousand)
  start = Clock.monotonic()
  timetable = cliques.timetable(graph, Rules { seats })
  timetable.floor < timetable.slots.size and Clock.monotonic() - start < 10s
}

fn check_timetables() {
  for per_thousand in [10, 100, 500] {
    timed_check(
      "a timetable for 300, {per_thousand} pairs in 1,000",
      () => is_answered_in_time(per_thousand),
    )
  }

  timed_check("10,000 that all clash", () => {
    needs_exactly(10_000, Graph.of(numbers(10_000), (_, _) => false), Rules {}, :up_to(0))
  })

  timed_check("10,000 joined by a chain of lists", () => {
    together = List.filled_by(9999, at => numbers(2).map(step => 9998 - at + step))
    needs_exactly(1, Graph.of(numbers(10_000), (_, _) => true), Rules { together }, :up_to(0))
  })

  timed_check("5,001 that clash in a ring", () => {
    needs_exactly(
      3,
      Graph.of(numbers(5001), (a, b) => b - a is not (1 | 5000)),
      Rules {},
      :unlimited,
    )
  })
}

fn check_ruling_out() {
  timed_check("all but one of 3^30 groups ruled out", () => {
    graph = Graph.of(numbers(90), (a, b) => a / 3 != b / 3)
    query = Query { ruled_out: numbers(90).filter(item => item % 3 < 2) }
    weights = numbers(90).map(item => 90 - item)
    start = Clock.monotonic()
    cliques.groups(graph, query).list() == [numbers(30).map(triple => 3 * triple + 2)]
      and cliques.heaviest_group(graph, weights, query)?.weight == 1335
      and Clock.monotonic() - start < 1s
  })

  timed_check("a ring of 20,000, with its second half ruled out 100 times over", () => {
    graph = Graph.of(numbers(20_000), (a, b) => b - a is 1 | 19_999)
    query = Query { ruled_out: List.filled_by(1_000_000, at => 19_999 - at % 10_000) }
    cliques.groups(graph, query).count() == 9999
      and cliques.heaviest_group(graph, numbers(20_000), query)?.members == [9998, 9999]
  })
}

fn weighs_within_a_second(graph: Graph, weights: [Int], weight: Int) -> Bool {
  start = Clock.monotonic()
  cliques.heaviest_group(graph, weights)?.weight == weight and Clock.monotonic() - start < 1s
}

// The last item of each graph clashes with all the others, so they're searched together.
fn check_skipping() {
  timed_check("the heaviest of 3^60 groups", () => {
    graph = Graph.of(numbers(181), (a, b) => b < 180 and a / 3 != b / 3)
    weighs_within_a_second(graph, numbers(180).map(item => item % 3) + [1], 120)
  })

  timed_check("the heaviest of 2^40 groups that tie", () => {
    graph = Graph.of(numbers(161), (a, b) => b < 160 and (a / 4 != b / 4 or a % 4 + b % 4 == 3))
    weighs_within_a_second(graph, numbers(160).map(item => [1, 100, 1, 100][item % 4]) + [1], 4040)
  })
}

fn check_departments() {
  for size in [1, 3, 10] {
    // Neighbors in a department clash, so its best is all the even items or all the odd ones.
    items = numbers(18_000)
    graph = Graph.of(items, (a, b) => a / size != b / size or b - a > 1)
    weights = items.map(item => 2 + item % size % 2)
    each_best = max(2 * size.ceil_div(2), 3 * (size / 2))
    timed_check("18,000 in departments of {size}", () => {
      weighs_within_a_second(graph, weights, each_best * (18_000 / size))
    })
  }
}

fn main() {
  timed_check("3^13 groups of 39 items", () => {
    cliques.groups(Graph.of(numbers(39), (a, b) => a / 3 != b / 3)).count() == 3.pow(13)
  })

  timed_check("one group of 5,000", () => {
    graph = Graph.of(numbers(5000), (_, _) => true)
    cliques.groups(graph, Query { min_size: 5000 }).list() == [numbers(5000)]
  })

  timed_check("a ring of 20,000", () => {
    graph = Graph.of(numbers(20_000), (a, b) => b - a is 1 | 19_999)
    cliques.groups(graph).count() == 20_000
  })

  timed_check(
    "300 items, half the pairs",
    () => heaviest_agrees_with_listing(random_graph(300, 500)),
  )
  timed_check(
    "20,000 items, 1 pair in 200",
    () => heaviest_agrees_with_listing(random_graph(20_000, 5)),
  )
  check_ruling_out()
  check_skipping()
  check_departments()
  check_timetables()
}
