import cliques { Graph, Rules, Seats, Timetable }
import random
import ./graphs { all_compatible, graph_of }
import ./helpers { numbers }
import ./model { World }
import ./timetable_model { Question }

test "a ring of five needs three slots, though no three items all clash" {
  ring = Graph.of(numbers(5), (a, b) => b - a is 2 | 3)
  shortest = cliques.timetable(ring, effort: :unlimited)
  expect shortest.slots.size == 3 and shortest.floor == 3

  // No effort means no search.
  quick = cliques.timetable(ring, effort: :up_to(0))
  expect quick.slots.size == 3 and quick.floor == 2
}

test "two slots are found where first fit needs four" {
  graph = Graph.of(numbers(8), (a, b) => a % 2 == b % 2 or a / 2 == b / 2)
  expect cliques.timetable(graph, effort: :unlimited)
    == Timetable { slots: [[0, 2, 4, 6], [1, 3, 5, 7]], floor: 2 }
}

test "weights are packed exactly" {
  weights: List<Int> = [5, 4, 3, 3, 3, 2]
  rules = Rules { seats: Seats { weights, limit: 10 } }
  timetable = cliques.timetable(all_compatible(6), rules, :unlimited)
  expect timetable.slots.map(slot => slot.sum(item => weights[item])) == [10, 10]
  expect timetable.floor == 2
}

// Each round of Mycielski's construction needs one more slot, and never makes three items all
// clash.
fn mycielski(rounds: Int) -> Graph {
  var size = 2, clashes: List<(Int, Int)> = [(0, 1)]
  for _ in 0..rounds {
    for (a, b) in copy clashes { clashes.extend([(a, b + size), (b, a + size)]) }
    for item in 0..size { clashes.push((item + size, 2 * size)) }
    size = 2 * size + 1
  }

  Graph.of(numbers(size), (a, b) => not clashes.has((a, b)))
}

test "the floor rises as far as it has to" {
  timetable = cliques.timetable(mycielski(3), effort: :unlimited)
  expect timetable.slots.size == 5 and timetable.floor == 5
}

// Few random questions of this size need a search, so this looks for those that do.
test "questions that first fit doesn't settle agree with trying every split" (seed: u64) {
  var rng = random.new(seed)
  loop {
    question = Question.random(6 + rng.below(4), edit rng)
    graph = graph_of(question.world)
    quick = cliques.timetable(graph, question.rules, :up_to(0)) catch cliques.NoTimetable(_) {
      continue
    }

    if quick.floor == quick.slots.size { continue }

    shortest = cliques.timetable(graph, question.rules, :unlimited)
    expect question.is_timetable(shortest.slots)
    expect shortest.slots.size == question.fewest_slots() and shortest.floor == shortest.slots.size
    return
  }
}

test "more effort never gives more slots or a lower floor, and an answer repeats" (seed: u64) {
  var rng = random.new(seed)
  size = 20 + rng.below(30)
  seats = Seats { weights: List.filled_by(size, _ => Int(rng.below(10))), limit: 9 + rng.below(40) }
  question = Question {
    world: World.random(size, 30 + rng.below(70), edit rng),
    rules: Rules { rooms: 2 + rng.below(10), seats },
  }

  graph = graph_of(question.world)
  var effort = 0, before = cliques.timetable(graph, question.rules, :up_to(0))
  while effort < 50_000 {
    effort += 1 + rng.below(2 * effort + 100)
    after = cliques.timetable(graph, question.rules, :up_to(effort))
    expect question.is_timetable(after.slots)
    expect before.floor <= after.floor <= after.slots.size <= before.slots.size
    before = after
  }

  expect cliques.timetable(graph, question.rules, :up_to(effort)) == before
}

test "the search stops once it meets the floor, however much effort is left" {
  graph = Graph.of(numbers(200), (a, b) => a % 2 == b % 2 or a / 2 == b / 2)
  expect cliques.timetable(graph, effort: :up_to(Int.max_value())).slots.size == 2
}

// Each star has one item that clashes with three others, so it looks harder than the ring. There
// are 2^49 ways to put the stars in two slots.
test "a small knot is found behind many items that are easy to place" {
  graph = Graph.of(numbers(205), (a, b) => {
    if a >= 200 { b - a is 2 | 3 } else { a % 4 != 0 or a / 4 != b / 4 }
  })

  timetable = cliques.timetable(graph, effort: :up_to(10_000_000))
  expect timetable.slots.size == 3 and timetable.floor == 3
}
