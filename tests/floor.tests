// The floor that a timetable has before any search.

import cliques { Graph, Rules, Seats }
import random
import ./graphs { all_compatible, triples }
import ./helpers { numbers }

fn floor_of(graph: Graph, rules: Rules = Rules {}) -> Int {
  cliques.timetable(graph, rules, :up_to(0)).floor
}

expect floor_of(all_compatible(7)) == 1
expect floor_of(all_compatible(7), Rules { rooms: 3 }) == 3
expect floor_of(all_compatible(6), Rules { rooms: 3 }) == 2

test "the floor is what the seats demand, even if the total is larger than any Int" {
  expect floor_of(all_compatible(7), Rules { seats: Seats { weights: [3; 7], limit: 10 } }) == 3
  expect floor_of(all_compatible(7), Rules { seats: Seats { weights: [0; 7], limit: 0 } }) == 1

  seats = Seats { weights: [1 << 61; 9], limit: Int.max_value() }
  expect floor_of(all_compatible(9), Rules { seats }) == 3
}

test "one clash makes the floor two, whatever must share" {
  graph = Graph.of(numbers(70), (a, b) => (a, b) != (68, 69))
  expect floor_of(graph, Rules { together: [numbers(each(0, 60))] }) == 2
}

test "the floor counts items of which no two can share a slot" {
  expect floor_of(triples(9)) == 3
  expect floor_of(all_compatible(9), Rules { seats: Seats { weights: [6; 9], limit: 10 } }) == 9
}

test "the floor counts items so heavy that a slot takes only a few" {
  weights = numbers(41).map(item => 34 + item % 5) + [0, 1]
  expect floor_of(all_compatible(43), Rules { seats: Seats { weights, limit: 100 } }) == 21
}

// Items 0 to `size - 1` must share a slot, as must the next `size`, and so on.
fn lists_of(size: Int, count: Int) -> List<List<Int>> {
  numbers(count).map(list => numbers(size).map(at => list * size + at))
}

test "the floor counts joined lists so large that a slot takes only a few" {
  pairs = lists_of(2, 20)
  (item_count, rules, slot_count) = each(
    (40, Rules { rooms: 5, together: pairs }, 10),
    (40, Rules { seats: Seats { weights: [20; 40], limit: 100 }, together: pairs }, 10),
    (300, Rules { rooms: 8, together: lists_of(3, 100) }, 50),
  )

  graph = all_compatible(item_count)
  for timetable in [cliques.timetable(graph, rules), cliques.timetable(graph, rules, :unlimited)] {
    expect timetable.floor == slot_count and timetable.slots.size == slot_count
  }
}

// Counting the four pairs and the four single items as eight blocks would give a floor of only 4.
test "the floor still counts heavy items one by one when some of them are joined" {
  rules = Rules { seats: Seats { weights: [34; 12], limit: 100 }, together: lists_of(2, 4) }
  timetable = cliques.timetable(all_compatible(12), rules, :up_to(0))
  expect timetable.slots.size == 6 and timetable.floor == 6
}

// The lists weigh the same, but their members needn't.
test "if nothing clashes and the joined lists are alike, the floor equals the slots" (seed: u64) {
  var rng = random.new(seed), weights = List<Int>()
  (size, count, weight) = (1 + rng.below(5), 1 + rng.below(30), Int(rng.below(50)))
  for _ in 0..count {
    others = List.filled_by(size - 1, _ => Int(rng.below(weight / size + 1)))
    weights += others + [weight - others.sum()]
  }

  rules = Rules {
    rooms: each(Int.max_value(), size + rng.below(20)),
    seats: Seats { weights, limit: each(Int.max_value(), weight + rng.below(200)) },
    together: lists_of(size, count),
  }

  timetable = cliques.timetable(all_compatible(size * count), rules, :up_to(0))
  expect timetable.floor == timetable.slots.size
}

test "it still does with other items to fill the gaps, if all items weigh the same" (seed: u64) {
  var rng = random.new(seed)
  (size, count) = (2 + rng.below(4), 1 + rng.below(30))
  item_count = size * count + rng.below(30)
  rules = Rules {
    rooms: size + rng.below(20),
    seats: Seats { weights: List.filled(item_count, 7), limit: 7 * size + rng.below(140) },
    together: lists_of(size, count),
  }

  timetable = cliques.timetable(all_compatible(item_count), rules, :up_to(0))
  expect timetable.floor == timetable.slots.size
}
