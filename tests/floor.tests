// The floor that a timetable has before any search.

import cliques { Graph, Rules, Seats }
import ./graphs { all_compatible, triples }
import ./model { numbers }

fn floor_of(graph: Graph, rules: Rules = Rules {}) -> Int {
  cliques.timetable(graph, rules, :up_to(0)).floor
}

expect floor_of(all_compatible(7)) == 1
expect floor_of(all_compatible(7), Rules { rooms: 3 }) == 3
expect floor_of(all_compatible(6), Rules { rooms: 3 }) == 2

test "the floor is what the seats demand, even if the total is larger than any Int" {
  expect floor_of(all_compatible(7), Rules { seats: Seats { weights: [3; 7], limit: 10 } }) == 3
  expect floor_of(all_compatible(7), Rules { seats: Seats { weights: [0; 7], limit: 0 } }) == 1

  seats = Seats { weights: [1 << 61; 9], limit: Int.max_value() }
  expect floor_of(all_compatible(9), Rules { seats }) == 3
}

test "one clash makes the floor two, whatever must share" {
  graph = Graph.of(numbers(70), (a, b) => (a, b) != (68, 69))
  expect floor_of(graph, Rules { together: [numbers(each(0, 60))] }) == 2
}

test "the floor counts items of which no two can share a slot" {
  expect floor_of(triples(9)) == 3
  expect floor_of(all_compatible(9), Rules { seats: Seats { weights: [6; 9], limit: 10 } }) == 9
}

test "the floor counts items so heavy that a slot takes only a few" {
  weights = numbers(41).map(item => 34 + item % 5) + [0, 1]
  expect floor_of(all_compatible(43), Rules { seats: Seats { weights, limit: 100 } }) == 21
}
