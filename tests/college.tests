// A question of real size.

import cliques { Effort, Rules, Seats, Timetable }
import ./graphs { graph_of }
import ./helpers { all_pairs, draw }
import ./model { World }
import ./timetable_model { Question }

data College { world: World, class_sizes: List<Int> }

// Each of 3,600 students takes up to four of a department's ten courses, and one of all 300.
fn college() -> College {
  var x = 1, class_sizes = List.filled(300, 0), clashes = Set<(Int, Int)>()
  for _ in 0..3600 {
    department = draw(edit x, 30)
    var taken = Set<Int>()
    for _ in 0..4 { taken.add(10 * department + draw(edit x, 10)) }
    taken.add(draw(edit x, 300))
    for a in taken {
      class_sizes[a] += 1
      for b in taken { clashes.add((a, b)) }
    }
  }

  world = World { size: 300, pairs: Set.of(all_pairs(300).filter(pair => not clashes.has(pair))) }
  College { world, class_sizes }
}

// With no effort given, the call leaves it out too.
fn timetable_for(rules: Rules, effort: Effort? = none) -> Timetable {
  question = Question { world: college().world, rules }
  graph = graph_of(question.world)
  timetable = if effort is some(given) {
    cliques.timetable(graph, rules, given)
  } else {
    cliques.timetable(graph, rules)
  }

  expect question.is_timetable(timetable.slots)
  timetable
}

test "the college is drawn as intended" {
  College { world, class_sizes } = college()
  expect 300 * 299 / 2 - world.pairs.size == 11_812
  expect class_sizes.sum() == 15_964 and class_sizes[..3] == [52, 53, 52]
}

test "with no limits, a little effort shortens the college's timetable and raises its floor" {
  (units, most_slots, least_floor) = each((0, 27, 6), (1_000_000, 23, 9))
  timetable = timetable_for(Rules {}, Effort.up_to(units))
  expect least_floor <= timetable.floor <= timetable.slots.size <= most_slots
}

test "with no limits and the effort left out, the college gets at most 21 slots" {
  timetable = timetable_for(Rules {})
  expect 10 <= timetable.floor <= timetable.slots.size <= 21
}

test "with six rooms, every slot is full" {
  timetable = timetable_for(Rules { rooms: 6 })
  expect timetable.slots.size == 50 and timetable.floor == 50
}

test "with twelve rooms and 600 seats, the college gets the fewest slots possible" {
  seats = Seats { weights: college().class_sizes, limit: 600 }
  timetable = timetable_for(Rules { rooms: 12, seats })
  expect timetable.slots.size == 27 and timetable.floor == 27
}

test "with no limit on effort, the search still stops at the floor" {
  graph = graph_of(college().world)
  expect cliques.timetable(graph, Rules { rooms: 6 }, :unlimited).slots.size == 50
}
