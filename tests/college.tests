// A question of real size, with the effort left out.

import cliques { Rules, Seats, Timetable }
import ./graphs { graph_of }
import ./model { World, draw, numbers }
import ./timetable_model { Question }

data College { world: World, class_sizes: List<Int> }

// Each of 3,600 students takes up to four of a department's ten courses, and one of all 300.
fn college() -> College {
  var x = 1, class_sizes = List.filled(300, 0), clashes = Set<(Int, Int)>()
  for _ in 0..3600 {
    department = draw(edit x, 30)
    var taken = Set<Int>()
    for _ in 0..4 { taken.add(10 * department + draw(edit x, 10)) }
    taken.add(draw(edit x, 300))
    for a in taken {
      class_sizes[a] += 1
      for b in taken { clashes.add((a, b)) }
    }
  }

  pairs = numbers(300).flat_map(b => numbers(b).map(a => (a, b)))
  world = World { size: 300, pairs: Set.of(pairs.filter(pair => not clashes.has(pair))) }
  College { world, class_sizes }
}

fn timetable_for(rules: Rules) -> Timetable {
  question = Question { world: college().world, rules }
  timetable = cliques.timetable(graph_of(question.world), rules)
  expect question.is_timetable(timetable.slots)
  timetable
}

test "the college is drawn as intended" {
  College { world, class_sizes } = college()
  expect 300 * 299 / 2 - world.pairs.size == 11_812
  expect class_sizes.sum() == 15_964 and class_sizes[..3] == [52, 53, 52]
}

test "with no limits, the college gets at most 25 slots" {
  expect timetable_for(Rules {}).slots.size <= 25
}

test "with six rooms, every slot is full" {
  timetable = timetable_for(Rules { rooms: 6 })
  expect timetable.slots.size == 50 and timetable.floor == 50
}

test "with twelve rooms and 600 seats, the college gets at most 30 slots" {
  seats = Seats { weights: college().class_sizes, limit: 600 }
  timetable = timetable_for(Rules { rooms: 12, seats })
  expect 27 <= timetable.floor <= timetable.slots.size <= 30
}

test "with no limit on effort, the search still stops at the floor" {
  graph = graph_of(college().world)
  expect cliques.timetable(graph, Rules { rooms: 6 }, :unlimited).slots.size == 50
}
