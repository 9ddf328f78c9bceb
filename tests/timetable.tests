import cliques { NoTimetable, Problem, Rules, Seats, Timetable }
import random
import ./graphs { all_compatible, course_seats, courses, graph_of }
import ./model { World }
import ./timetable_model { Question }

test "the demo's courses need three slots" {
  timetable = cliques.timetable(courses(), effort: :unlimited)
  expect timetable.slots.size == 3 and timetable.floor == 3
}

expect cliques.timetable(all_compatible(0)) == Timetable { slots: [], floor: 0 }

test "limits spread compatible items over more slots, and are inclusive" {
  expect cliques.timetable(courses(), Rules { rooms: 1 }, :unlimited)
    == Timetable { slots: [[0], [1], [2], [3], [4]], floor: 5 }
  expect cliques.timetable(courses(), Rules { rooms: 2, seats: course_seats(4) }, :unlimited)
    == Timetable { slots: [[0, 1], [2, 4], [3]], floor: 3 }
}

test "items that weigh nothing fit within a limit of nothing" {
  rules = Rules { seats: Seats { weights: [0; 6], limit: 0 } }
  expect cliques.timetable(all_compatible(6), rules).slots == [[0, 1, 2, 3, 4, 5]]
}

test "totals don't overflow" {
  rules = Rules { seats: Seats { weights: [1 << 62; 6], limit: Int.max_value() } }
  timetable = cliques.timetable(all_compatible(6), rules, :unlimited)
  expect timetable.slots.size == 6 and timetable.floor == 6
}

test "an item that's too heavy leaves no timetable" {
  expect cliques.timetable(courses(), Rules { seats: course_seats(3) }) fails NoTimetable.too_heavy(
    [3],
    3,
  )
}

expect "{NoTimetable.too_heavy([3], 2)}" == "a slot with [3] would break the weight limit of 2"

test "bad limits and weights are refused, even if there's also no timetable" {
  expect cliques.timetable(courses(), Rules {
    rooms: 0,
    seats: course_seats(3),
  }) fails Problem.too_few_rooms(0)

  expect cliques.timetable(courses(), Rules {
    seats: course_seats(-1),
  }) fails Problem.negative_weight_limit(-1)

  expect cliques.timetable(courses(), Rules {
    seats: Seats { weights: [9; 4], limit: 3 },
  }) fails Problem.wrong_weight_count(4, 5)

  expect cliques.timetable(courses(), Rules {
    seats: Seats { weights: [], limit: 3 },
  }) fails Problem.wrong_weight_count(0, 5)

  expect cliques.timetable(courses(), Rules {
    seats: Seats { weights: [9, -1, 1, 1, 1], limit: 3 },
  }) fails Problem.negative_weight(1)
}

test "of several faults, weights come first, then positions, rooms, the weight limit and effort" {
  seats = course_seats(-1)
  rules = Rules { rooms: 0, seats, together: [[0, 3], [7, -1]] }
  expect cliques.timetable(courses(), Rules {
    ..rules,
    seats: Seats { ..seats, weights: [-1; 5] },
  }) fails Problem.negative_weight(0)

  expect cliques.timetable(courses(), rules, :up_to(-1)) fails Problem.no_such_item(7)
  expect cliques.timetable(
    courses(),
    Rules { rooms: 0, seats },
    :up_to(-1),
  ) fails Problem.too_few_rooms(0)
  expect cliques.timetable(
    courses(),
    Rules { seats },
    :up_to(-1),
  ) fails Problem.negative_weight_limit(-1)
  expect cliques.timetable(
    courses(),
    Rules { together: [[0, 3]] },
    :up_to(-1),
  ) fails Problem.negative_effort(-1)
}

expect "{Problem.negative_effort(-1)}" == "the effort is -1, but can't be negative"
expect "{Problem.too_few_rooms(0)}" == "the room limit is 0, but has to be at least 1"
expect "{Problem.negative_weight_limit(-1)}" == "the weight limit is -1, but can't be negative"

fn is_right_reason(question: Question, why: NoTimetable) -> Bool {
  match why {
    :clash(a, b) => question.must_share_but_clash(a, b)
    :too_many(items, limit) => not question.has_forced_clash()
      and items == question.joined_with(items[0])
      and items.size > limit
      and limit == question.rules.rooms
    :too_heavy(items, limit) => not question.has_forced_clash()
      and items == question.joined_with(items[0])
      and question.is_too_heavy(items)
      and limit == question.rules.seats?.limit
  }
}

fn check_answer(question: Question) {
  fewest = question.fewest_slots()
  graph = graph_of(question.world)
  quick = cliques.timetable(graph, question.rules, :up_to(0)) catch NoTimetable(why) {
    expect fewest is none
    expect is_right_reason(question, why)
    return
  }

  expect question.is_timetable(quick.slots)
  expect fewest is some(count) and question.promised_floor() <= quick.floor <= count

  shortest = cliques.timetable(graph, question.rules, :unlimited)
  expect question.is_timetable(shortest.slots)
  expect shortest.slots.size == fewest and shortest.floor == fewest
}

test "every graph of up to five items agrees with trying every split" {
  rooms = each(2, 3, 5)
  for world in World.all(each(0..=5)) { check_answer(Question { world, rules: Rules { rooms } }) }
}

test "random questions agree with trying every split" (seed: u64) {
  var rng = random.new(seed)
  check_answer(Question.random(rng.below(9), edit rng))
}
