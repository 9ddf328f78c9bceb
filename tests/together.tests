import cliques { NoTimetable, Problem, Rules, Seats, Timetable }
import ./graphs { all_compatible, course_seats, courses }

test "lists with an item in common are joined" {
  expect cliques.timetable(courses(), Rules { together: [[0, 1], [2, 1]] }, :unlimited)
    == Timetable { slots: [[0, 1, 2], [3], [4]], floor: 3 }
}

test "a later list can join two earlier ones" {
  rules = Rules { rooms: 4, together: [[5, 3], [4, 1], [2, 0], [3, 4]] }
  expect cliques.timetable(all_compatible(6), rules).slots == [[0, 2], [1, 3, 4, 5]]
}

test "repeats, empty lists and lists of one are harmless" {
  rules = Rules { rooms: 2, together: [[], [3], [4, 2, 4, 4], [2, 4], [0, 0]] }
  expect cliques.timetable(courses(), rules)
    == cliques.timetable(courses(), Rules { rooms: 2, together: [[2, 4]] })
  expect cliques.timetable(all_compatible(0), Rules { together: [[]] }).slots == []
}

test "each member takes its own room and its own weight" {
  together: List<List<Int>> = [[0, 1], [2, 1]]
  expect cliques.timetable(courses(), Rules { rooms: 2, together }) fails NoTimetable.too_many(
    [0, 1, 2],
    2,
  )

  most = Int.max_value()
  expect cliques.timetable(courses(), Rules {
    seats: Seats { weights: [most; 5], limit: most },
    together,
  }) fails NoTimetable.too_heavy([0, 1, 2], most)
}

test "two items clash even if only a chain of lists joins them" {
  expect cliques.timetable(courses(), Rules { together: [[0, 1], [1, 3]] }) fails NoTimetable.clash(
    0,
    3,
  )
}

test "a clash is named before a limit that an earlier list breaks" {
  expect cliques.timetable(courses(), Rules {
    rooms: 2,
    together: [[0, 1, 2], [4, 3]],
  }) fails NoTimetable.clash(3, 4)
}

test "a heavy item is named with its whole list, and rooms before seats" {
  rules = Rules { seats: course_seats(3), together: [[3, 1]] }
  expect cliques.timetable(courses(), rules) fails NoTimetable.too_heavy([1, 3], 3)
  expect cliques.timetable(courses(), Rules { ..rules, rooms: 1 }) fails NoTimetable.too_many(
    [1, 3],
    1,
  )
}

test "a position that has no item is refused, even after a clash or in a list of one" {
  position = each(-1, 5, Int.min_value(), Int.max_value())
  expect cliques.timetable(courses(), Rules {
    together: [[0, 3], [4, position]],
  }) fails Problem.no_such_item(position)

  expect cliques.timetable(courses(), Rules { together: [[position]] }) fails Problem.no_such_item(
    position
  )
}

expect "{NoTimetable.clash(0, 3)}" == "the items at positions 0 and 3 must share a slot, but clash"
expect "{NoTimetable.too_many([0, 1], 1)}" == "a slot with [0, 1] would break the room limit of 1"
