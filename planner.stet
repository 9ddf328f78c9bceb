// Makes a timetable.

import ./draft { Draft }
import ./floors { quick_floor }
import ./puzzle { Puzzle }

pub data Timetable {
  // Each slot's positions in ascending order, with the slots in order of their first.
  slots: List<List<Int>>,
  // No timetable has fewer slots than this.
  floor: Int,
}

pub fn plan(puzzle: Puzzle) -> Timetable {
  order = puzzle.hardest_first()
  Timetable {
    slots: Draft.first_fit(puzzle, order).sorted_slots(),
    floor: quick_floor(puzzle, order),
  }
}
