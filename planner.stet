// Makes a timetable.

import ./draft { Draft }
import ./puzzle { Puzzle }

pub data Timetable {
  // Each slot's positions in ascending order, with the slots in order of their first.
  slots: List<List<Int>>,
}

pub fn plan(puzzle: Puzzle) -> Timetable {
  Timetable { slots: Draft.first_fit(puzzle, puzzle.hardest_first()).sorted_slots() }
}
