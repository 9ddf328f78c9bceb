// Makes a timetable by first fit, and then closes the gap between it and the floor.

import ./attempt { Attempt }
import ./draft { Draft }
import ./floors { quick_floor }
import ./puzzle { Puzzle }
import ./query { Problem }

pub data Timetable {
  // Each slot's positions in ascending order, with the slots in order of their first.
  slots: List<List<Int>>,
  // No timetable has fewer slots than this.
  floor: Int,
}

// How much work to spend on finding fewer slots. A unit is about one comparison of an item with a
// slot.
pub type Effort = up_to(Int) | unlimited

pub const default_effort = 200_000_000

internal fn Effort.check(self) fails Problem {
  if self is :up_to(units) and units < 0 { fail :negative_effort(units) }
}

// What a step costs besides its comparisons, mostly for allocating.
const step_overhead = 100

// The planner is never told the effort, which only decides when its steps stop. So more effort
// takes the same steps and then some more, and can't end with more slots.
pub fn plan(puzzle: Puzzle, effort: Effort) -> Timetable {
  var planner = Planner.new(puzzle), spent: i128 = 0
  while planner.floor < planner.best.slots.size {
    if effort is :up_to(units) {
      if spent >= units { break }
      spent += planner.step_cost(puzzle)
    }

    planner.step(puzzle)
  }

  Timetable { slots: planner.best.sorted_slots(), floor: planner.floor }
}

type Planner {
  order: List<Size>,
  best: Draft,
  floor: Int,
  // Looks for a timetable that meets the floor. If there's none, the floor rises.
  attempt: Attempt,
}

fn Planner.new(puzzle: Puzzle) -> Planner {
  order = puzzle.hardest_first()
  floor = quick_floor(puzzle, order)
  Planner {
    order,
    best: Draft.first_fit(puzzle, order),
    floor,
    attempt: Attempt.new(puzzle, floor, order),
  }
}

fn Planner.step_cost(self, puzzle: Puzzle) -> i128 { @attempt.step_cost(puzzle) + step_overhead }

fn Planner.step(edit self, puzzle: Puzzle) {
  match @attempt.step(puzzle) {
    :unfinished => {}
    :found(draft) => @best = draft
    :impossible => {
      @floor += 1
      @attempt = Attempt.new(puzzle, @floor, @order)
    }
  }
}
