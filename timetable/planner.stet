// Makes a timetable by first fit, and then closes the gap between it and the floor from both sides.

import ../proofs/timetable_terms { is_floor, is_high_enough, is_in_order, is_timetable }
import ./attempt { Attempt }
import ./draft { Draft }
import ./effort { Effort }
import ./floors { quick_floor }
import ./puzzle { Puzzle }
import ./repair { Repair }

pub data Timetable {
  // Each slot's positions in ascending order, with the slots in order of their first.
  slots: List<List<Int>>,
  // No timetable has fewer slots than this.
  floor: Int,
}

// What a step costs besides its comparisons, mostly for allocating.
const step_overhead = 100

// A step's cost is at most about the product of two Sizes, which is 2^112, so none reaches this. It
// leaves room in an i128 to add a cost to the effort that's spent, or to the repair's credit.
const step_cost_limit: i128 = 1 << 120

// The planner is never told the effort, which only decides when its steps stop. So more effort
// takes the same steps and then some more, and can't end with more slots.
pub fn plan(puzzle: Puzzle, effort: Effort) -> Timetable {
  claim is_timetable(puzzle.graph, puzzle.rules, result.slots) and is_in_order(result.slots)
  claim is_floor(puzzle.graph, puzzle.rules, result.floor)
  claim is_high_enough(puzzle.graph, puzzle.rules, result.floor)
  claim if effort is :unlimited { result.floor == result.slots.size }
  claim terminates

  var planner = Planner.new(puzzle), spent: i128 = 0
  while planner.floor < planner.best.slots.size {
    decreases (
      max(planner.gap(), 0),
      Int.max_value() - planner.attempt.patience,
      planner.attempt.work_left(puzzle),
      max(planner.repair_credit, 0),
    )

    // The best is always a timetable and the floor is always true, so it's safe to stop at any
    // step.
    invariant planner.is_valid(puzzle) and is_high_enough(puzzle.graph, puzzle.rules, planner.floor)

    if effort is :up_to(units) {
      if spent >= units { break }
      spent += planner.step_cost(puzzle)
    }

    planner.step(puzzle)
  }

  Timetable { slots: planner.best.sorted_slots(proof_only(puzzle)), floor: planner.floor }
}

type Planner {
  order: List<Size>,
  best: Draft,
  floor: Int,
  // Looks for a timetable that meets the floor. If there's none, the floor rises.
  attempt: Attempt,
  // Looks for a timetable that beats the best by one slot.
  repair: Repair,
  // The two share the work evenly. This is how much more of it the attempt has had.
  repair_credit: i128 = 0,
}

spec fn Planner.is_valid(self, puzzle: Puzzle) -> Bool {
  puzzle.is_order(@order)
    and @best.is_finished(puzzle)
    and @attempt.is_valid(puzzle)
    and @attempt.has_missed_nothing(puzzle)
    and is_floor(puzzle.graph, puzzle.rules, @floor)
    and @attempt.max_slots == @floor
    and @repair.is_valid(puzzle)
    and (@floor >= @best.slots.size or @repair.slot_count() < @best.slots.size)
}

spec fn Planner.gap(self) -> Int { @best.slots.size - @floor }

// The step closed some of the gap, moved the attempt on, or else used up some of the repair's turn.
spec fn Planner.is_ahead_of(self, before: Planner, puzzle: Puzzle) -> Bool {
  if @gap() != before.gap() { return @gap() < before.gap() }
  if @attempt.patience != before.attempt.patience {
    return @attempt.patience > before.attempt.patience
  }

  @attempt.work_left(puzzle) < before.attempt.work_left(puzzle)
    or (identical(@attempt, before.attempt) and max(@repair_credit, 0) < before.repair_credit)
}

fn Planner.new(puzzle: Puzzle) -> Planner {
  claim result.is_valid(puzzle) and is_high_enough(puzzle.graph, puzzle.rules, result.floor)

  order = puzzle.hardest_first()
  floor = quick_floor(puzzle, order)
  best = Draft.first_fit(puzzle, order)
  Planner {
    order,
    best,
    floor,
    attempt: Attempt.new(puzzle, floor, order),
    repair: Repair.new(puzzle, best),
  }
}

fn Planner.step_cost(self, puzzle: Puzzle) -> i128 {
  claim 0 < result < step_cost_limit

  step_overhead
    + if @repair_credit > 0 { @repair.step_cost(puzzle) } else { @attempt.step_cost(puzzle) }
}

fn Planner.step(edit self, puzzle: Puzzle) {
  proved require @is_valid(puzzle), @floor < @best.slots.size
  claim @is_valid(puzzle) and @is_ahead_of(old self, puzzle)

  // No step lengthens the timetable or lowers the floor.
  claim @best.slots.size <= old @best.slots.size and @floor >= old @floor

  cost = @step_cost(puzzle)
  if @repair_credit > 0 {
    @repair_credit -= cost
    @best = @repair.step(puzzle) else return
    @repair = Repair.new(puzzle, @best)
    return
  }

  @repair_credit += cost
  match @attempt.step(puzzle) {
    :unfinished => {}
    :found(draft) => @best = draft
    :impossible => {
      @floor += 1
      @attempt = Attempt.new(puzzle, @floor, @order)
    }
  }
}
