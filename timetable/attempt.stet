// Looks for a timetable within some number of slots by trying every way, so that if it finds none,
// there is none. It works depth first, and always places the block that has the fewest choices.

import ../proofs/group_terms { is_in }
import ../proofs/timetable_terms { is_floor, is_timetable }
import ./draft { Draft, next_step_is_open }
import ./puzzle { Puzzle }

// A placement that's still to try.
type Branch { draft: Frozen<Draft>, block: Size, slot: Size }

pub type Attempt {
  pub readonly max_slots: Int,
  // The blocks. Of those with equally few choices, the earliest here is placed first.
  order: List<Size>,
  current: Frozen<Draft>,
  untried: List<Branch>,
  // How often each block has had nowhere to go. This only guides the search.
  blame: List<F64>,
  // How many dead ends it takes to start again, and how many of those are left.
  pub readonly patience: Int = first_patience,
  patience_left: Int = first_patience,
}

const first_patience = 100

pub type Progress = unfinished | found(Draft) | impossible

pub spec fn Attempt.is_valid(self, puzzle: Puzzle) -> Bool {
  puzzle.is_order(@order)
    and @patience > 0
    and @blame.size == puzzle.blocks.size
    and @current.value.is_valid(puzzle)
    and @current.slots.size <= @max_slots
    and every branch in @untried { branch.is_valid(puzzle, @max_slots) }
}

spec fn Branch.is_valid(self, puzzle: Puzzle, max_slots: Int) -> Bool {
  @draft.value.is_valid(puzzle)
    and @draft.waiting.has(@block)
    and @slot <= @draft.slots.size <= max_slots
    and @slot < max_slots
    and @draft.value.can_place(puzzle, @block, @slot)
}

// Every timetable that has few enough slots is still ahead.
pub spec fn Attempt.has_missed_nothing(self, puzzle: Puzzle) -> Bool {
  every timetable: List<List<Int>> {
    if is_wanted(puzzle, @max_slots, timetable) {
      @current.value.leads_to(timetable)
        or any branch in @untried { branch.leads_to(puzzle, timetable) }
    }
  }
}

spec fn is_wanted(puzzle: Puzzle, max_slots: Int, timetable: [List<Int>]) -> Bool {
  is_timetable(puzzle.graph, puzzle.rules, timetable) and timetable.size <= max_slots
}

spec fn Branch.leads_to(self, puzzle: Puzzle, timetable: [List<Int>]) -> Bool {
  @block < puzzle.blocks.size
    and @draft.value.leads_to(timetable)
    and @slot == @draft.value.slot_for(puzzle.blocks[@block], timetable)
}

// At least the number of steps that are left, unless the search starts again.
pub spec fn Attempt.work_left(self, puzzle: Puzzle) -> Int {
  claim result >= 0

  tree_size(@max_slots, @current.value.waiting_count(puzzle))
    + work_in(@untried, puzzle, @max_slots)
}

spec fn work_in(branches: [Branch], puzzle: Puzzle, max_slots: Int) -> Int {
  claim result >= 0

  branches.sum(branch => tree_size(max_slots, branch.draft.value.waiting_count(puzzle) - 1))
}

spec fn tree_size(width: Int, depth: Int) -> Int {
  claim result >= 1

  if depth <= 0 or width <= 0 { 1 } else { 1 + width * tree_size(width, depth - 1) }
}

pub fn Attempt.new(puzzle: Puzzle, max_slots: Int, take order: List<Size>) -> Attempt {
  proved require puzzle.is_order(order), max_slots >= 0
  claim result.is_valid(puzzle)
    and result.has_missed_nothing(puzzle)
    and result.max_slots == max_slots

  blame = List.filled(puzzle.blocks.size, 0.0)
  Attempt { max_slots, order, current: Frozen.of(Draft.new(puzzle)), untried: [], blame }
}

// About how much work the next step is, which is to compare each waiting block with each slot.
pub fn Attempt.step_cost(self, puzzle: Puzzle) -> i128 {
  i128(@current.waiting.count()) * @current.slots.size + puzzle.graph.item_count()
}

// Places one block, after going back to the latest untried branch if this is a dead end.
pub fn Attempt.step(edit self, puzzle: Puzzle) -> Progress {
  proved require @is_valid(puzzle), @has_missed_nothing(puzzle)
  claim if result is :impossible {
    is_floor(puzzle.graph, puzzle.rules, @max_slots + 1)
  } else {
    @has_missed_nothing(puzzle)
  }

  claim @is_valid(puzzle) and @max_slots == old @max_slots
  claim if result is :unfinished {
    @patience > old @patience
      or (@patience == old @patience and @work_left(puzzle) < (old self).work_left(puzzle))
  }

  claim if result is :found(draft) { draft.is_finished(puzzle) and draft.slots.size <= @max_slots }

  block = most_constrained(puzzle, @current.value, @order) else return :found(@current.value)

  untried_before = @untried.size
  add_branches(edit @untried, puzzle, @current, block, @max_slots)
  prove every timetable: List<List<Int>> {
    if is_wanted(puzzle, @max_slots, timetable) {
      any branch in @untried { branch.leads_to(puzzle, timetable) }
    }
  }

  is_dead_end = @untried.size == untried_before
  branch = @untried.pop() else return :impossible
  var next = copy branch.draft.value
  next.place(puzzle, branch.block, branch.slot)
  @current = Frozen.of(next)
  if is_dead_end { @learn_from(puzzle, block) }
  :unfinished
}

// Adds a branch for each slot that the block can go in. New slots are all alike, so only one is
// tried.
fn add_branches(
  edit untried: List<Branch>,
  puzzle: Puzzle,
  draft: Frozen<Draft>,
  block: Size,
  max_slots: Int,
) {
  proved require draft.value.is_valid(puzzle),
    draft.waiting.has(block),
    draft.slots.size <= max_slots
  proved require every branch in untried { branch.is_valid(puzzle, max_slots) }
  claim every branch in untried { branch.is_valid(puzzle, max_slots) }
  claim work_in(untried, puzzle, max_slots)
    < work_in(old untried, puzzle, max_slots)
      + tree_size(max_slots, draft.value.waiting_count(puzzle))
  claim untried.size >= old untried.size
    and every at, branch in old untried { identical(untried[at], branch) }
  claim every timetable: List<List<Int>> {
    if is_wanted(puzzle, max_slots, timetable) and draft.value.leads_to(timetable) {
      any branch in untried { branch.leads_to(puzzle, timetable) }
    }
  } by {
    next_step_is_open(puzzle, draft.value, block, timetable)
  }

  spec depth = draft.value.waiting_count(puzzle)
  prove depth > 0 by {
    prove is_in(draft.waiting, range_list(0, puzzle.blocks.size)[block])
  }

  choices = min(draft.slots.size + 1, max_slots)
  for slot in reverse 0..choices {
    invariant work_in(untried, puzzle, max_slots)
      <= work_in(old untried, puzzle, max_slots)
        + (choices - slot) * tree_size(max_slots, depth - 1)
    invariant every done in slot..choices {
      if draft.value.can_place(puzzle, block, done) { has_branch(untried, draft, block, done) }
    }

    if draft.value.can_place(puzzle, block, slot) { untried.push(Branch { draft, block, slot }) }
  }
}

spec fn has_branch(branches: [Branch], draft: Frozen<Draft>, block: Int, slot: Int) -> Bool {
  any branch in branches {
    identical(branch.draft, draft) and branch.block == block and branch.slot == slot
  }
}

// If a few blocks can't be placed, that's found out again for each way of placing the others that
// come before them. So now and then the search starts again, with the most troublesome blocks
// first. It waits four times as long each time, so it still gets to the end.
fn Attempt.learn_from(edit self, puzzle: Puzzle, stuck: Size) {
  proved require @is_valid(puzzle), stuck < puzzle.blocks.size, @has_missed_nothing(puzzle)
  claim @has_missed_nothing(puzzle)
  claim @patience > old @patience
    or (@patience == old @patience and @work_left(puzzle) == (old self).work_left(puzzle))
  claim @is_valid(puzzle) and @max_slots == old @max_slots

  @blame[stuck] += 1.0
  if @patience_left > 0 {
    @patience_left -= 1
  } else if @patience.checked_mul(4) is some(longer) {
    @order.sort_by(block => -@blame[block])
    @current = Frozen.of(Draft.new(puzzle))
    @untried.clear()
    (@patience, @patience_left) = (longer, longer)
  }
}

// The waiting block that the fewest slots admit, or none if no block is waiting.
fn most_constrained(puzzle: Puzzle, draft: Draft, order: [Size]) -> Size? {
  proved require draft.is_valid(puzzle), puzzle.is_order(order)
  claim if result is some(block) { draft.waiting.has(block) } else { draft.is_finished(puzzle) }

  var chosen: Size? = none, fewest = Int.max_value()
  for done, block in order {
    invariant if chosen is some(leader) {
      draft.waiting.has(leader)
    } else {
      fewest == Int.max_value() and every at in 0..done { not draft.waiting.has(order[at]) }
    }

    if not draft.waiting.has(block) { continue }

    var choices = 0
    for slot in draft.slots {
      if choices == fewest { break }
      choices += Int(slot.admits(puzzle.blocks[block], puzzle.rules))
    }

    if choices < fewest { (chosen, fewest) = (block, choices) }
  }

  chosen
}
