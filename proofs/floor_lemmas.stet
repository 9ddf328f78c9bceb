// Why a slot takes only a few large blocks. None of this is compiled.

import ../timetable/puzzle { Puzzle, block_has_home }
import ./group_lemmas { sum_of_part }
import ./group_terms { includes, is_clique }
import ./timetable_terms { is_timetable }

// However large an amount is, the slots can take all of those that are at least as large.
pub spec fn has_room(amounts: [Int], limit: Int, slot_count: Int) -> Bool {
  every threshold in amounts {
    if threshold > 0 { few_fit(amounts, limit, threshold, slot_count) }
  }
}

pub spec fn few_fit(amounts: [Int], limit: Int, threshold: Int, slot_count: Int) -> Bool {
  threshold > 0 and amounts.count(amount => amount >= threshold) <= (limit / threshold) * slot_count
}

// `totals` has how much each block has of something that no slot has more than `limit` of.
pub proof fn blocks_have_room(
  puzzle: Puzzle,
  slots: [List<Int>],
  amount: fn(Int) -> Int,
  totals: [Int],
  limit: Int,
) {
  require is_timetable(puzzle.graph, puzzle.rules, slots), totals.size == puzzle.blocks.size
  require every at, block in puzzle.blocks { totals[at] == block.members.sum(amount) }
  require every item in 0..puzzle.graph.item_count() { amount(item) >= 0 }
  require every slot in slots { slot.sum(amount) <= limit }
  claim has_room(totals, limit, slots.size)

  prove every threshold in totals {
    if threshold > 0 { few_fit(totals, limit, threshold, slots.size) }
  } by {
    prove every slot in slots {
      large_in(puzzle, totals, threshold, slot, totals.size) <= limit / threshold
    } by {
      large_blocks_add_up(puzzle, slot, amount, totals, threshold, totals.size)
    }

    large_blocks_have_homes(puzzle, slots, totals, threshold, totals.size)
  }
}

spec fn is_before(puzzle: Puzzle, item: Int, done: Int) -> Bool {
  0 <= item < puzzle.block_of.size and puzzle.block_of[item] < done
}

// How many of the first `done` blocks reach the threshold and are in the slot.
spec fn large_in(puzzle: Puzzle, totals: [Int], threshold: Int, slot: [Int], done: Int) -> Int {
  if not (0 < done <= min(totals.size, puzzle.blocks.size)) { return 0 }
  large_in(puzzle, totals, threshold, slot, done - 1)
    + Int(totals[done - 1] >= threshold and includes(slot, puzzle.blocks[done - 1].members))
}

proof fn large_blocks_add_up(
  puzzle: Puzzle,
  slot: [Int],
  amount: fn(Int) -> Int,
  totals: [Int],
  threshold: Int,
  done: Int,
) {
  require is_clique(puzzle.graph, slot), 0 <= done <= totals.size, totals.size == puzzle.blocks.size
  require every at, block in puzzle.blocks { totals[at] == block.members.sum(amount) }
  require every item in 0..puzzle.graph.item_count() { amount(item) >= 0 }
  claim threshold * large_in(puzzle, totals, threshold, slot, done)
    <= slot.sum(item => if is_before(puzzle, item, done) { amount(item) } else { 0 })
  decreases done

  if done > 0 {
    large_blocks_add_up(puzzle, slot, amount, totals, threshold, done - 1)
    spec members = puzzle.blocks[done - 1].members
    prove every item in slot { members.has(item) == (puzzle.block_of[item] == done - 1) }
    prove slot.sum(item => if is_before(puzzle, item, done) { amount(item) } else { 0 })
      == slot.sum(item => if is_before(puzzle, item, done - 1) { amount(item) } else { 0 })
        + slot.sum(item => if members.has(item) { amount(item) } else { 0 })
    if includes(slot, members) { sum_of_part(slot, members, amount) }
  }
}

proof fn large_blocks_have_homes(
  puzzle: Puzzle,
  slots: [List<Int>],
  totals: [Int],
  threshold: Int,
  done: Int,
) {
  require is_timetable(puzzle.graph, puzzle.rules, slots)
  require 0 <= done <= totals.size, totals.size == puzzle.blocks.size
  claim totals[..done].count(total => total >= threshold)
    <= slots.sum(slot => large_in(puzzle, totals, threshold, slot, done))
  decreases done

  if done > 0 {
    large_blocks_have_homes(puzzle, slots, totals, threshold, done - 1)
    block_has_home(puzzle, slots, done - 1)
    spec members = puzzle.blocks[done - 1].members
    prove slots.sum(slot => large_in(puzzle, totals, threshold, slot, done))
      == slots.sum(slot => large_in(puzzle, totals, threshold, slot, done - 1))
        + slots.sum(slot => Int(totals[done - 1] >= threshold and includes(slot, members)))
  }
}
