// Bounds the number of slots that any timetable needs, without searching.

import bitset { BitSet }
import ../proofs/floor_lemmas {
  blocks_have_room, clash_needs_two, has_room, items_have_room, rivals_need_a_slot_each, shared_out,
}
import ../proofs/timetable_lemmas { part_fits }
import ../proofs/timetable_terms {
  any_pair_clashes, is_floor, is_high_enough, is_timetable, item_weight, slot_weight, weight_limit,
}
import ./puzzle { Puzzle }

// `order` has the blocks, and the bound is best if the hardest to place come first.
pub fn quick_floor(puzzle: Puzzle, order: [Size]) -> Int {
  proved require puzzle.is_order(order)
  claim result >= 0 and is_floor(puzzle.graph, puzzle.rules, result)
  claim is_high_enough(puzzle.graph, puzzle.rules, result)

  by_totals = max(by_rooms(puzzle), by_seats(puzzle))
  by_limits = max(by_totals, max(by_heavy_items(puzzle), by_large_blocks(puzzle)))
  by_clashes = max(by_rivals(puzzle, order), if has_clash(puzzle) { 2 } else { 0 })
  max(by_limits, by_clashes)
}

fn by_rooms(puzzle: Puzzle) -> Int {
  claim result >= 0 and result * puzzle.rules.rooms >= puzzle.graph.item_count()
  claim every slots: List<List<Int>> {
    if is_timetable(puzzle.graph, puzzle.rules, slots) { result <= slots.size }
  } by {
    shared_out(puzzle.graph, puzzle.rules, slots, _ => 1, puzzle.rules.rooms)
  }

  puzzle.graph.item_count().ceil_div(puzzle.rules.rooms)
}

fn by_seats(puzzle: Puzzle) -> Int {
  claim result >= 0
    and result * weight_limit(puzzle.rules)
      >= slot_weight(puzzle.rules, range_list(0, puzzle.graph.item_count()))
  claim every slots: List<List<Int>> {
    if is_timetable(puzzle.graph, puzzle.rules, slots) { result <= slots.size }
  } by {
    shared_out(
      puzzle.graph,
      puzzle.rules,
      slots,
      item => item_weight(puzzle.rules, item),
      weight_limit(puzzle.rules),
    )
  }

  limit = puzzle.rules.max_weight()
  var total: i128 = 0
  for item in 0..puzzle.graph.item_count() {
    proof part_fits(puzzle.graph, puzzle.rules, puzzle.blocks[puzzle.block_of[item]].members, [
      item,
    ])
    total += puzzle.rules.weight(item)
  }

  if limit == 0 { 0 } else { Int((total + limit - 1) / limit) }
}

// A slot of 100 seats takes only two classes of 34 or more, whatever the total weight suggests. The
// search could only find that out by trying every way to pair them.
fn by_heavy_items(puzzle: Puzzle) -> Int {
  claim is_floor(puzzle.graph, puzzle.rules, result)

  seats = puzzle.rules.seats else return 0
  proof items_have_room(puzzle, seats)
  slots_for_largest(seats.weights, seats.limit)
}

// The same goes for joined lists, by either limit. A slot of five rooms takes only two pairs.
// This doesn't replace the count of items, since it sees two heavy ones that are joined as just
// one.
fn by_large_blocks(puzzle: Puzzle) -> Int {
  claim is_floor(puzzle.graph, puzzle.rules, result)

  sizes = puzzle.blocks.map(block => Int(block.members.size))
  weights = puzzle.blocks.map(block => block.weight)
  proof blocks_have_room(puzzle, sizes, weights)
  max(
    slots_for_largest(sizes, puzzle.rules.rooms),
    slots_for_largest(weights, puzzle.rules.max_weight()),
  )
}

// The most slots that the largest few amounts would need, even if each were the least of those.
fn slots_for_largest(amounts: [Int], limit: Int) -> Int {
  claim every slot_count: Size {
    if has_room(amounts, limit, slot_count) { result <= slot_count }
  }

  sorted = amounts.sorted()
  var floor = 0
  for smaller, threshold in sorted {
    if not (0 < threshold <= limit) { continue }
    needed = (sorted.size - smaller).ceil_div(limit / threshold)
    prove sorted[smaller..].count(amount => amount >= threshold) == sorted.size - smaller

    floor = max(floor, needed)
  }

  floor
}

// Greedily chooses blocks of which no two can share a slot.
fn by_rivals(puzzle: Puzzle, order: [Size]) -> Int {
  proved require puzzle.is_order(order)
  claim is_floor(puzzle.graph, puzzle.rules, result)

  var chosen = List<Size>()
  for done, block in order {
    invariant every other in chosen { order[..done].has(other) }

    if not chosen.any(other => puzzle.blocks[block].admits(puzzle.blocks[other], puzzle.rules)) {
      chosen.push(block)
    }
  }

  prove every slots: List<List<Int>> {
    if is_timetable(puzzle.graph, puzzle.rules, slots) { chosen.size <= slots.size }
  } by {
    rivals_need_a_slot_each(puzzle, chosen, slots)
  }

  chosen.size
}

fn has_clash(puzzle: Puzzle) -> Bool {
  claim result or not any_pair_clashes(puzzle.graph)
  claim if result { is_floor(puzzle.graph, puzzle.rules, 2) }

  var earlier = BitSet.new()
  for item in 0..puzzle.graph.item_count() {
    invariant every other: Int { earlier.has(other) == (0 <= other < item) }

    if not puzzle.graph.neighbors(item).has_all(earlier) {
      prove every other in 0..item {
        if not puzzle.graph.links(item, other) { is_floor(puzzle.graph, puzzle.rules, 2) }
      } by {
        clash_needs_two(puzzle.graph, puzzle.rules, item, other)
      }

      return true
    }

    earlier.add(item)
  }

  false
}
