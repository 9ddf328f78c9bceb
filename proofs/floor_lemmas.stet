// Why each of the floors in timetable/floors.stet is true. None of this is compiled.

import ../graph { Graph }
import ../timetable/bundle { slot_mates_admit }
import ../timetable/puzzle { Puzzle, block_has_home }
import ../timetable/rules { Rules, Seats }
import ./group_lemmas { sum_of_part }
import ./group_terms { includes }
import ./timetable_lemmas { has_home }
import ./timetable_terms { is_timetable, item_weight, weight_limit }

// If no slot has more than `limit` of something, all the items have at most that for each slot.
pub proof fn shared_out(
  graph: Graph,
  rules: Rules,
  slots: [List<Int>],
  amount: fn(Int) -> Int,
  limit: Int,
) {
  require is_timetable(graph, rules, slots), every slot in slots { slot.sum(amount) <= limit }
  claim range_list(0, graph.item_count()).sum(amount) <= limit * slots.size

  spec items = range_list(0, graph.item_count())
  prove every slot in slots {
    slot.sum(amount) == items.sum(item => if slot.has(item) { amount(item) } else { 0 })
  } by {
    prove every item in slot { items[item] == item and items.has(item) }
    sum_of_part(items, slot, amount)
  }

  prove every item in items {
    amount(item) == slots.sum(slot => if slot.has(item) { amount(item) } else { 0 })
  } by {
    sum_where(slots, slot => slot.has(item), amount(item))
  }

  sum_by_rows_or_columns(
    slots,
    items,
    (slot, item) => if slot.has(item) { amount(item) } else { 0 },
    slot => slot.sum(amount),
    amount,
  )
  sum_le(slots, slot => slot.sum(amount), _ => limit)
}

proof fn sum_where<T: Exact>(items: [T], test: fn(T) -> Bool, amount: Int) {
  claim items.sum(item => if test(item) { amount } else { 0 }) == amount * items.count(test)
}

pub proof fn clash_needs_two(graph: Graph, rules: Rules, a: Int, b: Int) {
  require 0 <= b < a < graph.item_count(), not graph.links(a, b)
  claim every slots: List<List<Int>> {
    if is_timetable(graph, rules, slots) { slots.size >= 2 }
  } by {
    has_home(graph, rules, slots, a)
    has_home(graph, rules, slots, b)
  }
}

spec fn are_rivals(puzzle: Puzzle, blocks: [Size]) -> Bool {
  (every block in blocks { block < puzzle.blocks.size }) and every later, a in blocks {
    every earlier in 0..later {
      a != blocks[earlier]
        and not puzzle.blocks[a].admits(puzzle.blocks[blocks[earlier]], puzzle.rules)
    }
  }
}

pub proof fn rivals_need_a_slot_each(puzzle: Puzzle, rivals: [Size], slots: [List<Int>]) {
  require are_rivals(puzzle, rivals), is_timetable(puzzle.graph, puzzle.rules, slots)
  claim rivals.size <= slots.size

  spec bundles = rivals.map(block => puzzle.blocks[block])
  prove every at, bundle in bundles { bundle.is_whole_in(slots) } by {
    block_has_home(puzzle, slots, rivals[at])
  }

  prove every later, a in bundles {
    every earlier in 0..later { a.home(slots) != bundles[earlier].home(slots) }
  } by {
    if a.home(slots) == bundles[earlier].home(slots) {
      slot_mates_admit(puzzle.graph, puzzle.rules, a, bundles[earlier], slots[a.home(slots)])
    }
  }

  pigeonhole_in_range(bundles, bundle => bundle.home(slots), 0, slots.size)
}

// However large an amount is, the slots can take all of those that are at least as large.
pub spec fn has_room(amounts: [Int], limit: Int, slot_count: Int) -> Bool {
  every threshold in amounts {
    if threshold > 0 { few_fit(amounts, limit, threshold, slot_count) }
  }
}

spec fn few_fit(amounts: [Int], limit: Int, threshold: Int, slot_count: Int) -> Bool {
  threshold > 0 and amounts.count(amount => amount >= threshold) <= (limit / threshold) * slot_count
}

pub proof fn items_have_room(puzzle: Puzzle, seats: Seats) {
  require puzzle.rules.seats == seats
  claim every slots: List<List<Int>> {
    if is_timetable(puzzle.graph, puzzle.rules, slots) {
      has_room(seats.weights, seats.limit, slots.size)
    }
  } by {
    spec pieces = range_list(0, puzzle.graph.item_count()).map(item => [item][..])
    prove every item, piece in pieces {
      any slot in slots { includes(slot, piece) }
    } by {
      has_home(puzzle.graph, puzzle.rules, slots, item)
    }

    pieces_have_room(
      pieces,
      slots,
      item => item_weight(puzzle.rules, item),
      seats.weights,
      seats.limit,
    )
  }
}

pub proof fn blocks_have_room(puzzle: Puzzle, sizes: [Int], weights: [Int]) {
  require sizes.size == puzzle.blocks.size, weights.size == puzzle.blocks.size
  require every at, block in puzzle.blocks {
    sizes[at] == block.members.size and weights[at] == block.weight
  }

  claim every slots: List<List<Int>> {
    if is_timetable(puzzle.graph, puzzle.rules, slots) {
      has_room(sizes, puzzle.rules.rooms, slots.size)
        and has_room(weights, weight_limit(puzzle.rules), slots.size)
    }
  } by {
    spec pieces = puzzle.blocks.map(block => block.members[..])
    prove every block, piece in pieces {
      any slot in slots { includes(slot, piece) }
    } by {
      block_has_home(puzzle, slots, block)
    }

    pieces_have_room(pieces, slots, _ => 1, sizes, puzzle.rules.rooms)
    pieces_have_room(
      pieces,
      slots,
      item => item_weight(puzzle.rules, item),
      weights,
      weight_limit(puzzle.rules),
    )
  }
}

// A piece is some items that no slot splits, such as a block or a single item. `totals` has how
// much each piece has of something that no slot has more than `limit` of.
proof fn pieces_have_room(
  pieces: [[Int]],
  slots: [List<Int>],
  amount: fn(Int) -> Int,
  totals: [Int],
  limit: Int,
) {
  require are_disjoint(pieces),
    every piece in pieces {
      any slot in slots { includes(slot, piece) }
    }

  require totals.size == pieces.size, every at, piece in pieces { totals[at] == piece.sum(amount) }
  require every slot in slots {
    slot.all_distinct(item => item)
      and slot.sum(amount) <= limit
      and every item in slot { amount(item) >= 0 }
  }

  claim has_room(totals, limit, slots.size)

  prove every threshold in totals {
    if threshold > 0 { few_fit(totals, limit, threshold, slots.size) }
  } by {
    prove every slot in slots {
      large_in(pieces, totals, threshold, slot, totals.size) <= limit / threshold
    } by {
      large_pieces_add_up(pieces, slot, amount, totals, threshold, totals.size)
    }

    large_pieces_have_homes(pieces, slots, totals, threshold, totals.size)
  }
}

// No item is in two of the pieces, or twice in one.
spec fn are_disjoint(pieces: [[Int]]) -> Bool {
  every at, piece in pieces {
    piece.all_distinct(item => item) and every item in piece { not is_before(pieces, item, at) }
  }
}

// The item is in one of the first `done` pieces.
spec fn is_before(pieces: [[Int]], item: Int, done: Int) -> Bool {
  any at, piece in pieces { at < done and piece.has(item) }
}

// How many of the first `done` pieces reach the threshold and are in the slot.
spec fn large_in(pieces: [[Int]], totals: [Int], threshold: Int, slot: [Int], done: Int) -> Int {
  if not (0 < done <= min(totals.size, pieces.size)) { return 0 }
  large_in(pieces, totals, threshold, slot, done - 1)
    + Int(totals[done - 1] >= threshold and includes(slot, pieces[done - 1]))
}

proof fn large_pieces_add_up(
  pieces: [[Int]],
  slot: [Int],
  amount: fn(Int) -> Int,
  totals: [Int],
  threshold: Int,
  done: Int,
) {
  require are_disjoint(pieces), 0 <= done <= pieces.size
  require totals.size == pieces.size, every at, piece in pieces { totals[at] == piece.sum(amount) }
  require slot.all_distinct(item => item), every item in slot { amount(item) >= 0 }
  claim threshold * large_in(pieces, totals, threshold, slot, done)
    <= slot.sum(item => if is_before(pieces, item, done) { amount(item) } else { 0 })
  decreases done

  if done > 0 {
    large_pieces_add_up(pieces, slot, amount, totals, threshold, done - 1)
    spec piece = pieces[done - 1]
    prove slot.sum(item => if is_before(pieces, item, done) { amount(item) } else { 0 })
      == slot.sum(item => if is_before(pieces, item, done - 1) { amount(item) } else { 0 })
        + slot.sum(item => if piece.has(item) { amount(item) } else { 0 })
    if includes(slot, piece) { sum_of_part(slot, piece, amount) }
  }
}

proof fn large_pieces_have_homes(
  pieces: [[Int]],
  slots: [List<Int>],
  totals: [Int],
  threshold: Int,
  done: Int,
) {
  require every piece in pieces {
    any slot in slots { includes(slot, piece) }
  }

  require 0 <= done <= totals.size, totals.size == pieces.size
  claim totals[..done].count(total => total >= threshold)
    <= slots.sum(slot => large_in(pieces, totals, threshold, slot, done))
  decreases done

  if done > 0 {
    large_pieces_have_homes(pieces, slots, totals, threshold, done - 1)
    spec piece = pieces[done - 1]
    prove slots.sum(slot => large_in(pieces, totals, threshold, slot, done))
      == slots.sum(slot => large_in(pieces, totals, threshold, slot, done - 1))
        + slots.sum(slot => Int(totals[done - 1] >= threshold and includes(slot, piece)))
  }
}
