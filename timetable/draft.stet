// A timetable in the making. Its slots always keep the rules, but some blocks may still be waiting.

import bitset { BitSet }
import ../proofs/group_terms { is_in }
import ../proofs/timetable_lemmas { sorting_keeps_slot }
import ../proofs/timetable_terms { is_in_order, is_timetable }
import ./bundle { Bundle, adding_keeps_rules, slot_mates_admit }
import ./puzzle { Puzzle, block_has_home, block_is_whole }

// The slots are frozen so that a copy of the draft shares those that it doesn't change.
pub type Draft { pub readonly slots: List<Frozen<Bundle>>, pub readonly waiting: BitSet }

// Each slot keeps the rules, and each item is either in just one of them or waiting.
pub spec fn Draft.is_valid(self, puzzle: Puzzle) -> Bool {
  (every slot in @slots { slot.value.is_valid(puzzle.graph, puzzle.rules) })
    and (every block: Int {
      if @waiting.has(block) { 0 <= block < puzzle.blocks.size }
    })
    and every item, block in puzzle.block_of {
      @slots.count(slot => slot.members.has(item)) == Int(not @waiting.has(block))
    }
}

pub spec fn Draft.is_finished(self, puzzle: Puzzle) -> Bool {
  @is_valid(puzzle) and every block: Int { not @waiting.has(block) }
}

pub spec fn Draft.waiting_count(self, puzzle: Puzzle) -> Int {
  range_list(0, puzzle.blocks.size).count(block => is_in(@waiting, block))
}

// Each of the draft's slots is part of a different one of the timetable's.
pub spec fn Draft.leads_to(self, timetable: [List<Int>]) -> Bool {
  (every slot in @slots { slot.value.is_whole_in(timetable) })
    and @slots.all_distinct(slot => slot.value.home(timetable))
}

// Where a block has to go if the draft is still to lead to the timetable.
pub spec fn Draft.slot_for(self, block: Bundle, timetable: [List<Int>]) -> Int {
  claim 0 <= result <= @slots.size

  @slots.find_where(slot => slot.value.home(timetable) == block.home(timetable)) else @slots.size
}

pub fn Draft.new(puzzle: Puzzle) -> Draft {
  claim result.is_valid(puzzle) and result.slots.size == 0
  claim every block: Int {
    result.waiting.has(block) == (0 <= block < puzzle.blocks.size)
  }

  Draft { slots: [], waiting: BitSet.new().complement(puzzle.blocks.size) }
}

// Puts each block in the first slot that takes it, which always ends in a timetable.
pub fn Draft.first_fit(puzzle: Puzzle, order: [Size]) -> Draft {
  proved require puzzle.is_order(order)
  claim result.is_finished(puzzle)

  var draft = Draft.new(puzzle)
  for done, block in order {
    invariant every at, other in order { draft.waiting.has(other) == (at >= done) }

    fitting = draft.slots.find_where(slot => slot.admits(puzzle.blocks[block], puzzle.rules))
    draft.place(puzzle, block, fitting else draft.slots.size)
  }

  draft
}

// The position after the last slot stands for a new one, which takes any block.
pub fn Draft.can_place(self, puzzle: Puzzle, block: Size, slot: Size) -> Bool {
  proved require block < puzzle.blocks.size, slot <= @slots.size

  slot == @slots.size or @slots[slot].admits(puzzle.blocks[block], puzzle.rules)
}

pub fn Draft.place(edit self, puzzle: Puzzle, block: Size, slot: Size) {
  proved require @is_valid(puzzle), @waiting.has(block), slot <= @slots.size
  proved require @can_place(puzzle, block, slot)
  claim @is_valid(puzzle) and @slots.size == max(old @slots.size, slot + 1)
  claim every other: Int {
    @waiting.has(other) == ((old @waiting).has(other) and other != block)
  }

  claim @waiting_count(puzzle) == (old self).waiting_count(puzzle) - 1 by {
    count_differs_at(
      range_list(0, puzzle.blocks.size),
      block,
      other => is_in(@waiting, other),
      other => is_in(old @waiting, other),
    )
  }

  claim every timetable: List<List<Int>> {
    if is_timetable(puzzle.graph, puzzle.rules, timetable)
        and (old self).leads_to(timetable)
        and slot == (old self).slot_for(puzzle.blocks[block], timetable) {
      @leads_to(timetable)
    }
  } by {
    block_has_home(puzzle, timetable, block)
  }

  if slot == @slots.size {
    @slots.push(Frozen.of(puzzle.blocks[block]))
  } else {
    @slots[slot].edit_value(bundle => bundle.add(puzzle.blocks[block]))
    proof adding_keeps_rules(
      puzzle.graph,
      puzzle.rules,
      (old @slots)[slot].value,
      puzzle.blocks[block],
      @slots[slot].value,
    )
  }

  prove every item, other in puzzle.block_of {
    @slots.count(bundle => bundle.members.has(item))
      == (old @slots).count(bundle => bundle.members.has(item)) + Int(other == block)
  }

  @waiting.remove(block)
}

// Makes a slot again, with the newcomer first and then whichever of its blocks still fit. Returns
// the others, which go back to wait.
pub fn Draft.force(edit self, puzzle: Puzzle, newcomer: Size, slot: Size) -> List<Size> {
  proved require @is_valid(puzzle), @waiting.has(newcomer), slot < @slots.size
  claim @is_valid(puzzle) and @slots.size == old @slots.size
  claim every block in result { block < puzzle.blocks.size }

  residents = @remove_slot(puzzle, slot)
  remade = @slots.size
  @place(puzzle, newcomer, remade)
  var evicted = List<Size>()
  for done, resident in residents {
    invariant every at in done..residents.size { @waiting.has(residents[at]) }

    if @can_place(puzzle, resident, remade) {
      @place(puzzle, resident, remade)
    } else {
      evicted.push(resident)
    }
  }

  evicted
}

// Sends the slot's blocks back to wait, and returns them. The last slot takes its position.
pub fn Draft.remove_slot(edit self, puzzle: Puzzle, slot: Size) -> List<Size> {
  proved require @is_valid(puzzle), slot < @slots.size
  claim @is_valid(puzzle) and @slots.size == old @slots.size - 1
  claim were_freed(result, old @waiting, @waiting)

  removed = @slots.swap_remove(slot)
  var freed = List<Size>()
  for done, item in removed.members {
    invariant were_freed(freed, old @waiting, @waiting)
    invariant every block: Int {
      @waiting.has(block)
        == ((old @waiting).has(block)
          or any at in 0..done { puzzle.block_of[removed.members[at]] == block })
    }

    if @waiting.add(puzzle.block_of[item]) { freed.push(puzzle.block_of[item]) }
  }

  prove every item, block in puzzle.block_of {
    @waiting.has(block) == ((old @waiting).has(block) or removed.members.has(item))
  } by {
    prove every other in removed.members {
      if puzzle.block_of[other] == block { removed.members.has(item) }
    } by {
      block_is_whole(puzzle, removed.members, item, other)
    }
  }

  freed
}

spec fn were_freed(blocks: [Size], before: BitSet, after: BitSet) -> Bool {
  blocks.all_distinct(block => block)
    and (every block in blocks { after.has(block) and not before.has(block) })
    and every block: Int {
      if before.has(block) { after.has(block) }
    }
}

// Each slot's positions in ascending order, with the slots in order of their first.
pub fn Draft.sorted_slots(self, puzzle: ProofOnly<Puzzle>) -> List<List<Int>> {
  proved require @is_finished(puzzle)
  claim is_timetable(puzzle.graph, puzzle.rules, result) and result.size == @slots.size
  claim is_in_order(result)

  var sorted = List<List<Int>>()
  for done, slot in @slots {
    invariant every item in 0..puzzle.graph.item_count() {
      sorted.count(members => members.has(item))
        == @slots[..done].count(bundle => bundle.members.has(item))
    }

    members = slot.members.sorted()
    proof sorting_keeps_slot(puzzle.graph, puzzle.rules, members, slot.members)
    sorted.push(members)
  }

  sorted.sorted_by(members => members[0])
}

// A draft that leads to a timetable can always take the next step towards it.
pub proof fn next_step_is_open(puzzle: Puzzle, draft: Draft, block: Size, timetable: [List<Int>]) {
  require draft.is_valid(puzzle), draft.waiting.has(block)
  require is_timetable(puzzle.graph, puzzle.rules, timetable), draft.leads_to(timetable)

  spec bundle = puzzle.blocks[block]
  spec slot = draft.slot_for(bundle, timetable)
  claim if slot < draft.slots.size {
    draft.slots[slot].value.admits(bundle, puzzle.rules)
  } else {
    slot < timetable.size
  }

  block_has_home(puzzle, timetable, block)
  if slot < draft.slots.size {
    prove every item in bundle.members { not draft.slots[slot].members.has(item) }

    slot_mates_admit(
      puzzle.graph,
      puzzle.rules,
      draft.slots[slot].value,
      bundle,
      timetable[bundle.home(timetable)],
    )
  } else {
    pigeonhole_in_range(draft.slots, other => other.value.home(timetable), 0, timetable.size)
  }
}
