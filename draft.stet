// A timetable in the making. Its slots always keep the rules, but some blocks may still be waiting.

import bitset { BitSet }
import ./bundle { Bundle }
import ./puzzle { Puzzle }

// The slots are frozen so that a copy of the draft shares those that it doesn't change.
pub type Draft { pub readonly slots: List<Frozen<Bundle>>, pub readonly waiting: BitSet }

pub fn Draft.new(puzzle: Puzzle) -> Draft {
  Draft { slots: [], waiting: BitSet.new().complement(puzzle.blocks.size) }
}

// Puts each block in the first slot that takes it, which always ends in a timetable.
pub fn Draft.first_fit(puzzle: Puzzle, order: [Size]) -> Draft {
  var draft = Draft.new(puzzle)
  for block in order {
    fitting = draft.slots.find_where(slot => slot.admits(puzzle.blocks[block], puzzle.rules))
    draft.place(puzzle, block, fitting else draft.slots.size)
  }

  draft
}

// The position after the last slot stands for a new one, which takes any block.
pub fn Draft.can_place(self, puzzle: Puzzle, block: Size, slot: Size) -> Bool {
  slot == @slots.size or @slots[slot].admits(puzzle.blocks[block], puzzle.rules)
}

pub fn Draft.place(edit self, puzzle: Puzzle, block: Size, slot: Size) {
  if slot == @slots.size {
    @slots.push(Frozen.of(puzzle.blocks[block]))
  } else {
    @slots[slot].edit_value(bundle => bundle.add(puzzle.blocks[block]))
  }

  @waiting.remove(block)
}

// Sends the slot's blocks back to wait. The last slot takes its position.
pub fn Draft.remove_slot(edit self, puzzle: Puzzle, slot: Size) {
  removed = @slots.swap_remove(slot)
  for item in removed.members { @waiting.add(puzzle.block_of[item]) }
}

// Each slot's positions in ascending order, with the slots in order of their first.
pub fn Draft.sorted_slots(self) -> List<List<Int>> {
  @slots.map(slot => slot.members.sorted()).sorted_by(members => members[0])
}
