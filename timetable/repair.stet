// Looks for a timetable with one slot fewer than a known one. It removes a slot, and forces each
// waiting block into another, whose members it may evict. A block costs more to evict each time, so
// the hard ones come to stay, and the easy ones move round them. This often succeeds long before an
// `Attempt` would, but can never show that there's no such timetable.

import ./bundle { Bundle }
import ./draft { Draft }
import ./puzzle { Puzzle }

pub type Repair {
  draft: Draft,
  // What it costs to evict each block. These only guide the search, so rounding does no harm.
  prices: List<F64>,
  // The waiting blocks take turns, starting from this one.
  next_block: Int,
}

pub spec fn Repair.is_valid(self, puzzle: Puzzle) -> Bool {
  @draft.is_valid(puzzle) and @prices.size == puzzle.blocks.size
}

pub spec fn Repair.slot_count(self) -> Int { @draft.slots.size }

pub fn Repair.new(puzzle: Puzzle, take draft: Draft) -> Repair {
  proved require draft.is_valid(puzzle)
  claim result.is_valid(puzzle) and result.slot_count() == max((old draft).slots.size - 1, 0)

  if draft.slots.find_min_by(slot => slot.members.size) is some(smallest) {
    _ = draft.remove_slot(puzzle, smallest)
  }

  Repair { draft, prices: List.filled(puzzle.blocks.size, 1.0), next_block: 0 }
}

// About how much work a step is. It compares one block with each item, and then reads a row of the
// graph for each member of a slot. Reading 512 bits takes about as long as a comparison.
pub fn Repair.step_cost(self, puzzle: Puzzle) -> i128 {
  items = puzzle.graph.item_count()
  slot_size = items / max(@draft.slots.size, 1)
  items + i128(slot_size) * (items / 512)
}

// Places one block, and returns the draft if no other is then waiting.
pub fn Repair.step(edit self, puzzle: Puzzle) -> Draft? {
  proved require @is_valid(puzzle)
  claim @is_valid(puzzle) and @slot_count() == (old self).slot_count()
  claim if result is some(found) {
    found.is_finished(puzzle) and found.slots.size == @slot_count()
  }

  block =
    @draft.waiting.first_from(@next_block) else @draft.waiting.first_from(0) else return @draft
  @next_block = block + 1
  slot = try cheapest_slot(puzzle, @draft, block, @prices)
  for evicted in @draft.force(puzzle, block, slot) { raise_price(edit @prices, evicted) }
  none
}

fn cheapest_slot(puzzle: Puzzle, draft: Draft, block: Size, prices: [F64]) -> Int? {
  proved require draft.is_valid(puzzle)
  proved require block < puzzle.blocks.size, prices.size == puzzle.blocks.size
  claim if result is some(slot) { 0 <= slot < draft.slots.size }

  draft.slots.find_min_by(slot => eviction_cost(puzzle, slot.value, block, prices))
}

// Old evictions fade, or a new one would come to make too little difference to get the search
// moving.
fn raise_price(edit prices: [F64], block: Size) {
  proved require block < prices.size

  prices[block] += 1.0
  if prices[block] > 30.0 {
    for edit price in prices { price = (price + 1.0) / 2.0 }
  }
}

// The price of the blocks that `Draft.force` would evict from the slot for this one.
fn eviction_cost(puzzle: Puzzle, slot: Bundle, block: Size, prices: [F64]) -> F64 {
  proved require slot.is_valid(puzzle.graph, puzzle.rules)
  proved require block < puzzle.blocks.size, prices.size == puzzle.blocks.size

  newcomer = puzzle.blocks[block]
  var cost = 0.0
  var rooms_left = puzzle.rules.rooms - newcomer.members.size
  var weight_left = puzzle.rules.max_weight() - newcomer.weight
  for item in slot.members {
    resident = puzzle.block_led_by(item) else continue
    bundle = puzzle.blocks[resident]
    if bundle.members.size <= rooms_left
        and bundle.weight <= weight_left
        and newcomer.goes_with(bundle) {
      rooms_left -= bundle.members.size
      weight_left -= bundle.weight
    } else {
      cost += prices[resident]
    }
  }

  cost
}
