// A question that has a timetable, in the form that the searches work on.

import ../graph { Graph }
import ../proofs/group_terms { is_clique }
import ../proofs/timetable_lemmas { has_home, max_list_size, shares_slot }
import ../proofs/timetable_terms {
  home, is_ascending, is_timetable, is_true_reason, keeps_together, makes_sense, must_share,
}
import ./bundle { Bundle }
import ./joining { Joining }
import ./rules { NoTimetable, Rules }

// A block is a joined list or a single item. It's placed as a whole, and fits in a slot by itself.
pub type Puzzle {
  pub readonly graph: Graph,
  pub readonly rules: Rules,
  pub readonly blocks: List<Bundle>,
  pub readonly block_of: List<Size>,
}
  claim makes_sense(@graph, @rules) and @block_of.size == @graph.item_count()
  claim every block in @blocks { block.is_valid(@graph, @rules) }
  claim every item, at in @block_of { at < @blocks.size and @blocks[at].members.has(item) }
  claim every at, block in @blocks {
    every item in block.members {
      @block_of[item] == at and must_share(@rules.together, block.members[0], item)
    }
  }

pub fn Puzzle.new(graph: Graph, rules: Rules) -> Puzzle fails NoTimetable {
  proved require makes_sense(graph, rules)
  claim if succeeds { identical(result.graph, graph) and result.rules == rules }
  claim if fails reason { is_true_reason(graph, rules, reason) }

  joining = Joining.of(graph.item_count(), rules.together)

  // A clash in any list is named before a broken limit is.
  for done, list in joining.lists {
    invariant every at in 0..done { is_clique(graph, joining.lists[at]) }

    check_compatible(graph, list)
  }

  var blocks = List<Bundle>()
  for done, list in joining.lists {
    invariant blocks.size == done and every at, block in blocks {
      block.members == joining.lists[at] and block.is_valid(graph, rules)
    }

    blocks.push(Bundle.of(graph, rules, list))
  }

  Puzzle { graph, rules, blocks, block_of: joining.list_of }
}

fn check_compatible(graph: Graph, items: [Int]) fails NoTimetable {
  proved require is_ascending(items), every item in items { 0 <= item < graph.item_count() }
  claim if succeeds { is_clique(graph, items) }
  claim if fails reason {
    reason is :clash(a, b) and items.has(a) and items.has(b) and a < b and not graph.links(a, b)
  }

  for later in 0..items.size {
    for earlier in 0..later {
      if not graph.are_compatible(items[later], items[earlier]) {
        fail :clash(items[earlier], items[later])
      }
    }
  }
}

// The list has each block once.
pub spec fn Puzzle.is_order(self, order: [Size]) -> Bool {
  order.all_distinct(block => block)
    and (every block in order { block < @blocks.size })
    and every block in 0..@blocks.size { order.has(block) }
}

// A slot has all of a block, or none of it. The limit on its size is for `shares_slot`.
pub proof fn block_is_whole(puzzle: Puzzle, slot: [Int], a: Int, b: Int) {
  require keeps_together(puzzle.rules.together, slot),
    every item in slot { 0 <= item < puzzle.block_of.size },
    slot.size <= max_list_size
  require 0 <= a < puzzle.block_of.size, 0 <= b < puzzle.block_of.size
  claim if puzzle.block_of[a] == puzzle.block_of[b] { slot.has(a) == slot.has(b) }

  // Both must share a slot with the block's first member.
  if puzzle.block_of[a] == puzzle.block_of[b] {
    spec block = puzzle.blocks[puzzle.block_of[a]]
    prove block.members.has(a) and block.members.has(b)
    shares_slot(puzzle.rules.together, block.members[0], a, slot)
    shares_slot(puzzle.rules.together, block.members[0], b, slot)
  }
}

pub proof fn block_has_home(puzzle: Puzzle, slots: [List<Int>], block: Int) {
  require is_timetable(puzzle.graph, puzzle.rules, slots), 0 <= block < puzzle.blocks.size
  claim puzzle.blocks[block].is_whole_in(slots)

  spec members = puzzle.blocks[block].members
  has_home(puzzle.graph, puzzle.rules, slots, members[0])
  spec slot = slots[home(slots, members[0])]
  pigeonhole_in_range(slot, item => item, 0, puzzle.graph.item_count())
}

// The blocks, starting with those that go with the fewest items, and of those the heaviest.
pub fn Puzzle.hardest_first(self) -> List<Size> {
  claim @is_order(result)

  List
    .filled_by(@blocks.size, block => Size(block))
    .sorted_by(block => (@blocks[block].candidates.count(), -i128(@blocks[block].weight)))
}

// The block whose first member this item is, if any.
pub fn Puzzle.block_led_by(self, item: Int) -> Size? {
  proved require 0 <= item < @graph.item_count()

  block = @block_of[item]
  if @blocks[block].members[0] == item { block } else { none }
}
