// A question that has a timetable, in the form that the searches work on.

import ./bundle { Bundle }
import ./graph { Graph }
import ./joining { Joining }
import ./rules { NoTimetable, Rules }

// A block is a joined list or a single item. It's placed as a whole, and fits in a slot by itself.
pub type Puzzle {
  pub readonly graph: Graph,
  pub readonly rules: Rules,
  pub readonly blocks: List<Bundle>,
  pub readonly block_of: List<Size>,
}

pub fn Puzzle.new(graph: Graph, rules: Rules) -> Puzzle fails NoTimetable {
  joining = Joining.of(graph.item_count(), rules.together)

  // A clash in any list is named before a broken limit is.
  for list in joining.lists { check_compatible(graph, list) }

  var blocks = List<Bundle>()
  for list in joining.lists { blocks.push(Bundle.of(graph, rules, list)) }
  Puzzle { graph, rules, blocks, block_of: joining.list_of }
}

fn check_compatible(graph: Graph, items: [Int]) fails NoTimetable {
  for later in 0..items.size {
    for earlier in 0..later {
      if not graph.are_compatible(items[later], items[earlier]) {
        fail :clash(items[earlier], items[later])
      }
    }
  }
}

// The blocks, starting with those that go with the fewest items, and of those the heaviest.
pub fn Puzzle.hardest_first(self) -> List<Size> {
  List
    .filled_by(@blocks.size, block => Size(block))
    .sorted_by(block => (@blocks[block].candidates.count(), -i128(@blocks[block].weight)))
}

// The block whose first member this item is, if any.
pub fn Puzzle.block_led_by(self, item: Int) -> Size? {
  block = @block_of[item]
  if @blocks[block].members[0] == item { block } else { none }
}

pub fn Puzzle.blocks_in(self, slot: Bundle) -> List<Size> {
  slot.members.filter_map(item => @block_led_by(item))
}
