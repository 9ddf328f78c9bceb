// A question that has a timetable, in the form that the searches work on.

import ./bundle { Bundle }
import ./graph { Graph }
import ./rules { NoTimetable, Rules }

// A block is what gets placed, and fits in a slot by itself. Each item is one.
pub type Puzzle {
  pub readonly graph: Graph,
  pub readonly rules: Rules,
  pub readonly blocks: List<Bundle>,
}

pub fn Puzzle.new(graph: Graph, rules: Rules) -> Puzzle fails NoTimetable {
  var blocks = List<Bundle>()
  for item in 0..graph.item_count() {
    if rules.weight(item) > rules.max_weight() { fail :too_heavy([item], rules.max_weight()) }
    blocks.push(Bundle.of(graph, item, rules.weight(item)))
  }

  Puzzle { graph, rules, blocks }
}

// The blocks, starting with those that go with the fewest items, and of those the heaviest.
pub fn Puzzle.hardest_first(self) -> List<Size> {
  List
    .filled_by(@blocks.size, block => Size(block))
    .sorted_by(block => (@blocks[block].candidates.count(), -i128(@blocks[block].weight)))
}
