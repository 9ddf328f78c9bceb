// Bounds the number of slots that any timetable needs, without searching.

import bitset { BitSet }
import ./graph { Graph }
import ./puzzle { Puzzle }

// `order` has the blocks, and the bound is best if the hardest to place come first.
pub fn quick_floor(puzzle: Puzzle, order: [Size]) -> Int {
  by_limits = max(puzzle.graph.item_count().ceil_div(puzzle.rules.rooms), by_seats(puzzle))
  by_clashes = max(rivals(puzzle, order).size, if has_clash(puzzle.graph) { 2 } else { 0 })
  max(by_limits, by_clashes)
}

fn by_seats(puzzle: Puzzle) -> Int {
  limit = puzzle.rules.max_weight()
  if limit == 0 { return 0 }

  var total: i128 = 0
  for item in 0..puzzle.graph.item_count() { total += puzzle.rules.weight(item) }
  Int((total + limit - 1) / limit)
}

// Greedily chooses blocks of which no two can share a slot.
fn rivals(puzzle: Puzzle, order: [Size]) -> List<Size> {
  var chosen = List<Size>()
  for block in order {
    if not chosen.any(other => puzzle.blocks[block].admits(puzzle.blocks[other], puzzle.rules)) {
      chosen.push(block)
    }
  }

  chosen
}

fn has_clash(graph: Graph) -> Bool {
  var earlier = BitSet.new()
  for item in 0..graph.item_count() {
    if not graph.neighbors(item).has_all(earlier) { return true }
    earlier.add(item)
  }

  false
}
