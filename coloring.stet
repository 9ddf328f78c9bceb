// Bounds what a group can gain from a set of candidates, without searching them.

import bitset { BitSet }
import ./graph { Graph }

// No compatible choice among these items weighs more than the result. They're greedily sorted into
// colors, within which every pair clashes, so a group has at most the heaviest of each color.
pub fn weight_bound(graph: Graph, items: BitSet, weight_of: fn(Int) -> Int) -> i128 {
  var uncolored = copy items, bound: i128 = 0
  while not uncolored.is_empty() { bound += remove_color(graph, edit uncolored, weight_of) }
  bound
}

// Removes some items that all clash with each other, and returns the greatest of their weights.
fn remove_color(graph: Graph, edit uncolored: BitSet, weight_of: fn(Int) -> Int) -> Int {
  var clashing = copy uncolored, heaviest = 0, from = 0
  while clashing.first_from(from) is some(item) {
    uncolored.remove(item)
    clashing.remove_all(graph.neighbors(item))
    heaviest = max(heaviest, weight_of(item))
    from = item + 1
  }

  heaviest
}
