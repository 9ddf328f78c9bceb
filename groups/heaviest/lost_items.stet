// Finds the items that are as good as ruled out, once some others are.

import bitset { BitSet }
import ../../graph { Graph }
import ../../proofs/group_terms { are_items, avoids, is_maximal }

// The ruled-out items, and others that they leave in no group. As candidates, those would keep the
// heaviest search's ceilings above the weight of any group, so that nothing was skipped.
pub fn lost_items(graph: Graph, ruled_out: BitSet) -> List<Int> {
  proved require are_items(graph, ruled_out)
  claim every group: List<Int> {
    if is_maximal(graph, group) {
      avoids(group, result) == every item in group { not ruled_out.has(item) }
    }
  }

  var lost = List<Int>()
  for item in 0..graph.item_count() {
    invariant every earlier in 0..item {
      if ruled_out.has(earlier) { lost.has(earlier) }
    }

    // A group that has no ruled-out item has no lost one.
    invariant every group: List<Int> {
      if is_maximal(graph, group) and every member in group { not ruled_out.has(member) } {
        avoids(group, lost)
      }
    }

    if ruled_out.has(item) or is_shadowed(graph, ruled_out, item) { lost.push(item) }
  }

  lost
}

// Whether one ruled-out item goes with this one and all of its remaining partners, and so could
// join any group of those.
fn is_shadowed(graph: Graph, ruled_out: BitSet, item: Size) -> Bool {
  proved require item < graph.item_count()
  claim every group: List<Int> {
    if result and is_maximal(graph, group) and group.has(item) {
      any member in group { ruled_out.has(member) }
    }
  }

  var shadows = copy ruled_out, remaining = copy graph.neighbors(item)
  shadows.retain_all(remaining)
  remaining.remove_all(ruled_out)
  shadows.list().any(shadow => graph.neighbors(shadow).has_all(remaining))
}
