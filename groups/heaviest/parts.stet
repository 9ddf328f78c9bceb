// Splits items into parts with no clash between one part and another. A maximal group is then any
// maximal choice from each part, so the parts can be searched one at a time.

import bitset { BitSet }
import ../../graph { Graph }
import ../../proofs/group_lemmas { count_falls }
import ../../proofs/group_terms { are_items, count_in }

// The part is some of the items, and goes with all the others.
pub spec fn stands_apart(graph: Graph, part: BitSet, items: BitSet) -> Bool {
  every a: Int {
    if part.has(a) {
      items.has(a) and every b: Int {
        if items.has(b) and not part.has(b) { graph.links(a, b) }
      }
    }
  }
}

// Each item is in one part, and the parts are as small as they can be.
pub fn split(graph: Graph, items: BitSet) -> List<BitSet> {
  proved require are_items(graph, items)
  claim every item: Int { result.count(part => part.has(item)) == Int(items.has(item)) }
  claim every part in result { stands_apart(graph, part, items) }

  var parts = List<BitSet>(), rest = copy items
  while rest.first_from(0) is some(first) {
    decreases count_in(graph, rest)
    invariant every item: Int {
      parts.count(part => part.has(item)) + Int(rest.has(item)) == Int(items.has(item))
    }

    // No clash leads out of a part, or out of what's left.
    invariant stands_apart(graph, rest, items)
      and every part in parts { stands_apart(graph, part, items) }

    spec before = rest
    parts.push(remove_part(graph, edit rest, first))
    proof count_falls(graph, before, rest, first)
  }

  parts
}

// Removes and returns `first`, and each item that a chain of clashes leads to from it.
fn remove_part(graph: Graph, edit rest: BitSet, first: Size) -> BitSet {
  proved require are_items(graph, rest), rest.has(first)
  claim result.has(first) and stands_apart(graph, result, old rest)
  claim every item: Int {
    rest.has(item) == ((old rest).has(item) and not result.has(item))
  }

  var part = copy rest, unvisited = copy rest
  rest.remove(first)
  while rest.first_from(0) is not none {
    decreases count_in(graph, unvisited)
    invariant not rest.has(first) and every a: Int {
      (if rest.has(a) { unvisited.has(a) }) and if unvisited.has(a) { part.has(a) }
    }

    // What's left goes with every item that has been visited.
    invariant every a: Int {
      if part.has(a) and not unvisited.has(a) {
        every b: Int {
          if rest.has(b) { graph.links(a, b) }
        }
      }
    }

    var reached = copy unvisited
    reached.remove_all(rest)
    item = reached.first_from(0) else break
    spec before = unvisited
    unvisited.remove(item)
    proof count_falls(graph, before, unvisited, item)
    rest.retain_all(graph.neighbors(item))
  }

  part.remove_all(rest)
  part
}
