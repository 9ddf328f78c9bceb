// Records which pairs of items go together.

import bitset { BitSet }
import ./order { Order }

// Items are known by their positions in the list that the graph was made from. The rows are frozen
// so that a copy of the graph, which each search keeps, shares them.
pub type Graph { rows: Frozen<List<BitSet>> }

// Tests each pair of items once, with the earlier item first. No item is tested against itself.
// If the test fails, then so does this, at once.
pub fn Graph.of<T, E>(items: [T], are_compatible: fn(T, T) -> Bool fails E) -> Graph fails E {
  var rows = List.filled(items.size, BitSet.new())
  for later in 0..items.size {
    for earlier in 0..later {
      if are_compatible(items[earlier], items[later]) {
        rows[earlier].add(later)
        rows[later].add(earlier)
      }
    }
  }

  Graph { rows: Frozen.of(rows) }
}

pub fn Graph.item_count(self) -> Size { @rows.size }

// Whether `a` and `b` are the positions of two different items that go together.
pub fn Graph.are_compatible(self, a: Int, b: Int) -> Bool {
  0 <= a < @rows.size and @rows[a].has(b)
}

// The items that go with this one.
internal fn Graph.neighbors(self, item: Size) -> read BitSet { @rows[item] }

// The same graph with its items in another order.
internal fn Graph.renumbered(self, order: Order) -> Graph {
  rows = order.items.map(item => BitSet.of(@rows[item].list().map(other => order.ranks[other])))
  Graph { rows: Frozen.of(rows) }
}
