// Records which pairs of items go together.

import bitset { BitSet }
import ./order { Order }

// Items are known by their positions in the list that the graph was made from. The rows are frozen
// so that a copy of the graph, which each search keeps, shares them.
pub type Graph { rows: Frozen<List<BitSet>> }
  claim is_symmetric(@rows)

// Tests each pair of items once, with the earlier item first. No item is tested against itself.
// If the test fails, then so does this, at once.
pub fn Graph.of<T, E>(items: [T], are_compatible: fn(T, T) -> Bool fails E) -> Graph fails E {
  claim if succeeds { result.item_count() == items.size }

  // No pair is asked about twice, and none after a failure.
  claim before ask(_, a, b, _) {
    a < b < items.size and every ask(_, c, d, _) returned _ { c != a or d != b }
  }

  claim before ask(_, _, _, _) { ask never failed }
  claim fails == ask failed

  // Every pair is asked about, and the graph has the answer that was given.
  claim if succeeds {
    every b in 0..items.size {
      every a in 0..b { was_answered(a, b, result.links(a, b)) }
    }
  }

  var rows = List.filled(items.size, BitSet.new())
  for later in 0..items.size {
    invariant rows.size == items.size and is_symmetric(rows)

    // The pairs among the items before `later` are done, so at the end they all are.
    invariant has_answers_before(rows, 0, later)

    for earlier in 0..later {
      invariant has_answers_before(rows, earlier, later)

      if ask(items, earlier, later, are_compatible) {
        rows[earlier].add(later)
        rows[later].add(earlier)
      }
    }
  }

  Graph { rows: Frozen.of(rows) }
}

// A claim can't name a closure's calls, so those of `Graph.of` name this one's. proved.stet shows
// that no call of the test goes round it.
fn ask<T, E>(items: [T], earlier: Size, later: Size, test: fn(T, T) -> Bool fails E) -> Bool
    fails E {
  require earlier < later < items.size

  test(items[earlier], items[later])
}

pub fn Graph.item_count(self) -> Size { @rows.size }

// Whether `a` and `b` are the positions of two different items that go together.
pub fn Graph.are_compatible(self, a: Int, b: Int) -> Bool {
  claim result == @links(a, b)

  0 <= a < @rows.size and @rows[a].has(b)
}

// The items that go with this one.
internal fn Graph.neighbors(self, item: Size) -> read BitSet {
  proved require item < @item_count()
  claim every other: Int { result.has(other) == @links(item, other) }

  @rows[item]
}

// The graph of just the order's items, which are known by their ranks.
internal fn Graph.renumbered(self, order: Order) -> Graph {
  proved require every item in order.items { item < @item_count() }
  claim result.item_count() == order.items.size
  claim every a in 0..order.items.size {
    every b in 0..order.items.size { result.links(a, b) == @links(order.items[a], order.items[b]) }
  }

  rows = order.items.map(item => {
    var partners = copy order.chosen
    partners.retain_all(@rows[item])
    BitSet.of(partners.list().map(other => order.ranks[other]))
  })

  Graph { rows: Frozen.of(rows) }
}

// `are_compatible`, for claims.
pub spec fn Graph.links(self, a: Int, b: Int) -> Bool {
  claim if result { 0 <= a < @item_count() and 0 <= b < @item_count() and a != b }

  0 <= a < @rows.size and 0 <= b < @rows.size and @rows[a].has(b)
}

pub proof fn links_go_both_ways(graph: Graph, a: Int, b: Int) {
  about graph.links(a, b)
  claim graph.links(a, b) == graph.links(b, a)
}

// Each row has only other items, whose rows have it in turn.
spec fn is_symmetric(rows: [BitSet]) -> Bool {
  every a in 0..rows.size {
    every b: Int {
      if rows[a].has(b) { 0 <= b < rows.size and b != a and rows[b].has(a) }
    }
  }
}

// During a call of `Graph.of`, the test has given this answer about this pair.
spec fn was_answered(a: Int, b: Int, answer: Bool) -> Bool {
  any ask(_, c, d, _) returned given { c == a and d == b and given == answer }
}

// `Graph.of` gets to the pair `a` and `b` before it gets to `earlier` and `later`.
spec fn comes_before(a: Int, b: Int, earlier: Int, later: Int) -> Bool {
  b < later or (b == later and a < earlier)
}

// Just the pairs before this one have been asked about, and the rows have just their answers.
spec fn has_answers_before(rows: [BitSet], earlier: Int, later: Int) -> Bool {
  (every ask(_, a, b, _) returned _ { comes_before(a, b, earlier, later) })
    and every b in 0..rows.size {
      every a in 0..b {
        if comes_before(a, b, earlier, later) {
          was_answered(a, b, rows[a].has(b))
        } else {
          not rows[a].has(b)
        }
      }
    }
}
