// A renumbering of some of the items, which can be read in both directions.

import bitset { BitSet }

// `items` has the position of the chosen item at each rank, and `ranks` has the rank of each.
pub type Order {
  pub readonly chosen: BitSet,
  pub readonly items: List<Size>,
  pub readonly ranks: Map<Int, Size>,
}
  claim every rank, item in @items { @chosen.has(item) and @ranks.get(item) == rank }
  claim every item: Int {
    if @chosen.has(item) {
      @ranks.get(item) is some(rank) and rank < @items.size and @items[rank] == item
    }
  }

// Items that weigh the same stay in their order.
pub fn Order.heaviest_first(chosen: BitSet, weights: [Int]) -> Order {
  proved require every item: Int {
    if chosen.has(item) { 0 <= item < weights.size }
  }

  claim identical(result.chosen, chosen)
  claim every rank in 1..result.items.size {
    weights[result.items[rank - 1]] >= weights[result.items[rank]]
  }

  keyed = chosen.list().map(item => (-i128(weights[item]), item))
  prove keyed.all_distinct(((_, item)) => item)
  items = keyed.sorted().map(((_, item)) => item)
  prove items.all_distinct(item => item)
  prove every item in items { chosen.has(item) }
  prove every item in chosen.list() { items.has(item) }
  prove every item: Int {
    if chosen.has(item) { items.has(item) }
  }

  var ranks = Map<Int, Size>()
  for rank, item in items {
    invariant every earlier in 0..rank { ranks.get(items[earlier]) == earlier }

    ranks[item] = rank
  }

  Order { chosen, items, ranks }
}
