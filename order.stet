// A renumbering of the items, which can be read in both directions.

// `items` has the position of the item at each rank, and `ranks` has the rank of each item.
pub type Order { pub readonly items: List<Size>, pub readonly ranks: List<Size> }
  claim @items.size == @ranks.size
  claim every rank, item in @items { item < @ranks.size and @ranks[item] == rank }
  claim every item, rank in @ranks { rank < @items.size and @items[rank] == item }

// Items that weigh the same stay in their order.
pub fn Order.heaviest_first(weights: [Int]) -> Order {
  claim result.items.size == weights.size
  claim every rank in 1..weights.size {
    weights[result.items[rank - 1]] >= weights[result.items[rank]]
  }

  keyed = List.filled_by(weights.size, item => (-i128(weights[item]), Size(item)))
  items = keyed.sorted().map(((_, item)) => item)
  var ranks = List<Size>.filled(items.size, 0)
  for rank, item in items { ranks[item] = rank }
  Order { items, ranks }
}
