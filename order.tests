test "the heaviest items come first, and those that weigh the same stay in their order" {
  order = Order.heaviest_first(BitSet.of([0, 1, 2, 3, 4]), [5, 0, Int.max_value(), 7, 5])
  expect order.items == [2, 3, 0, 4, 1]
  expect [0, 1, 2, 3, 4].map(item => order.ranks[item]) == [2, 4, 0, 1, 3]
}

test "only the chosen items get a rank" {
  order = Order.heaviest_first(BitSet.of([1, 3]), [5, 0, 9, 7, 5])
  expect order.items == [3, 1] and order.ranks.size == 2
}
