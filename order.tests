test "the heaviest items come first, and those that weigh the same stay in their order" {
  order = Order.heaviest_first([5, 0, Int.max_value(), 7, 5])
  expect order.items == [2, 3, 0, 4, 1]
  expect order.ranks == [2, 4, 0, 1, 3]
}
