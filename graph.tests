test "each pair is tested once, with the earlier item first" {
  var asked = List<Text>()
  _ = Graph.of(["a", "b", "c", "d"], (first, second) => {
    asked.push("{first}{second}")
    true
  })

  expect asked.sorted() == ["ab", "ac", "ad", "bc", "bd", "cd"]
}

test "the graph remembers each answer, both ways round" (numbers: List<u8>) {
  graph = Graph.of(numbers, (a, b) => a % 3 != b % 3)
  expect graph.item_count() == numbers.size
  for a in 0..numbers.size {
    for b in 0..numbers.size {
      expect graph.are_compatible(a, b) == (numbers[a] % 3 != numbers[b] % 3)
    }
  }
}

test "an item isn't compatible with itself, or with a position that has no item" {
  graph = Graph.of(["same", "same"], (_, _) => true)
  expect graph.are_compatible(0, 1)

  other = each(-1, 0, 2, Int.max_value())
  expect not graph.are_compatible(0, other) and not graph.are_compatible(other, 0)
}

data Unknown { number: Int }

test "the test's own failure reaches the caller" {
  expect Graph.of([1, 2, 3], (_, b) => if b == 3 {
    fail Unknown { number: b }
  } else {
    true
  }) fails Unknown { number: 3 }
}
