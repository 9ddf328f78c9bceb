import random
import ./tests/helpers { all_pairs, numbers }

test "each pair is tested once, with the earlier item first" {
  var asked = List<Text>()
  _ = Graph.of(["a", "b", "c", "d"], (first, second) => {
    asked.push("{first}{second}")
    true
  })

  expect asked.sorted() == ["ab", "ac", "ad", "bc", "bd", "cd"]
}

// The answers are drawn as they're asked for, so a second asking could get another one. The larger
// sizes are on either side of where a row needs another word.
test "each pair is tested once whatever the answers are, and the graph keeps those" (seed: u64) {
  count = each(0, 1, 2, 3, 9, 64, 65)
  percent = each(0, 50, 100)
  var rng = random.new(seed), asked = List<(Int, Int)>(), agreed = Set<(Int, Int)>()
  graph = Graph.of(numbers(count), (a, b) => {
    asked.push((a, b))
    answer = rng.below(100) < percent
    if answer { agreed.add((a, b)) }
    answer
  })

  expect asked.sorted() == all_pairs(count).sorted()
  expect graph.item_count() == count
  for (a, b) in asked {
    expect graph.are_compatible(a, b) == agreed.has((a, b))
    expect graph.are_compatible(b, a) == agreed.has((a, b))
  }
}

test "equal items are each tested" {
  answer = each(false, true)
  var calls = 0
  _ = Graph.of(["same"; 4], (_, _) => {
    calls += 1
    answer
  })

  expect calls == 6
}

test "the graph remembers each answer, both ways round" (items: List<u8>) {
  graph = Graph.of(items, (a, b) => a % 3 != b % 3)
  expect graph.item_count() == items.size
  for a in 0..items.size {
    for b in 0..items.size {
      expect graph.are_compatible(a, b) == (items[a] % 3 != items[b] % 3)
    }
  }
}

test "an item isn't compatible with itself, or with a position that has no item" {
  graph = Graph.of(["same", "same"], (_, _) => true)
  expect graph.are_compatible(0, 1)

  other = each(-1, 0, 2, Int.max_value())
  expect not graph.are_compatible(0, other) and not graph.are_compatible(other, 0)
}

data Unknown { number: Int }

test "the test's own failure reaches the caller" {
  expect Graph.of([1, 2, 3], (_, b) => if b == 3 {
    fail Unknown { number: b }
  } else {
    true
  }) fails Unknown { number: 3 }
}

test "no pair is asked about once the test has failed, whichever call that is" {
  failing_call = each(1..=10)
  earlier_answers = each(false, true)
  var calls = 0
  expect Graph.of(numbers(5), (_, _) => {
    calls += 1
    if calls >= failing_call { fail Unknown { number: calls } }
    earlier_answers
  }) fails Unknown { number: failing_call }

  expect calls == failing_call
}
