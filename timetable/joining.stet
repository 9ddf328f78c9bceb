// Joins the lists of items that must share a slot, wherever they have an item in common.

import ../proofs/timetable_terms { are_positions, is_ascending, is_joined_list, must_share }

// Each item is in one of the joined lists, by itself if it needn't share with any other.
pub type Joining { pub readonly lists: List<List<Int>>, pub readonly list_of: List<Size> }

pub fn Joining.of(item_count: Size, together: [List<Int>]) -> Joining {
  proved require are_positions(item_count, together)
  claim result.list_of.size == item_count and is_indexed(result.lists, result.list_of)
  claim every list in result.lists { is_joined_list(item_count, together, list) }

  leader_of = leaders(item_count, together)
  var lists = List<List<Int>>(), list_of = List<Size>()
  for item, leader in leader_of {
    invariant list_of.size == item and is_indexed(lists, list_of)
    invariant every list in lists { list.size > 0 and is_ascending(list) }
    invariant every done in 0..item {
      list_of[done] == list_of[leader_of[done]] and lists[list_of[done]][0] == leader_of[done]
    }

    if leader == item {
      list_of.push(lists.size)
      lists.push([item])
    } else {
      list_of.push(list_of[leader])
      lists[list_of[leader]].push(item)
    }
  }

  Joining { lists, list_of }
}

// Each item is in just the list that `list_of` says.
spec fn is_indexed(lists: [List<Int>], list_of: [Size]) -> Bool {
  (every item, at in list_of { at < lists.size and lists[at].has(item) })
    and every at, list in lists {
      every item in list { 0 <= item < list_of.size and list_of[item] == at }
    }
}

// For each item, the first of all those that it must share a slot with, which may be itself.
fn leaders(item_count: Size, together: [List<Int>]) -> List<Size> {
  proved require are_positions(item_count, together)
  claim result.size == item_count and are_leaders(together, result)
  claim are_joined(together, result)

  var leaders = List.filled_by(item_count, item => Size(item))
  for done, list in together {
    // A program that adds the package needs both loops' invariants to show that `join` can't panic.
    invariant leaders.size == item_count and are_leaders(together, leaders)

    // The lists that are done have been joined.
    invariant are_joined(together[..done], leaders)

    for at, item in list {
      // As above.
      invariant leaders.size == item_count and are_leaders(together, leaders)
      invariant are_joined(together[..done], leaders)
      invariant every earlier in 0..at { leaders[list[earlier]] == leaders[list[0]] }

      join(edit leaders, list[0], item)
    }
  }

  leaders
}

// Fewer calls than there are items change anything, so all of them cost less than making the graph.
fn join(edit leaders: List<Size>, a: Int, b: Int) {
  proved require 0 <= a < leaders.size, 0 <= b < leaders.size

  first = min(leaders[a], leaders[b])
  second = max(leaders[a], leaders[b])
  if first != second {
    leaders = leaders.map(leader => if leader == second { first } else { leader })
  }
}

spec fn are_leaders(together: [List<Int>], leaders: [Size]) -> Bool {
  every item, leader in leaders {
    leader <= item and leaders[leader] == leader and must_share(together, leader, item)
  }
}

spec fn are_joined(lists: [List<Int>], leaders: [Size]) -> Bool {
  are_positions(leaders.size, lists) and every list in lists {
    every item in list { leaders[item] == leaders[list[0]] }
  }
}
